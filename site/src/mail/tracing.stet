// Reads a paste into a Thread, by finding where each quotation comes from.
import ../rules/message { Excerpt, Message, Row, Word }
import ../rules/passage { Spot }
import ../rules/thread { Thread }
import ./align { Quotation }
import ./gathered
import ./headings { Envelope, Heading }
import ./letters { Letter }
import ./lines { Line }
import ./matching { Match }
import ./replies { Reply, find_replies }
import ./source { Source, convincing_size }
import ./splitting { untraced }
import ./words { ends_question, ends_sentence }

pub fn read_thread(paste: Str) -> Thread {
  all = letters.separate(paste)
  var thread = Thread(), sources = List<Source>(), replies = List<Reply>()
  for at, letter in all {
    found = headings.find_in_letter(letter.lines)
    var message = message_of(letter, found), typed = List<Reply>()
    message.excerpts = excerpts(message, found, letter.lines).filter(it => it.message < at)

    // The sources of its quotations that have no heading, which those within them may come through.
    var unnamed = List<Size>()
    var quoted = quotations(message, found, letter.lines, all[..at])
    for edit quotation in quoted {
      is_unnamed = quotation.cited.is_empty()
      if quotation.is_nested and not is_unnamed { quotation.cited.extend(unnamed) }

      source = trace_quotation(edit message, quotation, sources)
      if is_unnamed and source is some(from) and not unnamed.has(from) { unnamed.push(from) }

      trace_leftover_questions(edit message.words, quotation, sources)
      for reply in find_replies(message.words, quotation, thread) {
        reply.trace(edit message.words, quotation, replies, sources)
        typed.push(reply)
      }
    }

    gathered.trace_gathered(edit message, letter.lines, sources)
    replies.append(typed)
    thread.add(message)
    sources.push(Source(thread.messages[at], is_copy: letter.is_copy))
  }

  thread
}

fn message_of(letter: Letter, found: [Heading]) -> Message {
  Letter { sender, to, subject, is_recovered, .. } = letter
  sent = letter.sent?.clock
  Message { ..untraced(letter.lines, found), sender, to, sent, subject, is_recovered }
}

fn excerpts(message: Message, found: [Heading], lines: [Line]) -> List<Excerpt> {
  var all = List<Excerpt>()
  for i, heading in found {
    all.push(Excerpt {
      message: lines[heading.start].letter else continue,
      sent: heading.envelope.sent?.clock,
      start: message.rows[heading.start].start,
      end: if i + 1 < found.size {
        message.rows[found[i + 1].start].start
      } else {
        message.words.size
      },
    })
  }

  all
}

fn quotations(
  message: Message,
  found: [Heading],
  lines: [Line],
  earlier: [Letter],
) -> List<Quotation> {
  rows = message.rows
  var all = List<Quotation>(), cited = List<Size>(), is_inside = false
  var original: Size? = none

  // Below this, each quotation is within another: it's the second heading, or one among quoted
  // words.
  var outer_end = found.get(1)?.start else rows.size
  for at, row in rows {
    if found.first_where(heading => heading.start == at) is some(heading) {
      is_inside = false
      named: List<Size> = match lines[at].letter {
        some(letter) if letter < earlier.size => [letter]
        else => letters_named(heading.envelope, earlier)
      }

      cited = named + cited.filter(other => not named.has(other))
      original = lines[at].letter
      if heading.depth > 0 and not all.is_empty() { outer_end = min(outer_end, at) }
    }

    // Any text among a heading's lines opens the quotation below it.
    if row.depth == 0 {
      is_inside = false
    } else if row.has_words() {
      is_nested = outer_end < at
      if not is_inside {
        all.push(Quotation { rows: [], cited, is_nested, original: original.take() })
      }

      is_inside = true
      edit quotation = all[all.size - 1]
      quotation.add_row(rows, at)
      if row.depth > 1 { quotation.is_nested = true }
      if rows.get(at + 1)?.depth == 0 { quotation.rows_below = rest_of_sentence(message, at + 1) }
    }
  }

  all
}

fn rest_of_sentence(message: Message, from: Size) -> List<Row> {
  var rest = List<Row>()
  for row in message.rows[from..] {
    if not row.has_words() { break }

    rest.push(row)
    if message.words[row.start..row.end].any(word => ends_sentence(word.key)) { break }
  }

  rest
}

// A heading that has no words of its own below it can be matched only by its sender and time.
fn letters_named(envelope: Envelope, earlier: [Letter]) -> List<Size> {
  var named = List<Size>()
  cited = envelope.sent else return named
  for at, letter in earlier {
    sent = letter.sent else continue
    if letter.mailbox.could_be(envelope.sender) and sent.could_be(cited) {
      named.insert(if sent.is_same(cited) { 0 } else { named.size }, at)
    }
  }

  named
}

// Returns the message that it was traced to.
fn trace_quotation(edit message: Message, quotation: Quotation, sources: [Source]) -> Size? {
  found = try find_source(message.words, quotation, sources)
  found.apply(edit message.words)
  if quotation.rows_below.first() is some(row) {
    trace_overflow(edit message.words, row, sources[found.message])
  }

  found.message
}

// A question that's left over on lines of its own is a copy that can be folded, if it's long enough
// and all of it is found in another message. `trace_gathered` takes any others.
fn trace_leftover_questions(edit words: List<Word>, quotation: Quotation, sources: [Source]) {
  var question = Quotation { rows: [], cited: quotation.cited, is_nested: false }
  for row in quotation.rows {
    is_left_over = words[row.start..row.end].all(word => word.is_own())
    last = copy words[row.end - 1].key
    question.rows.push(row)
    if is_left_over and ends_question(last) and question.size() >= convincing_size {
      if find_source(words, question, sources) is some(found)
          and found.count_traced() == question.size() {
        found.apply(edit words)
      }
    }

    if not is_left_over or ends_sentence(last) { question.rows.clear() }
  }
}

// Looks first in the messages that are cited, and then in all of them, from the latest.
fn find_source(words: [Word], quotation: Quotation, sources: [Source]) -> Match? {
  cited = best_match(words, quotation, quotation.cited, sources)
  if cited is some(found) {
    // A copy may have more in common with another that had the same words added.
    is_original = found.message == quotation.original
      and found.stretches().any(run => sources[found.message].is_telling(run))
    if is_original or found.accounts_for(quotation) { return cited }
  }

  latest_first: List<Size> = List.filled_by(sources.size, i => sources.size - 1 - i)
  best = try best_match(words, quotation, latest_first, sources)
  has_question =
    cited is none and best.stretches().any(run => sources[best.message].has_question(run))
  if has_question or best.accounts_for(quotation) { best } else { cited }
}

fn best_match(
  words: [Word],
  quotation: Quotation,
  candidates: [Size],
  sources: [Source],
) -> Match? {
  var best: Match? = none
  for message in candidates {
    // Once all is traced to its original, another is wanted only for having the changes already.
    is_traced = best is some(it)
      and it.message == quotation.original
      and it.count_traced() >= quotation.size()
    runs = align.align(words, quotation, sources[message], message == quotation.original)
    var found = Match { message, runs, reformatted: [] }
    if not is_traced { found.add_reformatted(words, quotation, sources[message]) }
    if found.size() >= quotation.size() { return found }
    if is_traced and found.count_traced() < quotation.size() { continue }
    if found.size() > (best?.size() else 0) { best = found }
  }

  best
}

// Some programs wrap a quoted line without giving its tail a ">". Such a tail carries on the quoted
// sentence word for word, which a reply doesn't.
fn trace_overflow(edit words: List<Word>, row: Row, source: Source) {
  last = words[row.start - 1]
  origin = last.origin else return
  if ends_sentence(last.key) or last.key.ends_with(":") { return }
  if not source.has_at(origin.word + 1, words[row.start..row.end]) { return }

  for i in 0..row.end - row.start {
    words[row.start + i].origin = Spot { ..origin, word: origin.word + 1 + i }
  }
}
