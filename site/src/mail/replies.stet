// A copy that has a reply typed into it may be passed on without the email that it was typed in.
// The reply then belongs to the earliest message whose copy has those words in that place.
import ../rules/message { Word }
import ../rules/passage { Passage, Spot }
import ../rules/thread { Thread }
import ./align { Quotation }
import ./reformatting
import ./source { Source, convincing_size }
import ./span { Span }
import ./words { ends_sentence }

// `beside` is the original of the quoted word before it, or after it if it opens the quotation.
pub type Reply { passage: Passage, beside: Spot, opens_quotation: Bool }

// What's left untraced in a quotation, in the message that's about to be added to `thread`. A short
// reply doesn't count, since two people may both type "Yes, it is."
pub fn find_replies(words: [Word], quotation: Quotation, thread: Thread) -> List<Reply> {
  first = quotation.rows[0].start
  last = first + quotation.size()

  var found = List<Reply>()
  for start in first..last {
    opens_quotation = start == first
    if not opens_quotation and words[start - 1].is_own() { continue }

    size = words[start..last].find_where(word => not word.is_own()) else (last - start)
    if size < convincing_size or size == quotation.size() { continue }

    copied = words[if opens_quotation { start + size } else { start - 1 }].copied() else continue
    passage = Passage { message: thread.messages.size, start, end: start + size }
    original = thread.original_of(copied)
    beside = if opens_quotation { original.first() } else { original.last() }
    found.push(Reply { passage, beside, opens_quotation })
  }

  found
}

pub fn Reply.trace(
  self,
  edit words: List<Word>,
  quotation: Quotation,
  earlier: [Reply],
  sources: [Source],
) {
  in_place = earlier.filter(it => it.beside == @beside and it.opens_quotation == @opens_quotation)
  for other in in_place {
    typed = sources[other.passage.message].words[other.passage.start..other.passage.end]
    if not begins_with(words[@passage.start..@passage.end], typed) { continue }

    for i in 0..typed.size {
      words[@passage.start + i].origin = Spot {
        message: other.passage.message,
        word: other.passage.start + i,
      }
    }

    return
  }

  for other in in_place {
    message = other.passage.message
    found = reformatting.find_at_start(words, quotation, sources[message], @span(), other.span())
      else continue

    // Two people may each answer with little more than a link of their own.
    if found.kept.count(run => words[run.at].follows_space) < convincing_size { continue }

    found.apply(edit words, message)
    return
  }
}

fn Reply.span(self) -> Span { Span { start: @passage.start, end: @passage.end } }

// Someone else may have typed more sentences after the first reply.
fn begins_with(words: [Word], typed: [Word]) -> Bool {
  for i, word in typed {
    if words.get(i)?.key != word.key { return false }
  }

  words.size == typed.size or ends_sentence(typed[typed.size - 1].key)
}
