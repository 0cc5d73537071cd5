// Compares two whole texts that may be versions of one email. It goes just as tracing does, with
// one of them taken as a quotation of the other.
import ../rules/message { Message }
import ./align { Quotation }
import ./matching { Match }
import ./reformatting { find_reformatted }
import ./source { Run, Source }
import ./span { Span }

// Traces as many of the text's words as it can to the source, which counts as message 0.
pub fn trace_to(edit text: Message, source: Source) {
  if text.words.is_empty() { return }

  (quotation, runs) = line_up(text, source)
  var found = Match { message: 0, runs, reformatted: [] }
  found.add_reformatted(text.words, quotation, source)
  if found.size() > 0 { found.apply(edit text.words) }
}

// The `quoted` words stand for the source's `original` ones.
pub data Change { original: Span, quoted: Span }

pub fn Change.overlaps(self, other: Change) -> Bool {
  @quoted.overlaps(other.quoted) or @original.overlaps(other.original)
}

// The source's sentences that are all there in the text, changed or not. The text has to have
// words.
pub fn copied_sentences(text: Message, source: Source) -> List<Change> {
  (quotation, runs) = line_up(text, source)

  // A blank that runs from one sentence into the next could hide all that tells two emails apart.
  reformatted = find_reformatted(text.words, quotation, source, runs)
    .filter(it => source.sentences.within(it.original).size == 1)
    .map(it => Change { original: it.original, quoted: it.quoted })

  unchanged = runs.filter(run => source.is_whole(run)).map(run => Change {
    original: Span { start: run.from, end: run.from + run.size },
    quoted: Span { start: run.at, end: run.end() },
  })

  reformatted + unchanged.filter(run => not reformatted.any(it => it.overlaps(run)))
}

fn line_up(text: Message, source: Source) -> (Quotation, List<Run>) {
  var quotation = Quotation { rows: [], cited: [], is_nested: false }
  for at, row in text.rows {
    if row.has_words() { quotation.add_row(text.rows, at) }
  }

  runs = align.align(text.words, quotation, source, is_original: true)
  (quotation, runs)
}
