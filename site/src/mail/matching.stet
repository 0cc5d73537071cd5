// What a quotation has of one earlier message.
import ../rules/message { Word }
import ../rules/passage { Spot }
import ./align { Quotation }
import ./reformatting { Reformatted, find_reformatted }
import ./source { Run, Source }

pub data Match { message: Size, runs: List<Run>, reformatted: List<Reformatted> }

pub fn Match.add_reformatted(edit self, words: [Word], quotation: Quotation, source: Source) {
  reformatted = find_reformatted(words, quotation, source, @runs)
  if reformatted.is_empty() { return }

  // What's left of a sentence may have passed for a copy only with words that these have taken.
  @runs.retain(run => not reformatted.any(it => it.overlaps(run)))
  traced = @runs + reformatted.flat_map(it => it.kept)
  @runs.retain(run => not align.is_reworded(run, traced, words, quotation, source))
  @reformatted = reformatted
}

// How many words are the very same. A copy goes with the message that it has changed least.
pub fn Match.size(self) -> Int {
  @runs.sum(run => run.size) + @reformatted.sum(it => it.kept.size)
}

// How many words are traced, changed or not.
pub fn Match.count_traced(self) -> Int {
  @runs.sum(run => run.size) + @reformatted.sum(it => it.quoted.size())
}

// Its runs, with one for the original of each reformatted sentence.
pub fn Match.stretches(self) -> List<Run> {
  @runs + @reformatted.map(it => Run {
    at: it.quoted.start,
    from: it.original.start,
    size: it.original.size(),
  })
}

// Replies may outnumber the quoted words, so it's enough to have the quotation's opening.
pub fn Match.accounts_for(self, quotation: Quotation) -> Bool {
  has_opening = @stretches().any(run => run.at == quotation.rows[0].start and run.size > 2)
  has_opening or 2 * @count_traced() > quotation.size()
}

pub fn Match.apply(self, edit words: List<Word>) {
  for run in @runs {
    for i in 0..run.size {
      words[run.at + i].origin = Spot { message: @message, word: run.from + i }
    }
  }

  for it in @reformatted { it.apply(edit words, @message) }
}
