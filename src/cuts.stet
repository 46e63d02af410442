// Makes cuts in a field's clauses, and leaves all their other words as they were.

import ./clause { Clause, Revision, Source }
import ./splicing { apart_from, has_word, is_only_punctuation, splice, without_indent, words_of }
import ./words { is_word_edge }

// Bytes start..end of a clause's body, and what takes their place.
pub data Cut { index: Int, start: Int, end: Int, added: Text = "", source: Source }

spec fn are_in_order(cuts: [Cut], body: Str) -> Bool {
  every at, cut in cuts {
    0 <= end_before(cuts, at) <= cut.start < cut.end <= body.size
  }
}

spec fn end_before(cuts: [Cut], at: Int) -> Int {
  if 0 < at <= cuts.size { cuts[at - 1].end } else { 0 }
}

// The words that stand after the first `done` cuts, with each later cut's added words in place of
// its own.
spec fn words_left(body: Str, cuts: [Cut], done: Int) -> [u8] {
  require are_in_order(cuts, body), 0 <= done <= cuts.size
  decreases cuts.size - done

  start = end_before(cuts, done)
  cut = cuts.get(done) else return words_of(body.bytes[start..])
  words_of(body.bytes[start..cut.start]) + words_of(cut.added) + words_left(body, cuts, done + 1)
}

pub fn make_cuts(clauses: [Clause], cuts: [Cut]) -> List<Clause> {
  var kept = List<Clause>()
  for index, clause in clauses {
    own = cuts.filter(cut => cut.index == index)
    if own.is_empty() {
      kept.push(clause)
    } else if revised(clause, own.sorted_by(cut => cut.start)) is some(rest) {
      kept.push(rest)
    }
  }

  kept
}

// Returns none if the cuts leave nothing but punctuation.
fn revised(clause: Clause, cuts: [Cut]) -> Clause? {
  var body = cut_body(clause.body, cuts)
  if is_only_punctuation(body) { return none }

  // "1.THREE BAGS" mustn't become "1.3 BAGS".
  if is_word_edge(clause.text(), clause.label.size) { body = apart_from(clause.label, body) }

  revisions = cuts.map(cut => {
    Revision { source: cut.source, removed: clause.body[cut.start..cut.end], added: cut.added }
  })

  Clause { ..clause, body, revisions: clause.revisions + revisions }
}

fn cut_body(body: Str, cuts: [Cut]) -> Text {
  require not cuts.is_empty()

  claim if are_in_order(cuts, body) { words_of(result) == words_left(body, cuts, 0) }

  // Whether a gap is closed depends on what follows it, so this works back from the end.
  var rest = Text(body[cuts[cuts.size - 1].end..])
  for at, cut in reverse cuts {
    invariant if are_in_order(cuts, body) { words_of(rest) == words_left(body, cuts, at) }

    start = if at == 0 { 0 } else { cuts[at - 1].end }
    rest = splice(body[start..cut.start], cut.added, rest)
  }

  if cuts[0].start == 0 { without_indent(rest) } else { rest }
}
