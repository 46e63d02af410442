// Makes cuts in a field's clauses, and leaves all their other words as they were.

import ./clause { Clause, Revision, Source }
import ./splicing { apart_from, has_word, is_only_punctuation, splice, without_indent, words_of }
import ./words { is_mid_word, is_word_edge }

// Bytes start..end of a clause's body, and what takes their place.
pub data Cut { index: Int, start: Int, end: Int, added: Text = "", source: Source }

spec fn are_in_order(cuts: [Cut], body: Str) -> Bool {
  every at, cut in cuts {
    0 <= end_before(cuts, at) <= cut.start < cut.end <= body.size
  }
}

spec fn end_before(cuts: [Cut], at: Int) -> Int {
  if 0 < at <= cuts.size { cuts[at - 1].end } else { 0 }
}

// The words that stand after the first `done` cuts, with each later cut's added words in place of
// its own.
spec fn words_left(body: Str, cuts: [Cut], done: Int) -> [u8] {
  require are_in_order(cuts, body), 0 <= done <= cuts.size
  decreases cuts.size - done

  start = end_before(cuts, done)
  cut = cuts.get(done) else return words_of(body.bytes[start..])
  words_of(body.bytes[start..cut.start]) + words_of(cut.added) + words_left(body, cuts, done + 1)
}

spec fn is_revised(clause: Clause, cuts: [Cut], rest: Clause) -> Bool {
  require are_in_order(cuts, clause.body)

  label = clause.label.bytes
  (rest.label, rest.number, rest.source) == (clause.label, clause.number, clause.source)
    and words_of(rest.body) == words_left(clause.body, cuts, 0)
    and (is_mid_word(label + clause.body.bytes, label.size)
      or words_of(label + rest.body.bytes) == words_of(label) + words_of(rest.body))
    and records_cuts(clause, cuts, rest.revisions)
}

// The earlier revisions stay, and each cut adds one that says what it did and who asked for it.
spec fn records_cuts(clause: Clause, cuts: [Cut], revisions: [Revision]) -> Bool {
  require are_in_order(cuts, clause.body)

  earlier = clause.revisions.size
  revisions.size == earlier + cuts.size
    and revisions[..earlier] == clause.revisions
    and every at, cut in cuts {
      revision = revisions[earlier + at]
      revision.source == cut.source
        and revision.removed.bytes == clause.body.bytes[cut.start..cut.end]
        and revision.added == cut.added
    }
}

// A clause is gone just when its cuts leave it no word.
spec fn is_left_in_order(clause: Clause, cuts: [Cut], left: Clause?) -> Bool {
  are_in_order(cuts, clause.body)
    and (left is not none) == has_word(words_left(clause.body, cuts, 0))
    and if left is some(rest) { is_revised(clause, cuts, rest) }
}

spec fn is_left(clause: Clause, cuts: [Cut], left: Clause?) -> Bool {
  if cuts.is_empty() { return left == clause }
  any ordered: List<Cut> {
    is_permutation(ordered, cuts) and is_left_in_order(clause, ordered, left)
  }
}

// Whether `kept` is what the cuts leave of each clause, in the same order.
pub spec fn are_left(clauses: [Clause], cuts: [Cut], kept: [Clause]) -> Bool {
  decreases clauses.size

  clause = clauses.last() else return kept.is_empty()
  (earlier, own) = (clauses[..clauses.size - 1], cuts.filter(cut => cut.index == clauses.size - 1))
  (is_left(clause, own, none) and are_left(earlier, cuts, kept))
    or (kept.last() is some(rest)
      and is_left(clause, own, rest)
      and are_left(earlier, cuts, kept[..kept.size - 1]))
}

spec fn stays(clause: Clause, cuts: [Cut]) -> Bool {
  opaque

  ordered = in_order(cuts)
  cuts.is_empty()
    or (are_in_order(ordered, clause.body) and has_word(words_left(clause.body, ordered, 0)))
}

// Whether the cuts leave a clause with this number.
pub spec fn keeps_number(clauses: [Clause], cuts: [Cut], number: Int) -> Bool {
  any index, clause in clauses {
    clause.number == number and stays(clause, cuts.filter(cut => cut.index == index))
  }
}

pub spec fn overlap(first: Cut, second: Cut) -> Bool {
  first.index == second.index and first.start < second.end and second.start < first.end
}

pub spec fn are_apart(cuts: [Cut]) -> Bool {
  every later in 0..cuts.size {
    every earlier in 0..later { not overlap(cuts[earlier], cuts[later]) }
  }
}

pub spec fn is_inside(cut: Cut, clauses: [Clause]) -> Bool {
  0 <= cut.index < clauses.size and 0 <= cut.start < cut.end <= clauses[cut.index].body.size
}

// The clauses that a field has after an amendment, and those that its cuts left with no word.
pub data Edited { clauses: List<Clause>, removed: List<Clause> = [] }

pub fn make_cuts(clauses: [Clause], cuts: [Cut]) -> Edited {
  proved require are_apart(cuts), every cut in cuts { is_inside(cut, clauses) }

  claim are_left(clauses, cuts, result.clauses)
  claim every number: Int {
    keeps_number(clauses, cuts, number) == any rest in result.clauses { rest.number == number }
  }

  claim every index, clause in clauses {
    result.clauses.has(clause) or any cut in cuts { cut.index == index }
  }

  var kept = List<Clause>(), removed = List<Clause>()
  for index, clause in clauses {
    invariant are_left(clauses[..index], cuts, kept)
    invariant every number: Int {
      keeps_number(clauses[..index], cuts, number) == any rest in kept { rest.number == number }
    }

    invariant every done in 0..index {
      kept.has(clauses[done]) or any cut in cuts { cut.index == done }
    }

    match left_of(clause, cuts.filter(cut => cut.index == index)) {
      some(rest) => kept.push(rest)
      none => removed.push(clause)
    }
  }

  Edited { clauses: kept, removed }
}

fn left_of(clause: Clause, cuts: [Cut]) -> Clause? {
  proved require are_apart(cuts),
    every cut in cuts {
      cut.index == cuts[0].index and 0 <= cut.start < cut.end <= clause.body.size
    }

  claim is_left(clause, cuts, result)
  claim (result is not none) == stays(clause, cuts)
  claim if result is some(rest) { rest.number == clause.number }

  if cuts.is_empty() { return clause }
  revised(clause, in_order(cuts))
}

fn in_order(cuts: [Cut]) -> List<Cut> { cuts.sorted_by(cut => cut.start) }

// Returns none if the cuts leave nothing but punctuation.
fn revised(clause: Clause, cuts: [Cut]) -> Clause? {
  proved require are_in_order(cuts, clause.body)

  claim is_left_in_order(clause, cuts, result)

  var body = cut_body(clause.body, cuts)
  if is_only_punctuation(body) { return none }

  // "1.THREE BAGS" mustn't become "1.3 BAGS".
  if is_word_edge(clause.text(), clause.label.size) { body = apart_from(clause.label, body) }

  revisions = cuts.map(cut => {
    Revision { source: cut.source, removed: clause.body[cut.start..cut.end], added: cut.added }
  })

  Clause { ..clause, body, revisions: clause.revisions + revisions }
}

fn cut_body(body: Str, cuts: [Cut]) -> Text {
  require not cuts.is_empty()
  proved require are_in_order(cuts, body)

  claim words_of(result) == words_left(body, cuts, 0)

  // Whether a gap is closed depends on what follows it, so this works back from the end.
  var rest = Text(body[cuts[cuts.size - 1].end..])
  for at, cut in reverse cuts {
    // `rest` has the right words for all that follows this cut.
    invariant words_of(rest) == words_left(body, cuts, at)

    start = if at == 0 { 0 } else { cuts[at - 1].end }
    rest = splice(body[start..cut.start], cut.added, rest)
  }

  if cuts[0].start == 0 { without_indent(rest) } else { rest }
}
