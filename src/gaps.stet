// Finds added wording that may be in the wrong place: at the end of its field when it was meant for
// a gap, or inside a clause when it was meant for the end.
//
// An amendment leaves a gap when it takes some of a clause's words, keeps others, and puts nothing
// in their place.

import ./clause { Clause }
import ./cuts { Cut }
import ./hold { Hold }
import ./labels { read_label }
import ./reasons { addition_hold }
import ./splicing { has_word }
import ./styles { has_style, is_in_style }
import ./words { is_word_byte }

spec fn is_word_part(byte: u8) -> Bool { byte is 'A'..='Z' | 'a'..='z' | '0'..='9' | 128..=255 }

spec fn takes(cut: Cut, index: Int, at: Int) -> Bool {
  cut.index == index and cut.start <= at < cut.end
}

spec fn has_kept_word(clause: Clause, index: Int, cuts: [Cut]) -> Bool {
  any at, byte in clause.body.bytes {
    is_word_part(byte) and every cut in cuts { not takes(cut, index, at) }
  }
}

spec fn has_gap(clause: Clause, index: Int, cuts: [Cut]) -> Bool {
  has_kept_word(clause, index, cuts) and any at, byte in clause.body.bytes {
    is_word_part(byte) and any cut in cuts { takes(cut, index, at) and cut.added == "" }
  }
}

spec fn is_removed_whole(clause: Clause, index: Int, cuts: [Cut]) -> Bool {
  not has_kept_word(clause, index, cuts)
    and (any cut in cuts { cut.index == index })
    and every cut in cuts { cut.index != index or not has_word(cut.added) }
}

// Whether the number is one more than the highest that these clauses have.
spec fn is_next_number(clauses: [Clause], number: Int) -> Bool {
  (any clause in clauses { clause.number is some(own) and own + 1 == number })
    and every clause in clauses {
      if clause.number is some(own) { own < number }
    }
}

spec fn is_plainly_new(clauses: [Clause], cuts: [Cut], earlier: [Clause], added: Clause) -> Bool {
  if added.label == "" or not is_in_style(clauses, added.label) { return false }

  // Only a bare plus has no number.
  number = added.number
    else return added.body.bytes.filter(byte => is_word_part(byte)).first() is not some('0'..='9')
  is_next_number(clauses + earlier, number) or any index, clause in clauses {
    clause.number == number and is_removed_whole(clause, index, cuts)
  }
}

// Whether the cuts leave no gap, or else each addition is plainly a new clause.
pub spec fn strands_nothing(clauses: [Clause], cuts: [Cut], additions: [Clause]) -> Bool {
  (every index, clause in clauses { not has_gap(clause, index, cuts) })
    or every at, added in additions { is_plainly_new(clauses, cuts, additions[..at], added) }
}

pub fn check_gaps(clauses: [Clause], cuts: [Cut], additions: [Clause]) fails Hold {
  if find_stranded(clauses, cuts, additions) is some(added) {
    fail addition_hold(added, "isn't plainly a new clause, and may replace words that it removes")
  }
}

// Returns the first addition that may have been meant for a gap.
fn find_stranded(clauses: [Clause], cuts: [Cut], additions: [Clause]) -> Clause? {
  claim (result is none) == strands_nothing(clauses, cuts, additions)
  claim if result is some(stranded) { additions.has(stranded) }

  if additions.is_empty() or not is_gap_left(clauses, cuts) { return none }
  for at, added in additions {
    if not is_new_clause(clauses, cuts, additions[..at], added) { return added }
  }

  none
}

// Whether an addition that follows the earlier ones is plainly a new clause.
pub fn is_new_clause(clauses: [Clause], cuts: [Cut], earlier: [Clause], added: Clause) -> Bool {
  claim result == is_plainly_new(clauses, cuts, earlier, added)

  if added.label.is_empty() or not has_style(clauses, added.label) { return false }
  number =
    added.number else return added.body.bytes.first_where(is_word_byte) is not some('0'..='9')
  highest = [highest_number(clauses), highest_number(earlier)].filter_map(each => each).max()
  (highest is some(last) and number == last + 1) or is_number_freed(clauses, cuts, number)
}

// Whether a replacement begins with the field's next number, and so may be a clause of its own.
pub fn may_be_next_clause(clauses: [Clause], removed_label: Str, added: Clause) -> Bool {
  text = added.text()
  label = read_label(text) else return false
  number = label.number else return false
  if highest_number(clauses) != number - 1 { return false }
  if not has_style(clauses, text) { return true }

  // Among clauses "(1)" and "(2)", "(3) COPIES" can replace "(2) COPIES", but not "+ 2 COPIES".
  not added.label.is_empty() and read_label(removed_label)?.numbering != label.numbering
}

spec fn is_highest(clauses: [Clause], highest: Int?) -> Bool {
  (highest is none or any clause in clauses { clause.number == highest })
    and every clause in clauses {
      if clause.number is some(own) { highest is some(number) and own <= number }
    }
}

fn highest_number(clauses: [Clause]) -> Int? {
  claim is_highest(clauses, result)

  clauses.filter_map(clause => clause.number).max()
}

fn is_gap_left(clauses: [Clause], cuts: [Cut]) -> Bool {
  claim result == any index, clause in clauses { has_gap(clause, index, cuts) }

  for index, clause in clauses {
    invariant every done in 0..index { not has_gap(clauses[done], done, cuts) }

    own = cuts.filter(cut => cut.index == index)
    if own.any(cut => deletes_word(clause, cut)) and keeps_word(clause, own) { return true }
  }

  false
}

fn is_number_freed(clauses: [Clause], cuts: [Cut], number: Int) -> Bool {
  claim result == any index, clause in clauses {
    clause.number == number and is_removed_whole(clause, index, cuts)
  }

  for index, clause in clauses {
    if clause.number != number { continue }
    own = cuts.filter(cut => cut.index == index)
    if own.is_empty() or own.any(cut => cut.added.bytes.any(is_word_byte)) { continue }
    if not keeps_word(clause, own) { return true }
  }

  false
}

fn deletes_word(clause: Clause, cut: Cut) -> Bool {
  cut.added.is_empty() and clause.body.bytes[cut.start..cut.end].any(is_word_byte)
}

fn keeps_word(clause: Clause, own: [Cut]) -> Bool {
  for at, byte in clause.body.bytes {
    if is_word_byte(byte) and not own.any(cut => cut.start <= at < cut.end) { return true }
  }

  false
}
