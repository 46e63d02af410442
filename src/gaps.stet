// An amendment leaves a gap when it takes some of a clause's words, keeps others, and puts nothing
// in their place. Whatever it adds at the end of that field may then have been meant for the gap.

import ./clause { Clause }
import ./cuts { Cut }
import ./labels { have_same_style }
import ./splicing { has_word }

spec fn is_word_part(byte: u8) -> Bool { byte is 'A'..='Z' | 'a'..='z' | '0'..='9' | 128..=255 }

spec fn takes(cut: Cut, index: Int, at: Int) -> Bool {
  cut.index == index and cut.start <= at < cut.end
}

spec fn has_kept_word(clause: Clause, index: Int, cuts: [Cut]) -> Bool {
  any at, byte in clause.body.bytes {
    is_word_part(byte) and every cut in cuts { not takes(cut, index, at) }
  }
}

spec fn has_gap(clause: Clause, index: Int, cuts: [Cut]) -> Bool {
  has_kept_word(clause, index, cuts) and any at, byte in clause.body.bytes {
    is_word_part(byte) and any cut in cuts { takes(cut, index, at) and cut.added == "" }
  }
}

spec fn is_removed_whole(clause: Clause, index: Int, cuts: [Cut]) -> Bool {
  not has_kept_word(clause, index, cuts)
    and (any cut in cuts { cut.index == index })
    and every cut in cuts { cut.index != index or not has_word(cut.added) }
}

// Whether the number is one more than the highest that these clauses have.
pub spec fn is_next_number(clauses: [Clause], number: Int) -> Bool {
  (any clause in clauses { clause.number is some(own) and own + 1 == number })
    and every clause in clauses {
      if clause.number is some(own) { own < number }
    }
}

pub spec fn is_in_style(clauses: [Clause], label: Str) -> Bool {
  any clause in clauses { have_same_style(clause.label, label) }
}

spec fn is_plainly_new(clauses: [Clause], cuts: [Cut], earlier: [Clause], added: Clause) -> Bool {
  if added.label == "" or not is_in_style(clauses, added.label) { return false }

  // Only a bare plus has no number.
  number = added.number
    else return added.body.bytes.filter(byte => is_word_part(byte)).first() is not some('0'..='9')
  is_next_number(clauses + earlier, number) or any index, clause in clauses {
    clause.number == number and is_removed_whole(clause, index, cuts)
  }
}

// Whether the cuts leave no gap, or else each addition is plainly a new clause.
pub spec fn strands_nothing(clauses: [Clause], cuts: [Cut], additions: [Clause]) -> Bool {
  (every index, clause in clauses { not has_gap(clause, index, cuts) })
    or every at, added in additions { is_plainly_new(clauses, cuts, additions[..at], added) }
}
