// A bank may wrap "1 ORIGINAL + 2 COPIES" before the plus, which then looks like a clause's label.

import ./clause { Clause }
import ./counts { is_only_count }

// Whether the clause may be the rest of the one above it.
pub fn may_be_wrap(clause: Clause) -> Bool {
  clause.number is none
    and clause.label.has('+')
    and (is_only_count(clause.body.cut('\n').0) or is_only_count(clause.body))
}
