// A bank may wrap "1 ORIGINAL + 2 COPIES" before the plus, which then looks like a clause's label.

import ./clause { Clause }
import ./counts { is_only_count }
import ./editing { place_of }
import ./hold { Hold }
import ./rewording { Rewording }
import ./steps { Step }

// Whether the clause may be the rest of the one above it.
pub fn may_be_wrap(clause: Clause) -> Bool {
  if clause.number is not none or not clause.label.has('+') { return false }
  (first_line, rest) = clause.body.cut('\n')
  is_only_count(first_line) or (rest is not none and is_only_count(clause.body))
}

// Returns the clauses as they are if each that may be a wrap is one.
pub fn unwrapped(clauses: [Clause]) -> List<Clause> {
  var joined = List<Clause>()
  for clause in clauses {
    if not joined.is_empty() and may_be_wrap(clause) {
      joined[joined.size - 1].body += "\n{clause.text()}"
    } else {
      joined.push(clause)
    }
  }

  joined
}

// Removed wording has to be in exactly one place however those lines are read.
pub fn check_wraps(clauses: [Clause], rewording: Rewording) fails Hold {
  removals = rewording.steps.filter(may_span_wrap) + rewording.unwrapped.filter(may_span_wrap)
  if removals.is_empty() { return }

  field = unwrapped(clauses)
  for step in removals {
    removed = step.removed else continue
    _ = place_of(field, removed) catch hold {
      fail Hold { ..hold, reason: "{hold.reason}, if a line that's only a count is a wrap" }
    }
  }
}

// Only wording with a plus inside it can run over a wrap, and a named clause has none below it.
fn may_span_wrap(step: Step) -> Bool {
  step.removed?.target is some(:in_field(wording)) and wording.body.has('+')
}
