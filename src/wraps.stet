// A bank may wrap "1 ORIGINAL + 2 COPIES" before the plus, which then looks like a clause's label.

import ./clause { Clause }
import ./counts { is_only_count }
import ./steps { Removal, Step }

// Whether the clause may be the rest of the one above it.
pub fn may_be_wrap(clause: Clause) -> Bool {
  if clause.number is not none or not clause.label.has('+') { return false }
  (first_line, rest) = clause.body.cut('\n')
  is_only_count(first_line) or (rest is not none and is_only_count(clause.body))
}

// Returns the clauses as they are if each that may be a wrap is one.
pub fn unwrapped(clauses: [Clause]) -> List<Clause> {
  var joined = List<Clause>()
  for clause in clauses {
    if not joined.is_empty() and may_be_wrap(clause) {
      joined[joined.size - 1].body += "\n{clause.text()}"
    } else {
      joined.push(clause)
    }
  }

  joined
}

// Returns the removals whose wording may run over a wrap, in the field or under their /DELETE/.
pub fn removals_over_wraps(steps: [Step]) -> List<Removal> {
  steps.filter(may_span_wrap).filter_map(step => step.removed) + rejoined(steps)
}

// Only wording with a plus inside it can run over a wrap, and a named clause has none below it.
fn may_span_wrap(step: Step) -> Bool { step.removed?.field_wording()?.body.has('+') == true }

// Returns the removals that come of joining the clauses under one /DELETE/ at each possible wrap.
fn rejoined(steps: [Step]) -> List<Removal> {
  var removals = List<Removal>(), start = 0
  for end in 1..=steps.size {
    if end < steps.size and may_continue_removal(steps[end]) { continue }
    if end - start > 1 and steps[start].removed is some(first) {
      wordings = steps[start..end].filter_map(step => copy (try step.removed?.field_wording()))
      removals.push(Removal { ..first, target: :in_field(unwrapped(wordings)[0]) })
    }

    start = end
  }

  removals
}

fn may_continue_removal(step: Step) -> Bool {
  step.origin is :below_removal
    and step.removed?.field_wording() is some(wording)
    and may_be_wrap(wording)
}
