// Keeps a clause from being changed by name while an earlier amendment is left out. A number says
// nothing of the wording, and the bank counts on its earlier amendments, perhaps even a refused
// one.

import ./amendment { Change, is_unknown_tag }
import ./hold { Hold }
import ./joining { Narrative, credit_tag, holds_clauses }
import ./reasons { instruction_hold }
import ./terms { Outcome }

spec fn may_have_changed(outcome: Outcome, tag: Str) -> Bool {
  if outcome.status is :applied { return false }
  not outcome.are_pages_joined or any field in outcome.fields {
    (holds_clauses(field.tag) and credit_tag(field.tag) == tag) or is_unknown_tag(field.tag)
  }
}

// Whether a change names a clause in a field that one of the earlier amendments may have changed,
// had it not been held back or refused.
pub spec fn counts_on_left_out(earlier: [Outcome], changes: [Change]) -> Bool {
  opaque

  any outcome in earlier {
    any change in changes {
      change is :reword(tag, rewording)
        and may_have_changed(outcome, tag)
        and any step in rewording.steps {
          step.removed?.target is some(:in_clause(_, _) | :whole_clause(_))
        }
    }
  }
}

// The reason gives the first amendment that's in the way.
pub fn check_earlier(earlier: [Outcome], changes: [Change]) fails Hold {
  claim fails == counts_on_left_out(earlier, changes)

  for outcome in earlier {
    for change in changes {
      :reword(tag, rewording) = change else continue
      if not is_left_out_of(outcome, tag) { continue }
      for step in rewording.steps {
        if step.removed is some(removed) and removed.name() is not none {
          problem = "which names a clause while amendment {outcome.number} is left out"
          fail instruction_hold(:earlier_left_out, removed.instruction, problem)
        }
      }
    }
  }
}

// Whether the amendment is held back or refused, and may have changed this field of the credit.
fn is_left_out_of(outcome: Outcome, tag: Str) -> Bool {
  claim result == may_have_changed(outcome, tag)

  if outcome.status is :applied { return false }
  not outcome.are_pages_joined or outcome.fields.any(field => {
    Narrative.of_tag(field.tag)?.credit_tag == tag or is_unknown_tag(field.tag)
  })
}
