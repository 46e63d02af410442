// Keeps a clause from being changed by name while an earlier amendment is left out. A number says
// nothing of the wording, and the bank counts on its earlier amendments.

import ./amendment { Change, is_unknown_tag }
import ./hold { Hold }
import ./joining { Narrative }
import ./terms { Outcome }

// The reason gives the first amendment that's in the way.
pub fn check_earlier(earlier: [Outcome], changes: [Change]) fails Hold {
  for outcome in earlier {
    for change in changes {
      :reword(tag, rewording) = change else continue
      if not is_left_out_of(outcome, tag) { continue }
      for step in rewording.steps {
        if step.form is some(form) and form.number is not none {
          problem = "which names a clause while amendment {outcome.number} is left out"
          fail form.instruction.hold(:earlier_left_out, problem)
        }
      }
    }
  }
}

// Whether the amendment is held back, and may have changed this field of the credit.
fn is_left_out_of(outcome: Outcome, tag: Str) -> Bool {
  hold = outcome.hold else return false
  hold.kind is :not_received | :missing_page | :conflicting_pages or outcome.fields.any(field => {
    Narrative.of_tag(field.tag)?.credit_tag == tag or is_unknown_tag(field.tag)
  })
}
