// Carries out a rewording on one field's clauses.

part proofs/editing

import ./clause { Clause }
import ./cuts { Edited, are_left, keeps_number, make_cuts }
import ./doubts { check_doubts }
import ./gaps { check_gaps, strands_nothing }
import ./hold { Hold }
import ./names { opens_with_name }
import ./planning { Edit, Plan, are_edits_for, can_plan, has_one_place, is_edit_for, plan_edits }
import ./reasons { addition_hold }
import ./rewording { Rewording }
import ./steps { Step }
import ./targets { is_only_clause }

// Whether no addition may have been meant for a gap, opens with a name, or repeats a number.
spec fn can_add(clauses: [Clause], replaces_all: Bool, edits: [Edit]) -> Bool {
  cuts = edits.filter_map(each => each.cut)
  additions = edits.filter_map(each => each.addition)
  strands_nothing(clauses, cuts, additions) and every at, added in additions {
    not opens_with_name(added, clauses)
      and if added.number is some(number) {
        (replaces_all or not keeps_number(clauses, cuts, number))
          and every earlier in 0..at { additions[earlier].number != number }
      }
  }
}

// Whether the additions can be made, and no doubt is found about any of the edits.
spec fn can_finish(clauses: [Clause], rewording: Rewording, edits: [Edit]) -> Bool {
  opaque

  can_add(clauses, rewording.replaces_all, edits)
    and check_doubts(clauses, rewording, Plan.of(edits)) returns _
}

// Whether the removals can be made, and then the additions.
pub spec fn can_reword(clauses: [Clause], rewording: Rewording) -> Bool {
  opaque

  can_plan(clauses, rewording.steps) and any edits: List<Edit> {
    are_edits_for(clauses, rewording.steps, edits) and can_finish(clauses, rewording, edits)
  }
}

// Whether each clause from `start` on has no number, or is the only one with its number.
spec fn have_own_numbers(clauses: [Clause], start: Int) -> Bool {
  every at, clause in clauses {
    if at >= start and clause.number is some(number) { is_only_clause(clauses, number, at) }
  }
}

// Whether `after` is what the cuts leave of the clauses, followed by the additions, none of which
// may have been meant for a gap.
spec fn is_edited(clauses: [Clause], edits: [Edit], after: [Clause]) -> Bool {
  cuts = edits.filter_map(each => each.cut)
  additions = edits.filter_map(each => each.addition)
  kept = after.size - additions.size
  kept >= 0
    and are_left(clauses, cuts, after[..kept])
    and after[kept..] == additions
    and strands_nothing(clauses, cuts, additions)
}

pub spec fn is_reworded(clauses: [Clause], rewording: Rewording, after: [Clause]) -> Bool {
  opaque

  any edits: List<Edit> {
    are_edits_for(clauses, rewording.steps, edits)
      and have_own_numbers(after, after.size - edits.filter_map(each => each.addition).size)
      and if rewording.replaces_all {
        after == edits.filter_map(each => each.addition)
      } else {
        is_edited(clauses, edits, after)
      }
  }
}

spec fn may_change(step: Step, clause: Clause) -> Bool {
  removed = step.removed else return false
  match removed.target {
    :in_field(_) => true
    :in_clause(number, _) | :whole_clause(number) => clause.number == number
  }
}

// Every removal is looked for in the clauses as they stood before the amendment, which are what
// the bank was reading. So one step can't make another's wording appear, or stop being ambiguous.
//
// The user sees only the first fault, so the order of the checks decides the reason. It's each
// step's own faults, then gaps, an addition that opens with a name, a shared number, and last the
// doubts, which have an order of their own.
pub fn reword(clauses: [Clause], rewording: Rewording) -> Edited fails Hold {
  claim if succeeds {
    every step in rewording.steps { has_one_place(clauses, step) }
  }

  claim succeeds == can_reword(clauses, rewording)
  claim if succeeds { is_reworded(clauses, rewording, result.clauses) }

  // If every removal names its clause, then each clause that none of them names is left as it was.
  claim if succeeds and not rewording.replaces_all {
    every clause in clauses {
      result.clauses.has(clause) or any step in rewording.steps { may_change(step, clause) }
    }
  }

  plan = Plan.of(plan_edits(clauses, rewording.steps))
  proof plan_decides(clauses, rewording, plan.edits)
  check_gaps(clauses, plan.cuts, plan.additions)
  if plan.additions.first_where(added => opens_with_name(added, clauses)) is some(added) {
    fail addition_hold(added, "names a clause, but isn't in a form that says what to do with it")
  }

  var edited = if rewording.replaces_all {
    Edited { clauses: [] }
  } else {
    make_cuts(clauses, plan.cuts)
  }

  add_clauses(edit edited.clauses, plan.additions)
  check_doubts(clauses, rewording, plan)

  // With this, `plan_decides` shows that the field can be reworded.
  prove can_finish(clauses, rewording, plan.edits)
  edited
}

fn add_clauses(edit clauses: List<Clause>, additions: [Clause]) fails Hold {
  claim succeeds == every at, added in additions {
    if added.number is some(number) {
      (every kept in old clauses { kept.number != number })
        and every earlier in 0..at { additions[earlier].number != number }
    }
  }

  claim if succeeds {
    clauses == old clauses + additions and have_own_numbers(clauses, (old clauses).size)
  }

  for added in additions {
    if added.number is not none and clauses.any(other => other.number == added.number) {
      fail addition_hold(added, "would share its number with another clause")
    }

    clauses.push(added)
  }
}
