part of editing

proof fn only_edit(clauses: [Clause], step: Step, one: Edit, other: Edit) {
  require is_edit_for(clauses, step, one), is_edit_for(clauses, step, other)

  claim one == other
}

// The steps have just one plan, so it decides whether they can be carried out.
proof fn plan_decides(clauses: [Clause], rewording: Rewording, edits: [Edit]) {
  require are_edits_for(clauses, rewording.steps, edits), can_plan(clauses, rewording.steps)

  claim can_reword(clauses, rewording) == can_finish(clauses, rewording, edits)

  steps = rewording.steps
  prove every others: List<Edit> {
    if are_edits_for(clauses, steps, others) { others == edits }
  } by {
    prove every at in 0..steps.size { others[at] == edits[at] } by {
      only_edit(clauses, steps[at], others[at], edits[at])
    }
  }
}
