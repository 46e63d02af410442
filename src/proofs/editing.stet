part of editing

proof fn only_edit(clauses: [Clause], step: Step, one: Edit, other: Edit) {
  require is_edit_for(clauses, step, one), is_edit_for(clauses, step, other)

  claim one == other
}

// The steps have just one plan, so it decides whether they can be carried out.
proof fn plan_decides(clauses: [Clause], steps: [Step], edits: [Edit]) {
  require are_edits_for(clauses, steps, edits), can_plan(clauses, steps)

  claim can_reword(clauses, steps) == strands_nothing(
    clauses,
    edits.filter_map(each => each.cut),
    edits.filter_map(each => each.addition),
  )

  prove every others: List<Edit> {
    if are_edits_for(clauses, steps, others) { others == edits }
  } by {
    prove every at in 0..steps.size { others[at] == edits[at] } by {
      only_edit(clauses, steps[at], others[at], edits[at])
    }
  }
}
