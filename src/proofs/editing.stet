part of editing

proof fn overlap_is_of_places(
  clauses: [Clause],
  first: Step,
  second: Step,
  one: Edit,
  other: Edit,
) {
  require is_edit_for(clauses, first, one), is_edit_for(clauses, second, other)
  require if one.cut is some(cut) { is_inside(cut, clauses) }
  require if other.cut is some(cut) { is_inside(cut, clauses) }

  claim cuts_overlap(one, other) == remove_same_words(clauses, first, second)
}
