// Works out what each step comes to, before any clause is changed.

import ./clause { Clause, Source }
import ./cuts { Cut, is_inside, overlap }
import ./gaps { may_be_next_clause }
import ./hold { Hold }
import ./places { Place }
import ./reasons { addition_hold, removal_hold }
import ./steps { Removal, Step, Target }
import ./styles { has_style, is_in_style }
import ./targets { body_start, is_place_for, place_of }

// What one step comes to: a cut in a clause, a clause for the end of the field, or both.
pub data Edit { cut: Cut? = none, addition: Clause? = none }

// There's one edit for each step. The cuts and the additions are theirs, in the same order.
pub data Plan { edits: List<Edit>, cuts: List<Cut>, additions: List<Clause> }

pub fn Plan.of(take edits: List<Edit>) -> Plan {
  cuts = edits.filter_map(each => each.cut)
  additions = edits.filter_map(each => each.addition)
  Plan { edits, cuts, additions }
}

pub spec fn has_one_place(clauses: [Clause], step: Step) -> Bool {
  removed = step.removed else return true
  any place: Place { is_place_for(clauses, removed.target, place) }
}

spec fn removes_at(clauses: [Clause], step: Step, place: Place) -> Bool {
  step.removed is some(removed) and is_place_for(clauses, removed.target, place)
}

// Whether the added wording came in the same instruction as the removed.
spec fn is_paired(removed: Removal) -> Bool { removed.form is some(:to_read | :instead_of) }

spec fn quoted_label(target: Target) -> Str {
  if target is :in_field(wording) | :in_clause(_, wording) { wording.label } else { "" }
}

spec fn removes_only_label(clauses: [Clause], step: Step) -> Bool {
  any place: Place {
    removes_at(clauses, step, place) and place.end <= clauses[place.index].label.size + 1
  }
}

spec fn buries_clause(clauses: [Clause], step: Step) -> Bool {
  (some(removed), some(added)) = (step.removed, step.added) else return false
  may_be_next_clause(clauses, quoted_label(removed.target), added) and any place: Place {
    removes_at(clauses, step, place)
      and in_place(clauses[place.index], place, removed, added) is not none
  }
}

spec fn misplaces_label(clauses: [Clause], step: Step) -> Bool {
  (some(removed), some(added)) = (step.removed, step.added) else return false
  is_paired(removed) and is_in_style(clauses, added.label) and any place: Place {
    removes_at(clauses, step, place) and not is_restated(clauses[place.index], place, added)
  }
}

spec fn can_edit(clauses: [Clause], step: Step) -> Bool {
  has_one_place(clauses, step)
    and not removes_only_label(clauses, step)
    and not buries_clause(clauses, step)
    and not misplaces_label(clauses, step)
}

spec fn remove_same_words(clauses: [Clause], first: Step, second: Step) -> Bool {
  any one: Place {
    removes_at(clauses, first, one) and any other: Place {
      removes_at(clauses, second, other)
        and one.index == other.index
        and max(one.start, other.start) < min(one.end, other.end)
    }
  }
}

// Whether each removal is in one place, takes more than a label, isn't replaced by what may be the
// next clause or has another's label, and overlaps no other.
pub spec fn can_plan(clauses: [Clause], steps: [Step]) -> Bool {
  opaque

  every at, step in steps {
    can_edit(clauses, step)
      and every earlier in 0..at { not remove_same_words(clauses, steps[earlier], step) }
  }
}

// Whether the cut is the part of the place that's in the clause's body.
spec fn is_cut_at(clause: Clause, place: Place, cut: Cut) -> Bool {
  offset = clause.label.size + 1
  cut.index == place.index
    and cut.start == max(place.start, offset) - offset
    and cut.end == place.end - offset
}

spec fn is_restated(clause: Clause, place: Place, added: Clause) -> Bool {
  added.number == clause.number
    and (place.start <= clause.label.size
      or (clause.number is not none and place.start == clause.label.size + 1))
}

// What an addition puts in a removal's place, or none if it's a clause of its own.
spec fn in_place(clause: Clause, place: Place, removed: Removal, added: Clause) -> [u8]? {
  if added.label == "" or is_restated(clause, place, added) { return added.body.bytes }

  is_apart = not is_paired(removed)
    and (place.start <= clause.label.size or quoted_label(removed.target) == "")
  if is_apart { none } else { added.label.bytes + added.body.bytes }
}

// A replacement's source has the pages of both the removal and the addition.
spec fn is_joint_source(removed: Source, added: Source, source: Source) -> Bool {
  (source.amendment, source.tag) == (removed.amendment, removed.tag)
    and source.pages == removed.pages + added.pages.filter(page => not removed.pages.has(page))
}

spec fn is_edit_at(clause: Clause, place: Place, step: Step, planned: Edit) -> Bool {
  (some(removed), some(cut)) = (step.removed, planned.cut) else return false
  if not is_cut_at(clause, place, cut) { return false }
  if step.added is some(added) and in_place(clause, place, removed, added) is some(text) {
    return cut.added.bytes == text
      and is_joint_source(removed.source, added.source, cut.source)
      and planned.addition is none
  }

  cut.added == "" and cut.source == removed.source and planned.addition == step.added
}

pub spec fn is_edit_for(clauses: [Clause], step: Step, planned: Edit) -> Bool {
  if step.removed is none {
    return planned.cut is none and planned.addition == step.added
  }

  any place: Place {
    removes_at(clauses, step, place) and is_edit_at(clauses[place.index], place, step, planned)
  }
}

pub spec fn are_edits_for(clauses: [Clause], steps: [Step], edits: [Edit]) -> Bool {
  edits.size == steps.size and every at, step in steps { is_edit_for(clauses, step, edits[at]) }
}

spec fn cuts_overlap(first: Edit, second: Edit) -> Bool {
  first.cut is some(one) and second.cut is some(other) and overlap(one, other)
}

spec fn can_be_made(clauses: [Clause], edits: [Edit]) -> Bool {
  every at, planned in edits {
    (if planned.cut is some(cut) { is_inside(cut, clauses) })
      and every earlier in 0..at { not cuts_overlap(edits[earlier], planned) }
  }
}

// The steps are checked in order, and the first that can't be made gives the reason.
pub fn plan_edits(clauses: [Clause], steps: [Step]) -> List<Edit> fails Hold {
  claim succeeds == can_plan(clauses, steps)
  claim if succeeds {
    are_edits_for(clauses, steps, result) and can_be_made(clauses, result)
  }

  var edits = List<Edit>()
  for at, step in steps {
    invariant are_edits_for(clauses, steps[..at], edits) and can_be_made(clauses, edits)

    planned = edit_for(clauses, step)
    if step.removed is some(removed) and edits.any(earlier => is_overlap(earlier, planned)) {
      fail removal_hold(:unclear, removed, "overlaps other wording that it removes")
    }

    edits.push(planned)
  }

  edits
}

fn is_overlap(first: Edit, second: Edit) -> Bool {
  (some(one), some(other)) = (first.cut, second.cut) else return false
  one.index == other.index and one.start < other.end and other.start < one.end
}

fn edit_for(clauses: [Clause], step: Step) -> Edit fails Hold {
  claim succeeds == can_edit(clauses, step)
  claim if succeeds { is_edit_for(clauses, step, result) }
  claim if succeeds and result.cut is some(cut) { is_inside(cut, clauses) }

  removed = step.removed else return Edit { addition: step.added }
  place = place_of(clauses, removed)
  clause = clauses[place.index]

  // A label helps to identify the place, but stays for as long as its clause does.
  start = max(place.start - body_start(clause), 0)
  end = place.end - body_start(clause)
  if end <= 0 {
    fail removal_hold(:unclear, removed, "is only a clause's label")
  }

  var cut = Cut { index: place.index, start, end, source: removed.source }
  added = step.added else return Edit { cut }
  cut.added = replacement(clause, place, removed, added) else return Edit { cut, addition: added }
  if removed.has_own_replacement()
      and has_style(clauses, added.label)
      and not restates_start(clause, place, added) {
    fail removal_hold(:unclear, removed, "has a label, but doesn't begin that clause")
  }

  if may_be_next_clause(clauses, removed.label(), added) {
    fail addition_hold(added, "has the next clause's number, but may replace words that it removes")
  }

  cut.source.pages.extend(added.source.pages.filter(page => not removed.source.pages.has(page)))
  Edit { cut }
}

// Returns the text to put in the removed wording's place, or none if `added` is a clause of its
// own.
fn replacement(clause: Clause, place: Place, removed: Removal, added: Clause) -> Text? {
  if added.label.is_empty() or restates_start(clause, place, added) { return added.body }
  if removed.has_own_replacement() { return added.text() }

  // When "(3) COPIES" gives way to "(2) COPIES" inside a clause, neither has a real label.
  if place.start < body_start(clause) or removed.label().is_empty() { none } else { added.text() }
}

fn restates_start(clause: Clause, place: Place, added: Clause) -> Bool {
  // A number names its clause, even if the removal left it out.
  is_at_start = place.start < body_start(clause)
    or (clause.number is not none and place.start == body_start(clause))
  is_at_start and added.number == clause.number
}
