// Carries out a rewording on one field's clauses.

part proofs/editing

import ./clause { Clause, Source }
import ./cuts { Cut, Edited, are_left, is_inside, keeps_number, make_cuts, overlap }
import ./gaps { check_gaps, has_style, is_in_style, may_be_next_clause, strands_nothing }
import ./hold { Hold }
import ./inner_lines { check_names }
import ./instructions { Instruction }
import ./later_lines { check_later_lines }
import ./names { opens_with_name, reads_like_change }
import ./places { Place, find_place, is_only_place_of, written }
import ./reasons { addition_hold, instruction_hold, removal_hold }
import ./rewording { Rewording }
import ./steps { Removal, Step, Target }
import ./wraps { check_wraps }

// What one step comes to: a cut in a clause, a clause for the end of the field, or both.
pub data Edit { cut: Cut? = none, addition: Clause? = none }

spec fn is_only_clause(clauses: [Clause], number: Int, index: Int) -> Bool {
  0 <= index < clauses.size
    and every at, clause in clauses { (clause.number == number) == (at == index) }
}

// A name means the one clause with that number, and the place is in that clause or is all of it.
spec fn is_place_for(clauses: [Clause], target: Target, place: Place) -> Bool {
  match target {
    :in_field(wording) => is_only_place_of(clauses, wording, place)
    :in_clause(number, wording) => {
      is_only_clause(clauses, number, place.index)
        and is_only_place_of(clauses[place.index..place.index + 1], wording, Place {
          ..place,
          index: 0,
        })
    }
    :whole_clause(number) => {
      is_only_clause(clauses, number, place.index)
        and place.start == 0
        and place.end == written(clauses[place.index]).size
    }
  }
}

pub spec fn has_one_place(clauses: [Clause], step: Step) -> Bool {
  removed = step.removed else return true
  any place: Place { is_place_for(clauses, removed.target, place) }
}

spec fn removes_at(clauses: [Clause], step: Step, place: Place) -> Bool {
  step.removed is some(removed) and is_place_for(clauses, removed.target, place)
}

// Whether the added wording came in the same instruction as the removed.
spec fn is_paired(removed: Removal) -> Bool { removed.form is some(:to_read | :instead_of) }

spec fn quoted_label(target: Target) -> Str {
  if target is :in_field(wording) | :in_clause(_, wording) { wording.label } else { "" }
}

spec fn removes_only_label(clauses: [Clause], step: Step) -> Bool {
  any place: Place {
    removes_at(clauses, step, place) and place.end <= clauses[place.index].label.size + 1
  }
}

spec fn buries_clause(clauses: [Clause], step: Step) -> Bool {
  (some(removed), some(added)) = (step.removed, step.added) else return false
  may_be_next_clause(clauses, quoted_label(removed.target), added) and any place: Place {
    removes_at(clauses, step, place)
      and in_place(clauses[place.index], place, removed, added) is not none
  }
}

spec fn misplaces_label(clauses: [Clause], step: Step) -> Bool {
  (some(removed), some(added)) = (step.removed, step.added) else return false
  is_paired(removed) and is_in_style(clauses, added.label) and any place: Place {
    removes_at(clauses, step, place) and not is_restated(clauses[place.index], place, added)
  }
}

spec fn can_edit(clauses: [Clause], step: Step) -> Bool {
  has_one_place(clauses, step)
    and not removes_only_label(clauses, step)
    and not buries_clause(clauses, step)
    and not misplaces_label(clauses, step)
}

spec fn remove_same_words(clauses: [Clause], first: Step, second: Step) -> Bool {
  any one: Place {
    removes_at(clauses, first, one) and any other: Place {
      removes_at(clauses, second, other)
        and one.index == other.index
        and max(one.start, other.start) < min(one.end, other.end)
    }
  }
}

// Whether each removal is in one place, takes more than a label, isn't replaced by what may be the
// next clause or has another's label, and overlaps no other.
spec fn can_plan(clauses: [Clause], steps: [Step]) -> Bool {
  opaque

  every at, step in steps {
    can_edit(clauses, step)
      and every earlier in 0..at { not remove_same_words(clauses, steps[earlier], step) }
  }
}

// Whether the cut is the part of the place that's in the clause's body.
spec fn is_cut_at(clause: Clause, place: Place, cut: Cut) -> Bool {
  offset = clause.label.size + 1
  cut.index == place.index
    and cut.start == max(place.start, offset) - offset
    and cut.end == place.end - offset
}

spec fn is_restated(clause: Clause, place: Place, added: Clause) -> Bool {
  added.number == clause.number
    and (place.start <= clause.label.size
      or (clause.number is not none and place.start == clause.label.size + 1))
}

// What an addition puts in a removal's place, or none if it's a clause of its own.
spec fn in_place(clause: Clause, place: Place, removed: Removal, added: Clause) -> [u8]? {
  if added.label == "" or is_restated(clause, place, added) { return added.body.bytes }

  is_apart = not is_paired(removed)
    and (place.start <= clause.label.size or quoted_label(removed.target) == "")
  if is_apart { none } else { added.label.bytes + added.body.bytes }
}

// A replacement's source has the pages of both the removal and the addition.
spec fn is_joint_source(removed: Source, added: Source, source: Source) -> Bool {
  (source.amendment, source.tag) == (removed.amendment, removed.tag)
    and source.pages == removed.pages + added.pages.filter(page => not removed.pages.has(page))
}

spec fn is_edit_at(clause: Clause, place: Place, step: Step, planned: Edit) -> Bool {
  (some(removed), some(cut)) = (step.removed, planned.cut) else return false
  if not is_cut_at(clause, place, cut) { return false }
  if step.added is some(added) and in_place(clause, place, removed, added) is some(text) {
    return cut.added.bytes == text
      and is_joint_source(removed.source, added.source, cut.source)
      and planned.addition is none
  }

  cut.added == "" and cut.source == removed.source and planned.addition == step.added
}

spec fn is_edit_for(clauses: [Clause], step: Step, planned: Edit) -> Bool {
  if step.removed is none {
    return planned.cut is none and planned.addition == step.added
  }

  any place: Place {
    removes_at(clauses, step, place) and is_edit_at(clauses[place.index], place, step, planned)
  }
}

spec fn are_edits_for(clauses: [Clause], steps: [Step], edits: [Edit]) -> Bool {
  edits.size == steps.size and every at, step in steps { is_edit_for(clauses, step, edits[at]) }
}

// Whether no addition may have been meant for a gap, opens with a name, or repeats a number.
spec fn can_add(clauses: [Clause], replaces_all: Bool, edits: [Edit]) -> Bool {
  cuts = edits.filter_map(each => each.cut)
  additions = edits.filter_map(each => each.addition)
  strands_nothing(clauses, cuts, additions) and every at, added in additions {
    not opens_with_name(added, clauses)
      and if added.number is some(number) {
        (replaces_all or not keeps_number(clauses, cuts, number))
          and every earlier in 0..at { additions[earlier].number != number }
      }
  }
}

// Whether the additions can be made, and no doubt is found about any of the edits.
spec fn can_finish(clauses: [Clause], rewording: Rewording, edits: [Edit]) -> Bool {
  opaque

  can_add(clauses, rewording.replaces_all, edits)
    and check_doubts(clauses, rewording, edits) returns _
}

// Whether the removals can be made, and then the additions.
pub spec fn can_reword(clauses: [Clause], rewording: Rewording) -> Bool {
  opaque

  can_plan(clauses, rewording.steps) and any edits: List<Edit> {
    are_edits_for(clauses, rewording.steps, edits) and can_finish(clauses, rewording, edits)
  }
}

// Whether each clause from `start` on has no number, or is the only one with its number.
spec fn have_own_numbers(clauses: [Clause], start: Int) -> Bool {
  every at, clause in clauses {
    if at >= start and clause.number is some(number) { is_only_clause(clauses, number, at) }
  }
}

// Whether `after` is what the cuts leave of the clauses, followed by the additions, none of which
// may have been meant for a gap.
spec fn is_edited(clauses: [Clause], edits: [Edit], after: [Clause]) -> Bool {
  cuts = edits.filter_map(each => each.cut)
  additions = edits.filter_map(each => each.addition)
  kept = after.size - additions.size
  kept >= 0
    and are_left(clauses, cuts, after[..kept])
    and after[kept..] == additions
    and strands_nothing(clauses, cuts, additions)
}

pub spec fn is_reworded(clauses: [Clause], rewording: Rewording, after: [Clause]) -> Bool {
  opaque

  any edits: List<Edit> {
    are_edits_for(clauses, rewording.steps, edits)
      and have_own_numbers(after, after.size - edits.filter_map(each => each.addition).size)
      and if rewording.replaces_all {
        after == edits.filter_map(each => each.addition)
      } else {
        is_edited(clauses, edits, after)
      }
  }
}

spec fn may_change(step: Step, clause: Clause) -> Bool {
  removed = step.removed else return false
  match removed.target {
    :in_field(_) => true
    :in_clause(number, _) | :whole_clause(number) => clause.number == number
  }
}

// Every removal is looked for in the clauses as they stood before the amendment, which are what
// the bank was reading. So one step can't make another's wording appear, or stop being ambiguous.
pub fn reword(clauses: [Clause], rewording: Rewording) -> Edited fails Hold {
  claim if succeeds {
    every step in rewording.steps { has_one_place(clauses, step) }
  }

  claim succeeds == can_reword(clauses, rewording)
  claim if succeeds { is_reworded(clauses, rewording, result.clauses) }

  // If every removal names its clause, then each clause that none of them names is left as it was.
  claim if succeeds and not rewording.replaces_all {
    every clause in clauses {
      result.clauses.has(clause) or any step in rewording.steps { may_change(step, clause) }
    }
  }

  edits = plan(clauses, rewording.steps)
  proof plan_decides(clauses, rewording, edits)
  cuts = edits.filter_map(each => each.cut)
  additions = edits.filter_map(each => each.addition)
  check_gaps(clauses, cuts, additions)
  if additions.first_where(added => opens_with_name(added, clauses)) is some(added) {
    fail addition_hold(added, "names a clause, but isn't in a form that says what to do with it")
  }

  var edited = if rewording.replaces_all {
    Edited { clauses: [] }
  } else {
    make_cuts(clauses, cuts)
  }

  add_clauses(edit edited.clauses, additions)
  check_doubts(clauses, rewording, edits)

  // With this, `plan_decides` shows that the field can be reworded.
  prove can_finish(clauses, rewording, edits)
  edited
}

// The edits can be made, but the bank may have meant its lines to be read another way.
fn check_doubts(clauses: [Clause], rewording: Rewording, edits: [Edit]) fails Hold {
  check_names(clauses, rewording.steps)
  check_wraps(clauses, rewording.steps)
  check_later_lines(clauses, rewording, edits)
  check_changes(rewording.steps, edits)
}

// Added as a clause, a change would leave the old term standing.
fn check_changes(steps: [Step], edits: [Edit]) fails Hold {
  for at, step in steps {
    if step.origin is not :replace_all
        and edits[at].addition is some(added)
        and reads_like_change(added) {
      fail addition_hold(added, "reads like a change to another clause")
    }
  }
}

fn add_clauses(edit clauses: List<Clause>, additions: [Clause]) fails Hold {
  claim succeeds == every at, added in additions {
    if added.number is some(number) {
      (every kept in old clauses { kept.number != number })
        and every earlier in 0..at { additions[earlier].number != number }
    }
  }

  claim if succeeds {
    clauses == old clauses + additions and have_own_numbers(clauses, (old clauses).size)
  }

  for added in additions {
    if added.number is not none and clauses.any(other => other.number == added.number) {
      fail addition_hold(added, "would share its number with another clause")
    }

    clauses.push(added)
  }
}

spec fn cuts_overlap(first: Edit, second: Edit) -> Bool {
  first.cut is some(one) and second.cut is some(other) and overlap(one, other)
}

spec fn can_be_made(clauses: [Clause], edits: [Edit]) -> Bool {
  every at, planned in edits {
    (if planned.cut is some(cut) { is_inside(cut, clauses) })
      and every earlier in 0..at { not cuts_overlap(edits[earlier], planned) }
  }
}

fn plan(clauses: [Clause], steps: [Step]) -> List<Edit> fails Hold {
  claim succeeds == can_plan(clauses, steps)
  claim if succeeds {
    are_edits_for(clauses, steps, result) and can_be_made(clauses, result)
  }

  var edits = List<Edit>()
  for at, step in steps {
    invariant are_edits_for(clauses, steps[..at], edits) and can_be_made(clauses, edits)

    planned = edit_for(clauses, step)
    if step.removed is some(removed) and edits.any(earlier => is_overlap(earlier, planned)) {
      fail removal_hold(:unclear, removed, "overlaps other wording that it removes")
    }

    edits.push(planned)
  }

  edits
}

fn is_overlap(first: Edit, second: Edit) -> Bool {
  (some(one), some(other)) = (first.cut, second.cut) else return false
  one.index == other.index and one.start < other.end and other.start < one.end
}

fn edit_for(clauses: [Clause], step: Step) -> Edit fails Hold {
  claim succeeds == can_edit(clauses, step)
  claim if succeeds { is_edit_for(clauses, step, result) }
  claim if succeeds and result.cut is some(cut) { is_inside(cut, clauses) }

  removed = step.removed else return Edit { addition: step.added }
  place = place_of(clauses, removed)
  clause = clauses[place.index]

  // A label helps to identify the place, but stays for as long as its clause does.
  start = max(place.start - body_start(clause), 0)
  end = place.end - body_start(clause)
  if end <= 0 {
    fail removal_hold(:unclear, removed, "is only a clause's label")
  }

  var cut = Cut { index: place.index, start, end, source: removed.source }
  added = step.added else return Edit { cut }
  cut.added = replacement(clause, place, removed, added) else return Edit { cut, addition: added }
  if removed.has_own_replacement()
      and has_style(clauses, added.label)
      and not restates_start(clause, place, added) {
    fail removal_hold(:unclear, removed, "has a label, but doesn't begin that clause")
  }

  if may_be_next_clause(clauses, removed.label(), added) {
    fail addition_hold(added, "has the next clause's number, but may replace words that it removes")
  }

  cut.source.pages.extend(added.source.pages.filter(page => not removed.source.pages.has(page)))
  Edit { cut }
}

fn body_start(clause: Clause) -> Int { clause.label.size + 1 }

pub fn place_of(clauses: [Clause], removed: Removal) -> Place fails Hold {
  claim succeeds == any place: Place { is_place_for(clauses, removed.target, place) }
  claim if succeeds { is_place_for(clauses, removed.target, result) }

  match removed.target {
    :in_field(wording) => only_place(clauses, wording, removed)
    :in_clause(number, wording) => {
      index = only_clause(clauses, number, removed.instruction)
      Place { ..only_place(clauses[index..index + 1], wording, removed), index }
    }
    :whole_clause(number) => {
      index = only_clause(clauses, number, removed.instruction)
      Place { index, start: 0, end: body_start(clauses[index]) + clauses[index].body.size }
    }
  }
}

fn only_clause(clauses: [Clause], number: Int, instruction: Instruction) -> Int fails Hold {
  claim succeeds == any index in 0..clauses.size { is_only_clause(clauses, number, index) }
  claim if succeeds { is_only_clause(clauses, number, result) }

  index = clauses.find_where(clause => clause.number == number) else fail instruction_hold(
    :wording_not_found,
    instruction,
    "but no clause has the number {number}",
  )
  if clauses[index + 1..].any(clause => clause.number == number) {
    fail instruction_hold(
      :wording_ambiguous,
      instruction,
      "but more than one clause has the number {number}",
    )
  }

  index
}

fn only_place(clauses: [Clause], wording: Clause, removed: Removal) -> Place fails Hold {
  claim succeeds == any place: Place { is_only_place_of(clauses, wording, place) }
  claim if succeeds { is_only_place_of(clauses, wording, result) }

  match find_place(clauses, wording) {
    :one(place) => place
    :nowhere => {
      searched = removed.name().map(number => "clause {number}") else "the terms in force"
      fail removal_hold(:wording_not_found, removed, "isn't in {searched}")
    }
    :doubtful(_) => {
      fail removal_hold(:unclear, removed, "only matches if a line break is inside a number")
    }
    :several(_, _) => fail removal_hold(:wording_ambiguous, removed, "is in more than one place")
  }
}

// Returns the text to put in the removed wording's place, or none if `added` is a clause of its
// own.
fn replacement(clause: Clause, place: Place, removed: Removal, added: Clause) -> Text? {
  if added.label.is_empty() or restates_start(clause, place, added) { return added.body }
  if removed.has_own_replacement() { return added.text() }

  // When "(3) COPIES" gives way to "(2) COPIES" inside a clause, neither has a real label.
  if place.start < body_start(clause) or removed.label().is_empty() { none } else { added.text() }
}

fn restates_start(clause: Clause, place: Place, added: Clause) -> Bool {
  // A number names its clause, even if the removal left it out.
  is_at_start = place.start < body_start(clause)
    or (clause.number is not none and place.start == body_start(clause))
  is_at_start and added.number == clause.number
}
