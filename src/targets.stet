// Finds the one place that a removal is aimed at, or holds its amendment back.

import ./clause { Clause }
import ./hold { Hold }
import ./instructions { Instruction }
import ./places { Place, find_place, is_only_place_of, written }
import ./reasons { instruction_hold, removal_hold }
import ./steps { Removal, Target }

pub spec fn is_only_clause(clauses: [Clause], number: Int, index: Int) -> Bool {
  0 <= index < clauses.size
    and every at, clause in clauses { (clause.number == number) == (at == index) }
}

// A name means the one clause with that number, and the place is in that clause or is all of it.
pub spec fn is_place_for(clauses: [Clause], target: Target, place: Place) -> Bool {
  match target {
    :in_field(wording) => is_only_place_of(clauses, wording, place)
    :in_clause(number, wording) => {
      is_only_clause(clauses, number, place.index)
        and is_only_place_of(clauses[place.index..place.index + 1], wording, Place {
          ..place,
          index: 0,
        })
    }
    :whole_clause(number) => {
      is_only_clause(clauses, number, place.index)
        and place.start == 0
        and place.end == written(clauses[place.index]).size
    }
  }
}

// A place counts a space after the label.
pub fn body_start(clause: Clause) -> Int { clause.label.size + 1 }

pub fn place_of(clauses: [Clause], removed: Removal) -> Place fails Hold {
  claim succeeds == any place: Place { is_place_for(clauses, removed.target, place) }
  claim if succeeds { is_place_for(clauses, removed.target, result) }

  match removed.target {
    :in_field(wording) => only_place(clauses, wording, removed)
    :in_clause(number, wording) => {
      index = only_clause(clauses, number, removed.instruction)
      Place { ..only_place(clauses[index..index + 1], wording, removed), index }
    }
    :whole_clause(number) => {
      index = only_clause(clauses, number, removed.instruction)
      Place { index, start: 0, end: body_start(clauses[index]) + clauses[index].body.size }
    }
  }
}

fn only_clause(clauses: [Clause], number: Int, instruction: Instruction) -> Int fails Hold {
  claim succeeds == any index in 0..clauses.size { is_only_clause(clauses, number, index) }
  claim if succeeds { is_only_clause(clauses, number, result) }

  index = clauses.find_where(clause => clause.number == number) else fail instruction_hold(
    :wording_not_found,
    instruction,
    "but no clause has the number {number}",
  )
  if clauses[index + 1..].any(clause => clause.number == number) {
    fail instruction_hold(
      :wording_ambiguous,
      instruction,
      "but more than one clause has the number {number}",
    )
  }

  index
}

fn only_place(clauses: [Clause], wording: Clause, removed: Removal) -> Place fails Hold {
  claim succeeds == any place: Place { is_only_place_of(clauses, wording, place) }
  claim if succeeds { is_only_place_of(clauses, wording, result) }

  match find_place(clauses, wording) {
    :one(place) => place
    :nowhere => {
      searched = removed.name().map(number => "clause {number}") else "the terms in force"
      fail removal_hold(:wording_not_found, removed, "isn't in {searched}")
    }
    :doubtful(_) => {
      fail removal_hold(:unclear, removed, "only matches if a line break is inside a number")
    }
    :several(_, _) => fail removal_hold(:wording_ambiguous, removed, "is in more than one place")
  }
}
