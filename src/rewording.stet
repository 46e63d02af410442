// Reads the /ADD/, /DELETE/ and /REPALL/ instructions in one field of an amendment.

import ./clause { Clause, numberings_in_force, split_clauses }
import ./forms { AmendedField, read_form }
import ./hold { Hold }
import ./instructions { Instruction, read_instructions, unclear }
import ./labels { Numberings, have_same_style, numberings_in_sequence, opening_numberings }
import ./later_lines { split_below }
import ./page { AmendmentNumber, Field }
import ./places { find_place }
import ./steps { Form, Removal, Step, is_step_from }
import ./wraps { unwrapped }

pub data Rewording {
  replaces_all: Bool,
  steps: List<Step>,
  // What each /DELETE/ quotes, if a line of it that may be a wrapped count is one.
  unwrapped: List<Step>,
}

// Whether all of the wording names this field of this amendment as its source.
pub spec fn Rewording.is_from(self, field: Field, amendment: AmendmentNumber) -> Bool {
  every step in @steps { is_step_from(step, field.tag, amendment) }
}

// An instruction may quote only a few words, so it takes the clauses in force to tell whether those
// begin with a label.
pub fn Rewording.read(field: Field, amendment: AmendmentNumber, in_force: [Clause]) -> Rewording
    fails Hold {
  claim if succeeds { result.is_from(field, amendment) }

  // No addition is taken for a replacement in a field that's then thrown away.
  claim if succeeds and result.replaces_all {
    every step in result.steps { step.removed is none }
  }

  instructions = read_instructions(field, amendment)
  replaces_all = instructions.any(instruction => instruction.code is :replace_all)
  if replaces_all and instructions[1..].any(instruction => instruction.code is not :add) {
    fail unclear(field, "mixes /REPALL/ with other instructions")
  }

  old_numberings = numberings_in_force(in_force)
  new_numberings = numberings_after(instructions, in_force, old_numberings)
  amended = AmendedField { clauses: in_force, numberings: old_numberings }
  var steps = List<Step>(), quotations = List<Step>()
  for instruction in instructions {
    invariant every step in steps { is_step_from(step, field.tag, amendment) }

    source = instruction.source
    form_steps = read_form(instruction, amended)
    if not form_steps.is_empty() {
      if replaces_all {
        fail instruction.hold(:unclear, "which changes wording that /REPALL/ replaces")
      }

      for step in form_steps { push_form(edit steps, step) }

      continue
    }

    numberings = if instruction.code is :delete { old_numberings } else { new_numberings }
    var clauses = split_clauses(instruction.lines, amendment, field.tag, numberings)
    if clauses.is_empty() {
      fail unclear(field, "has no wording after {instruction.code.mark}")
    }

    // A wrapped line or an inner list can make one wording look like several clauses.
    if clauses.size > 1 {
      whole = as_one_clause(instruction, clauses[0])
      is_one_wording = if instruction.code is :delete {
        find_place(in_force, whole) is not :nowhere
          and not in_force.any(clause => begins_with(clause, clauses[1]))
      } else {
        ends_with_lone_removal(steps) and has_inner_list(clauses, in_force)
      }

      if is_one_wording { clauses = [whole] }
    }

    if instruction.code is :delete {
      for clause in clauses { steps.push(quoting(instruction, clause)) }
      for clause in unwrapped(clauses) { quotations.push(quoting(instruction, clause)) }
    } else if ends_with_lone_removal(steps) {
      last = steps.size - 1
      pieces = split_below(instruction.lines, clauses.size == 1, numberings, in_force, source, last)
      steps[last].added = pieces[0].added
      steps.extend(pieces[1..])
    } else {
      is_from_replace_all = instruction.code is :replace_all
      for clause in clauses { steps.push(Step { added: clause, is_from_replace_all }) }
    }
  }

  Rewording { replaces_all, steps, unwrapped: quotations }
}

fn quoting(instruction: Frozen<Instruction>, take wording: Clause) -> Step {
  Step { removed: Removal { source: wording.source, target: :in_field(wording), instruction } }
}

// "/DELETE/ITEM 4" and then "/ADD/ITEM 4 TO READ: …" are one change, and not two that overlap.
fn push_form(edit steps: List<Step>, take step: Step) {
  if step.removed is some(removed)
      and removed.form == Form.to_read
      and steps.last() is some(last)
      and last.added is none
      and last.removed is some(deleted)
      and deleted.target == removed.target {
    steps[steps.size - 1] = Step { ..step, removed: Removal { ..removed, source: deleted.source } }
  } else {
    steps.push(step)
  }
}

// Returns the ways that the field is numbered once it has the added wording.
fn numberings_after(
  instructions: [Frozen<Instruction>],
  in_force: [Clause],
  before: Numberings,
) -> Numberings {
  // A bank may give each clause of a new list its own /ADD/.
  lines = instructions.filter(each => each.code is not :delete).flat_map(each => each.lines)
  texts = lines.map(line => line.text[..])
  added = numberings_in_sequence(texts)
  opens_field = in_force.is_empty() or instructions.any(each => each.code is :replace_all)
  if not opens_field { return added.union(before) }

  // The clauses that /REPALL/ throws away don't make a label of "+15. MARCH".
  added.union(opening_numberings(texts)).union(Numberings { all: before.all })
}

fn as_one_clause(instruction: Instruction, first: Clause) -> Clause {
  Clause { ..first, body: instruction.wording[first.label.size..], source: instruction.source }
}

// Whether the wording may be the clause's own label and its first words.
fn begins_with(clause: Clause, wording: Clause) -> Bool {
  match find_place([clause], wording) {
    :one(place) | :doubtful(place) | :several(place, _) => place.start < clause.label.size
    :nowhere => false
  }
}

// Whether the first piece has no label, and the labels after it aren't in the field's style.
fn has_inner_list(pieces: [Clause], in_force: [Clause]) -> Bool {
  [first, second, ..] = pieces else return false
  first.label.is_empty() and not in_force.any(clause => have_same_style(clause.label, second.label))
}

// After several removals in a row, nothing says which of them an addition would replace.
fn ends_with_lone_removal(steps: [Step]) -> Bool {
  match steps {
    [.., before, last] => last.added is none and before.added is not none
    [last] => last.added is none
    [] => false
  }
}
