// Turns the instructions in one field of an amendment into steps.

import ./clause { Clause, Source, make_clause, numberings_in_force, split_clauses }
import ./forms { AmendedField, read_form }
import ./hold { Hold }
import ./instructions { Instruction, read_instructions }
import ./labels {
  Label, Numberings, clause_labels, numberings_in_sequence, opening_numberings, possible_labels,
}
import ./page { AmendmentNumber, Field, join_lines }
import ./places { find_place }
import ./reasons { field_hold, instruction_hold }
import ./steps { Form, Origin, Removal, Step, is_step_from }
import ./styles { is_likely_clause, styles_in }

pub data Rewording { replaces_all: Bool, steps: List<Step> }

// Whether all of the wording names this field of this amendment as its source.
pub spec fn Rewording.is_from(self, field: Field, amendment: AmendmentNumber) -> Bool {
  every step in @steps { is_step_from(step, field.tag, amendment) }
}

// An instruction may quote only a few words, so it takes the clauses in force to tell whether those
// begin with a label.
pub fn Rewording.read(field: Field, amendment: AmendmentNumber, in_force: [Clause]) -> Rewording
    fails Hold {
  claim if succeeds { result.is_from(field, amendment) }

  // No addition is taken for a replacement in a field that's then thrown away.
  claim if succeeds and result.replaces_all {
    every step in result.steps { step.removed is none }
  }

  instructions = read_instructions(field, amendment)
  replaces_all = instructions.any(instruction => instruction.code is :replace_all)
  if replaces_all and instructions[1..].any(instruction => instruction.code is not :add) {
    fail field_hold(field, "mixes /REPALL/ with other instructions")
  }

  amended = AmendedField { clauses: in_force, numberings: numberings_in_force(in_force) }
  numberings = numberings_after(instructions, in_force, amended.numberings)
  var steps = List<Step>()
  for instruction in instructions {
    invariant every step in steps { is_step_from(step, field.tag, amendment) }

    form_steps = read_form(instruction, amended)
    if not form_steps.is_empty() {
      if replaces_all {
        fail instruction_hold(:unclear, instruction, "which changes wording that /REPALL/ replaces")
      }

      for step in form_steps { push_form(edit steps, step) }
    } else if instruction.lines.is_empty() {
      fail field_hold(field, "has no wording after {instruction.code.mark}")
    } else if instruction.code is :delete {
      steps.append(read_removals(instruction, amended))
    } else if ends_with_lone_removal(steps) {
      pieces = read_replacement(instruction, numberings, in_force)
      steps[steps.size - 1].added = pieces[0].added
      steps.extend(pieces[1..])
    } else {
      steps.append(read_additions(instruction, numberings))
    }
  }

  Rewording { replaces_all, steps }
}

// Returns the ways that the field is numbered once it has the added wording.
fn numberings_after(
  instructions: [Frozen<Instruction>],
  in_force: [Clause],
  before: Numberings,
) -> Numberings {
  // A bank may give each clause of a new list its own /ADD/.
  lines = instructions.filter(each => each.code is not :delete).flat_map(each => each.lines)
  texts = lines.map(line => line.text[..])
  added = numberings_in_sequence(texts)
  opens_field = in_force.is_empty() or instructions.any(each => each.code is :replace_all)
  if not opens_field { return added.union(before) }

  // The clauses that /REPALL/ throws away don't make a label of "+15. MARCH".
  added.union(opening_numberings(texts)).union(Numberings { all: before.all })
}

// "/DELETE/ITEM 4" and then "/ADD/ITEM 4 TO READ: …" are one change, and not two that overlap.
fn push_form(edit steps: List<Step>, take step: Step) {
  if step.removed is some(removed)
      and removed.form == Form.to_read
      and steps.last() is some(last)
      and last.added is none
      and last.removed is some(deleted)
      and deleted.target == removed.target {
    steps[steps.size - 1] = Step { ..step, removed: Removal { ..removed, source: deleted.source } }
  } else {
    steps.push(step)
  }
}

fn clauses_of(instruction: Instruction, numberings: Numberings) -> List<Clause> {
  split_clauses(instruction.lines, instruction.source.amendment, instruction.source.tag, numberings)
}

fn read_additions(instruction: Instruction, numberings: Numberings) -> List<Step> {
  origin: Origin = if instruction.code is :replace_all { :replace_all } else { :ordinary }
  var steps = List<Step>()
  for added in take clauses_of(instruction, numberings) { steps.push(Step { added, origin }) }
  steps
}

fn read_removals(instruction: Frozen<Instruction>, field: AmendedField) -> List<Step> {
  var steps = List<Step>()
  for wording in take quoted_wordings(instruction, field) {
    removed = Removal { source: wording.source, target: :in_field(wording), instruction }
    steps.push(Step { removed, origin: if steps.is_empty() { :ordinary } else { :below_removal } })
  }

  steps
}

// Each clause under a /DELETE/ is a removal of its own, unless a wrapped line or an inner list has
// only made one wording look like several.
fn quoted_wordings(instruction: Instruction, field: AmendedField) -> List<Clause> {
  clauses = clauses_of(instruction, field.numberings)
  [first, second, ..] = clauses else return clauses
  body = instruction.wording[first.label.size..]
  whole = Clause { ..first, body, source: instruction.source }
  is_one_wording = find_place(field.clauses, whole) is not :nowhere
    and not field.clauses.any(clause => begins_with(clause, second))
  if is_one_wording { [whole] } else { clauses }
}

// Whether the wording may be the clause's own label and its first words.
fn begins_with(clause: Clause, wording: Clause) -> Bool {
  match find_place([clause], wording) {
    :one(place) | :doubtful(place) | :several(place, _) => place.start < clause.label.size
    :nowhere => false
  }
}

// After several removals in a row, nothing says which of them an addition would replace.
fn ends_with_lone_removal(steps: [Step]) -> Bool {
  match steps {
    [.., before, last] => last.added is none and before.added is not none
    [last] => last.added is none
    [] => false
  }
}

// Reads an /ADD/ that follows a lone removal. The first step has the replacement, and the others
// have the clauses below it.
fn read_replacement(
  instruction: Instruction,
  numberings: Numberings,
  in_force: [Clause],
) -> List<Step> {
  claim every step in result {
    step.removed is none
      and is_step_from(step, instruction.source.tag, instruction.source.amendment)
  }

  lines = instruction.lines
  labels = possible_labels(lines.map(line => line.text[..]), numberings)
  origins = clause_origins(labels, in_force)
  var steps = List<Step>(), start = 0
  for end in 1..=lines.size {
    if end < lines.size and origins[end] is none { continue }
    own = lines[start..end]
    source = Source.of(instruction.source.amendment, instruction.source.tag, own)
    added = make_clause(join_lines(own), labels[start], source)
    steps.push(Step { added, origin: origins[start] else panic("a clause begins on this line") })
    start = end
  }

  steps
}

// Returns, for each line of such an /ADD/, the origin of the clause that it begins, if any. A label
// in the field's style always begins one, so that a new clause can't land inside the changed one.
fn clause_origins(labels: [Label?], in_force: [Clause]) -> List<Origin?> {
  styles = if labels[1..].any(label => label is not none) { styles_in(in_force) } else { Set() }
  in_sequence = clause_labels(labels)

  // A replacement with no label keeps a list inside it, unless that's in the field's style.
  has_inner_list = in_sequence[0] is none
    and in_sequence.first_where(label => label is not none) is some(some(first))
    and not styles.has(first.style())

  List.filled_by(labels.size, at => {
    is_styled = labels[at] is some(label) and is_likely_clause(label, styles)
    origin_of(at == 0, is_styled, in_sequence[at] is not none and not has_inner_list)
  })
}

table origin_of(is_first: Bool, is_styled: Bool, is_in_sequence: Bool) -> Origin? {
  true  | _     | _     => :ordinary
  false | true  | true  => :below_replacement
  false | true  | false => :cut_from_replacement
  false | false | true  => :ordinary
  false | false | false => none
}
