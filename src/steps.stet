// What an amendment's instructions ask for, before it's looked for among the clauses in force.

import ./clause { Clause, Source }
import ./instructions { Instruction }
import ./page { AmendmentNumber }

// With both, the added wording was given as the replacement for the removed.
pub data Step { removed: Removal? = none, added: Clause? = none, origin: Origin = :ordinary }

// Where a step's wording stands in its instruction, in the cases where that leaves a doubt or
// settles one.
pub type Origin =
  | ordinary
  // It's the wording of /REPALL/ itself.
  | replace_all
  // It's quoted below another clause under the same /DELETE/, which is the step before it.
  | below_removal
  // It's labeled in the field's style, below the replacement that the latest removal was given.
  // Its place in a sequence of labels makes it a clause too.
  | below_replacement
  // The same, but only its style sets it apart. It's out of sequence, or below an inner list.
  | cut_from_replacement

pub data Removal {
  target: Target,
  source: Source,
  // The instruction that asks for it, which may ask for others too.
  instruction: Frozen<Instruction>,
  // This is none if the instruction only quotes the wording.
  form: Form? = none,
}

// What's removed, and where it's looked for.
pub type Target =
  | in_field(wording: Clause)
  | in_clause(number: Int, wording: Clause)
  | whole_clause(number: Int)

// The set forms of instruction. One that has its own replacement never adds a clause.
pub table Form  | has_replacement: Bool {
  // /DELETE/ITEM 5
  delete_clause | false
  // /ADD/ITEM 4 TO READ: wording
  to_read       | true
  // /DELETE/IN ITEM 2: wording
  delete_inside | false
  // /ADD/IN ITEM 2 READ new INSTEAD OF old
  instead_of    | true
}

// Returns the number of the only clause that it may change, if it names one.
pub fn Removal.name(self) -> Int? {
  match @target {
    :in_field(_) => none
    :in_clause(number, _) | :whole_clause(number) => number
  }
}

// Returns the wording that it looks for in the whole field, if it names no clause.
pub fn Removal.field_wording(self) -> read Clause? {
  if @target is :in_field(wording) { wording } else { none }
}

// Returns the label that its wording begins with, which is empty if it quotes none.
pub fn Removal.label(self) -> Str {
  match @target {
    :in_field(wording) | :in_clause(_, wording) => wording.label
    :whole_clause(_) => ""
  }
}

pub fn Removal.has_own_replacement(self) -> Bool { @form?.has_replacement == true }

pub spec fn is_step_from(step: Step, tag: Str, amendment: AmendmentNumber?) -> Bool {
  every found in [step.removed?.source, step.added?.source] {
    if found is some(source) { source.amendment == amendment and source.tag == tag }
  }
}
