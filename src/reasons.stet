// Words the reason for holding an amendment back over one of its fields. There's a function for
// each thing that a reason can quote.

import ./clause { Clause }
import ./hold { Hold, HoldKind, quoted }
import ./instructions { Instruction }
import ./page { Field }
import ./steps { Removal }

// Gives `field 46B is empty`, for the problem "is empty".
pub fn field_hold(field: Field, problem: Str) -> Hold {
  Hold { kind: :unclear, reason: "field {field.tag} {problem}" }
}

// Gives `field 33B has "USD1.5", …`.
pub fn contents_hold(kind: HoldKind, field: Field, problem: Str) -> Hold {
  quoting(kind, field.tag, "has", field.text(), problem)
}

// Gives `field 46B has "/DELETE/ITEM 9", …`.
pub fn instruction_hold(kind: HoldKind, instruction: Instruction, problem: Str) -> Hold {
  quoting(kind, instruction.source.tag, "has", instruction.code.mark + instruction.wording, problem)
}

// Gives `field 46B removes "VISA", which …`. A form is quoted whole, so that its name is shown.
pub fn removal_hold(kind: HoldKind, removed: Removal, problem: Str) -> Hold {
  if removed.form is none and removed.field_wording() is some(wording) {
    quoting(kind, removed.source.tag, "removes", wording.text(), "which {problem}")
  } else {
    instruction_hold(kind, removed.instruction, "whose wording {problem}")
  }
}

// Gives `field 46B adds "VISA", which …`.
pub fn addition_hold(added: Clause, problem: Str) -> Hold {
  quoting(:unclear, added.source.tag, "adds", added.text(), "which {problem}")
}

fn quoting(kind: HoldKind, tag: Str, verb: Str, wording: Str, problem: Str) -> Hold {
  Hold { kind, reason: "field {tag} {verb} {quoted(wording)}, {problem}" }
}
