// Reads the set forms of instruction, which may name a clause by its number.

import ./clause { Clause, Source }
import ./hold { Hold, HoldKind, quoted }
import ./names { read_names }
import ./places { find_place }
import ./rewording { Step }

// How a step was asked for, if that was in one of the forms.
pub data Form {
  // The number of the only clause that it may change.
  number: Int?,
  // Each step of a list shares the one instruction.
  instruction: Frozen<Quote>,
}

// An instruction, split into its code and what follows that.
pub data Quote { code: Text, wording: Text, source: Source }

pub fn Quote.hold(self, kind: HoldKind, problem: Str) -> Hold {
  Hold { kind, reason: "field {@source.tag} has {quoted(@code + @wording)}, {problem}" }
}

fn Quote.without_plus(self) -> Str { @wording.trim_start().trim_prefix("+") }

// Returns the steps of a /DELETE/ that's in one of the forms, or else none.
pub fn read_delete_form(take quote: Quote, in_force: [Clause]) -> List<Step> fails Hold {
  instruction = Frozen.of(quote)
  words = instruction.without_plus().trim_suffix(".")
  (numbers, rest) = read_names(words) else return []
  if not rest.is_blank() or is_quotation(instruction, words, numbers, in_force) { return [] }

  removed = Clause { body: "", source: instruction.source }
  numbers.map(number => Step { removed, form: Form { number, instruction } })
}

// Whether a /DELETE/ that reads like a name only quotes the field, as it may "ITEM 1: 320 BAGS".
fn is_quotation(quote: Quote, words: Str, numbers: [Int], in_force: [Clause]) -> Bool fails Hold {
  if find_place(in_force, Clause { body: words, source: quote.source }) is :nowhere { return false }
  if in_force.any(clause => clause.number is some(number) and numbers.has(number)) {
    fail quote.hold(:wording_ambiguous, "which names a clause, but is also wording in the field")
  }

  true
}
