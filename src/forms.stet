// Reads the set forms of instruction, which may name a clause by its number.

import ./clause { Clause, make_clause }
import ./hold { Hold }
import ./instructions { Instruction }
import ./labels { Numberings, clause_labels, find_labels, possible_labels, read_label }
import ./names { has_any_number, read_name, read_names }
import ./phrases { after_any, after_phrase }
import ./places { find_place }
import ./reasons { instruction_hold }
import ./splicing { is_only_punctuation }
import ./steps { Form, Removal, Step, Target, is_step_from }
import ./styles { has_style }
import ./words { word_starts }

// The field as it stood before the amendment.
pub data AmendedField { clauses: [Clause], numberings: Numberings }

// Returns the steps of an instruction that's in one of the forms, or else none.
pub fn read_form(instruction: Frozen<Instruction>, field: AmendedField) -> List<Step> fails Hold {
  claim if succeeds {
    every step in result {
      is_step_from(step, instruction.source.tag, instruction.source.amendment)
    }
  }

  if instruction.code is :delete { return read_delete_form(instruction, field) }
  if instruction.code is :add and read_add_form(instruction, field) is some(step) { return [step] }
  check_added_wording(instruction, instruction.wording)
  []
}

fn removal(instruction: Frozen<Instruction>, form: Form, take target: Target) -> Removal {
  Removal { target, source: instruction.source, instruction, form }
}

fn without_plus(instruction: Instruction) -> Str {
  instruction.wording.trim_start().trim_prefix("+")
}

fn read_delete_form(instruction: Frozen<Instruction>, field: AmendedField) -> List<Step>
    fails Hold {
  text = without_plus(instruction)
  if read_inside(text) is some((number, rest)) and after_colon(rest) is some(wording) {
    // Unlike a bare name, this is never looked for as wording.
    _ = is_only_wording(instruction, text, [number], field)
    target = Target.in_clause(number, read_wording(instruction, wording, number, field))
    return [Step { removed: removal(instruction, :delete_inside, target) }]
  }

  words = text.trim_suffix(".")
  (numbers, rest) = read_names(words) else return []
  if not rest.is_blank() or is_only_wording(instruction, words, numbers, field) { return [] }
  numbers.map(number => {
    Step { removed: removal(instruction, :delete_clause, :whole_clause(number)) }
  })
}

fn read_add_form(instruction: Frozen<Instruction>, field: AmendedField) -> Step? fails Hold {
  (number, wording) =
    read_to_read(without_plus(instruction)) else return read_instead_of(instruction, field)
  if is_only_punctuation(wording[read_label(wording)?.size else 0..]) {
    fail instruction_hold(:unclear, instruction, "whose wording is empty")
  }

  Step {
    removed: removal(instruction, :to_read, :whole_clause(number)),
    added: read_new_wording(instruction, wording, number, field),
  }
}

fn read_instead_of(instruction: Frozen<Instruction>, field: AmendedField) -> Step? fails Hold {
  inside = read_inside(without_plus(instruction))
  number = inside?.0
  text = inside?.1 else without_plus(instruction)
  wordings = try after_phrase(after_any(text, ["PLS", "PLEASE"]) else text, "READ")

  splits = word_starts(wordings).filter_map(at => {
    (wordings[..at], try after_any(wordings[at..], ["INSTEAD OF", "I/O"]))
  })

  (new_wording, old_wording) = try splits.first()
  if splits.size > 1 {
    fail instruction_hold(:unclear, instruction, `which has "INSTEAD OF" more than once`)
  }

  removed = read_wording(instruction, old_wording, number, field)
  target: Target = if number is some(name) { :in_clause(name, removed) } else { :in_field(removed) }
  Step {
    removed: removal(instruction, :instead_of, target),
    added: read_new_wording(instruction, new_wording, number, field),
  }
}

// Reads "ITEM 4 TO READ:", and returns the number and the wording.
fn read_to_read(text: Str) -> (Int, Str)? {
  (number, after_name) = try read_name(text)
  after_verb = try after_any(after_name, ["TO READ", "SHOULD READ", "NOW READS"])
  (number, try after_colon(after_any(after_verb, ["AS FOLLOWS", "AS"]) else after_verb))
}

// Added word for word, "ITEM 4 TO READ:" would leave the old clause standing beside the new.
fn check_added_wording(instruction: Instruction, wording: Str) fails Hold {
  if wording.has(':') and word_starts(wording).any(at => read_to_read(wording[at..]) is not none) {
    fail instruction_hold(
      :unclear,
      instruction,
      "which gives a clause anew inside the wording that it adds",
    )
  }
}

// Reads "IN ITEM 2".
fn read_inside(text: Str) -> (Int, Str)? { read_name(try after_phrase(text, "IN")) }

fn after_colon(text: Str) -> Str? { text.trim_start().strip_prefix(":") }

// Whether a /DELETE/ that reads like a name only quotes the field, as it may "ITEM 1: 320 BAGS".
fn is_only_wording(
  instruction: Instruction,
  words: Str,
  numbers: [Int],
  field: AmendedField,
) -> Bool fails Hold {
  if find_place(field.clauses, Clause { body: words, source: instruction.source }) is :nowhere {
    return false
  }

  if has_any_number(field.clauses, numbers) {
    fail instruction_hold(
      :wording_ambiguous,
      instruction,
      "which names a clause, but is also wording in the field",
    )
  }

  true
}

// A form's wording is for one clause, so it may have that clause's label but no other. With no
// name, the label that it begins with is taken to be its own until its place is found.
fn read_wording(instruction: Instruction, wording: Str, number: Int?, field: AmendedField) -> Clause
    fails Hold {
  text = wording.trim()
  if text.is_empty() {
    fail instruction_hold(:unclear, instruction, "whose wording is empty")
  }

  lines = text.lines()
  labels = find_labels(lines)
  own = number else labels[0]?.number
  for at, found in labels {
    label = found else continue
    is_own = label.number == own and (at == 0 or own is not none)
    if not is_own and has_style(field.clauses, lines[at]) {
      fail instruction_hold(:unclear, instruction, "whose wording has another clause's label")
    }
  }

  make_clause(text, possible_labels(lines, field.numberings)[0], instruction.source)
}

fn read_new_wording(
  instruction: Instruction,
  wording: Str,
  number: Int?,
  field: AmendedField,
) -> Clause fails Hold {
  check_added_wording(instruction, wording)
  added = read_wording(instruction, wording, number, field)

  // The "1)" that opens a list inside clause 1 isn't that clause's label again.
  text = added.text()
  labels = clause_labels(possible_labels(text.lines(), field.numberings))
  opens_list = labels[1..].any(label => label is not none) and not has_style(field.clauses, text)
  if opens_list { Clause { body: text, source: instruction.source } } else { added }
}
