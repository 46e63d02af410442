// Splits one field of an amendment at each /ADD/, /DELETE/ and /REPALL/.

import ./clause { Source }
import ./hold { Hold, quoted }
import ./page { AmendmentNumber, Field, Line, join_lines }
import ./reasons { field_hold }

pub table Code | mark: Str {
  add          | "/ADD/"
  delete       | "/DELETE/"
  replace_all  | "/REPALL/"
}

// A code and what follows it, both line by line and as one text.
pub data Instruction { code: Code, lines: List<Line>, wording: Text, source: Source }

// The instructions are frozen, so that all the steps of one can share it.
pub fn read_instructions(field: Field, amendment: AmendmentNumber) -> List<Frozen<Instruction>>
    fails Hold {
  claim if succeeds {
    every each in result {
      each.source.amendment == amendment and each.source.tag == field.tag
    }
  }

  var instructions = List<Frozen<Instruction>>()
  for (code, lines) in take lines_by_code(field) {
    wording = join_lines(lines)
    if code is not :delete and hides_code(wording) {
      fail field_hold(field, "has what may be an instruction inside the wording that it adds")
    }

    source = Source.of(amendment, field.tag, lines)
    instructions.push(Frozen.of(Instruction { code, lines, wording, source }))
  }

  instructions
}

fn lines_by_code(field: Field) -> List<(Code, List<Line>)> fails Hold {
  var groups = List<(Code, List<Line>)>()
  for line in field.lines {
    for part in split_before_codes(line.text) {
      var text = part
      if code_at_start(part) is some(code) {
        groups.push((code, []))
        text = part[code.mark.size..].trim_start()
      } else if begins_like_code(part.trim_start()) {
        fail field_hold(field, "has an unknown instruction, {quoted(part)}")
      }

      if text.is_blank() { continue }
      edit group =
        groups.last() else fail field_hold(field, "doesn't begin with /ADD/, /DELETE/ or /REPALL/")
      group.1.push(Line { text: text.trim_end(), page: line.page })
    }
  }

  groups
}

// Whether an instruction's code is anywhere in the text, even over a line break.
pub fn has_code(text: Str) -> Bool {
  joined = text.upper_ascii().replace("\n", "")
  Code.all.any(code => joined.contains(code.mark)) or joined.contains("/REPLACE/")
}

// Whether a code that takes wording away has been run into the text, wrapped or left unfinished.
fn hides_code(text: Str) -> Bool {
  words = text.words().map(word => word.upper_ascii())
  unspaced = words.join("")
  if unspaced.contains(Code.delete.mark) or unspaced.contains(Code.replace_all.mark) { return true }
  unfinished = ["/DELETE", "DELETE/", "/REPALL", "REPALL/", "/REPLACE"]
  words.any(word => unfinished.any(start => word.starts_with(start)))
}

// A code belongs at the start of a line. One that follows a space counts too, or a /DELETE/ there
// would be taken for wording to add. The "/ADD/" in "NAME/ADD/TEL" doesn't.
fn split_before_codes(line: Str) -> List<Str> {
  var parts = List<Str>(), start = 0
  for at in 1..line.size {
    if line[at - 1].is_space() and code_at_start(line[at..]) is not none {
      parts.push(line[start..at])
      start = at
    }
  }

  parts.push(line[start..])
  parts
}

fn code_at_start(text: Str) -> Code? {
  try Code.all.first_where(code => text.first_bytes(code.mark.size).equals_no_case_ascii(code.mark))
}

// Whether the text begins with something like "/REPLACE/". A wrapped "AND/OR/" is too short.
fn begins_like_code(text: Str) -> Bool {
  (name, rest) = (text.strip_prefix("/") else return false).cut('/')
  rest is not none and name.size >= 3 and name.bytes.all(byte => byte.is_letter())
}
