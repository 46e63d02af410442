// Reads one SWIFT message, which is one page of a credit or of an amendment.

import json { Json }
import ./refusal { Refusal }

// Field 26E has at most three digits.
pub type AmendmentNumber = Int where 1 <= it <= 999

// A line keeps its page, so that a clause can name its source after the pages are joined.
pub data Line { text: Text, page: Int }
pub data Field { tag: Text, lines: List<Line> }

// Where a page belongs. A page of the credit itself has no amendment number.
pub data Heading { credit_number: Text, amendment: AmendmentNumber?, page: Int, page_count: Int }
pub Heading is Json

pub data Page { heading: Heading, fields: List<Field> }

// These say where a page belongs, so every page repeats them.
pub fn is_heading_tag(tag: Str) -> Bool { tag is "27" | "20" | "21" | "23" | "26E" | "30" }

pub spec fn text_of(lines: [Line]) -> [u8] { lines.map(line => line.text).join("\n") }

pub fn join_lines(lines: [Line]) -> Text {
  claim result.bytes == text_of(lines)

  lines.map(line => line.text).join("\n")
}

pub fn Field.text(self) -> Text { join_lines(@lines) }

// Reads a message with or without its envelope of {1:…}{2:…}{4:…-} blocks.
pub fn read_page(message: Str) -> Page fails Refusal {
  claim if succeeds {
    1 <= result.heading.page <= result.heading.page_count and every field in result.fields {
      every line in field.lines { line.page == result.heading.page }
    }
  }

  (message_type, body) = open_envelope(without_acknowledgements(message.trim_prefix("\u{FEFF}")))
  var fields = read_fields(body)
  heading = read_heading(fields, message_type)

  // Each bank that passes an amendment on gives it new references, but it's still the same page.
  if heading.amendment is not none { fields.retain(field => field.tag is not "20" | "21") }

  for edit field in fields {
    for edit line in field.lines { line.page = heading.page }
  }

  Page { heading, fields }
}

fn unreadable(reason: Str) -> Refusal { Refusal { kind: :unreadable, reason } }

// A bank's own copy of a message may begin with SWIFT's answer to it.
fn without_acknowledgements(message: Str) -> Str fails Refusal {
  var rest = message.trim()
  while rest.starts_with("\{1:F21") {
    rest = after_acceptance(rest)
      else fail unreadable("its acknowledgement doesn't show that SWIFT accepted the message")
  }

  rest
}

// Returns the text after an acknowledgement such as {1:F21…}{4:{177:…}{451:0}}. Any other value in
// field 451 is a rejection.
fn after_acceptance(text: Str) -> Str? {
  (_, after_header) = try cut_block(text)
  var rest = try after_header.strip_prefix("\{4:"), is_accepted = false
  while cut_block(rest) is some((block, after)) {
    if block.strip_prefix("451:") is some(verdict) {
      if verdict != "0" { return none }
      is_accepted = true
    }

    rest = after
  }

  if is_accepted { rest.strip_prefix("}")?.trim_start() } else { none }
}

// Returns the inside of a block such as {451:0}, and the text after it.
fn cut_block(text: Str) -> (Str, Str)? {
  (inside, after) = (try text.trim_start().strip_prefix("\{")).cut('}')
  if inside.has('{') or inside.has('\n') { return none }
  (inside, (try after).trim_start())
}

// Returns the message's type, such as "700", if its envelope gives one, and the tagged text.
fn open_envelope(message: Str) -> (Str?, Str) fails Refusal {
  if not message.starts_with("\{") {
    return (none, before_trailer(message) else message.trim_suffix("\n-"))
  }

  (header, after_header) = message.cut_text("\{4:")
  rest = after_header else fail unreadable("the envelope has no text block")
  if has_tag(header) { fail unreadable("there is a tag before the text block") }
  body = before_trailer(rest) else fail unreadable("the message is cut off before its closing -}")

  // The type follows an I or an O, for input or output.
  (header.cut_text("\{2:").1?.slice(1, 4), body)
}

// Returns the text before the closing -}, or none if there isn't one.
fn before_trailer(text: Str) -> Str? fails Refusal {
  (body, after_body) = text.cut_text("\n-}")
  trailer = try after_body

  // Whatever followed would be dropped unseen, and it could be an amendment.
  if trailer.contains("\{4:") or has_tag(trailer) {
    fail unreadable("another message follows this one")
  }

  body
}

fn has_tag(text: Str) -> Bool { text.lines().any(line => read_tag(line) is not none) }

// Splits a line such as ":46A:+INVOICE" into its tag and the rest.
fn read_tag(line: Str) -> (Str, Str)? {
  (tag, rest) = (try line.trim_start().strip_prefix(":")).cut(':')
  if tag.bytes is not ['0'..='9', '0'..='9'] | ['0'..='9', '0'..='9', 'A'..='Z'] { return none }
  (tag, try rest)
}

fn read_fields(body: Str) -> List<Field> fails Refusal {
  var fields = List<Field>()
  for line in body.lines() {
    var text = line
    if read_tag(line) is some((tag, rest)) {
      fields.push(Field { tag, lines: [] })
      text = rest
    }

    if text.is_blank() { continue }
    edit field = fields.last() else fail unreadable("there is text before the first tag")
    field.lines.push(Line { text: text.trim_end(), page: 1 })
  }

  fields
}

fn read_heading(fields: [Field], message_type: Str?) -> Heading fails Refusal {
  check_heading_fields(fields)
  number = heading_text(fields, "26E")
  is_amendment = match message_type {
    none => number is not none
    some("700" | "701" | "710" | "711") => false
    some("707" | "708") => true
    some(other) => fail unreadable("an MT{other} is neither a credit nor an amendment")
  }

  var amendment: AmendmentNumber? = none
  if is_amendment {
    amendment = read_amendment_number(number else "")
      else fail unreadable("field 26E must give the amendment's number, from 1 to 999")
  }

  // When a second bank passes a message on, field 20 is its own reference.
  sender_reference = heading_text(fields, "20") else fail unreadable("field 20 is missing")
  credit_number = heading_text(fields, if is_amendment { "23" } else { "21" }) else sender_reference

  (page, page_count) = read_sequence(heading_text(fields, "27") else "1/1")
    else fail unreadable("field 27 must give the page and the total, as in 1/2")
  Heading { credit_number, amendment, page, page_count }
}

// Heading fields aren't kept, so wording that has strayed into one would be lost unseen.
fn check_heading_fields(fields: [Field]) fails Refusal {
  for field in fields {
    if not is_heading_tag(field.tag) or field.lines.is_empty() { continue }
    text = heading_text(fields, field.tag) else panic("the field is one of them")
    if field.tag == "30" and text.bytes.any(byte => byte.is_letter()) {
      fail unreadable("field 30 must be a date")
    }
  }
}

fn heading_text(fields: [Field], tag: Str) -> Text? fails Refusal {
  if fields.count(field => field.tag == tag) > 1 {
    fail unreadable("field {tag} comes twice, so this may be two messages")
  }

  field = try fields.first_where(field => field.tag == tag)
  [line] = field.lines else fail unreadable("field {tag} must have one line")
  line.text.trim()
}

// Reads digits alone, with no sign or spaces.
pub fn read_digits(text: Str) -> Int? { Int.of(try text.to_u64()) }

fn read_amendment_number(text: Str) -> AmendmentNumber? {
  AmendmentNumber.of(try read_digits(text))
}

fn read_sequence(text: Str) -> (Int, Int)? {
  (before, after) = text.cut('/')
  page = try read_digits(before)
  page_count = try read_digits(try after)
  if 1 <= page <= page_count { (page, page_count) } else { none }
}
