import ../credit { heading_json, terms_json, terms_sheet }
import ../tests/amending { credit_with }

fn enveloped(message_type: Str, body: Str) -> Text {
  "\{1:F01DEMOETAAAXXX0000000000}\{2:O{message_type}1200270104DEMODEHHAXXXN}\{3:\{108:X}}"
    + "\{4:\r\n{body}\r\n-}\{5:\{CHK:0123456789AB}}"
}

fn error_in(message: Str) -> Text {
  _ = read_page(message) catch error { return error.reason }
  "it was read"
}

test "a field keeps its lines and their page" {
  page = read_page(":27:2/3\r\n:20:LC1\r\n:46A:\r\n+INVOICE  \r\n\r\n  AT 10:30: CAFÉ\r\n-")
  expect page.heading == Heading { credit_number: "LC1", amendment: none, page: 2, page_count: 3 }
  expect page.fields.map(field => field.tag) == ["27", "20", "46A"]
  expect page.fields[2].lines
    == [Line { text: "+INVOICE", page: 2 }, Line { text: "  AT 10:30: CAFÉ", page: 2 }]
}

test "an envelope or a byte order mark makes no difference" {
  body = ":27:1/1\r\n:20:LC1\r\n:45A:COFFEE\r\n- GRADE 2"
  expect read_page(enveloped("700", body)) == read_page(body)
  expect read_page("\u{FEFF}{body}\r\n-}\r\n") == read_page(body)
  expect read_page("{body}\r\n-}\{5:\{CHK:0123456789AB}}") == read_page(body)
}

test "a message that another bank passed on is filed under the credit's own number" {
  expect read_page(enveloped("710", ":20:ADV9\n:21:LC1")).heading.credit_number == "LC1"
  expect read_page(enveloped("707", ":20:ADV9\n:21:NONREF\n:23:LC1\n:26E:002")).heading
    == Heading { credit_number: "LC1", amendment: 2, page: 1, page_count: 1 }
  expect read_page(":20:LC1\n:21:NONREF\n:26E:1").heading.credit_number == "LC1"
  expect read_page(":20:LC1\n:23:PREADV/270101").heading.credit_number == "LC1"
}

test "a message that can't be placed is unreadable" {
  expect error_in("") == "field 20 is missing"
  expect error_in("DEAR SIRS\n:20:LC1") == "there is text before the first tag"
  expect error_in(":20:\n:45A:COFFEE") == "field 20 must have one line"
  expect error_in(enveloped("799", ":20:LC1")) == "an MT799 is neither a credit nor an amendment"
  expect error_in(enveloped("707", ":20:LC1")).starts_with("field 26E")
  expect error_in(":20:LC1\n:26E:{each("0", "1000", "-1", "ONE")}").starts_with("field 26E")
  expect error_in(":20:LC1\n:27:{each("0/1", "3/2", "1", "1/X")}").starts_with("field 27")
}

test "a message that's cut off, or run together with another, is unreadable" {
  whole = enveloped("700", ":20:LC1")
  expect error_in("\{1:F01}") == "the envelope has no text block"
  expect error_in(whole.cut_text("-}").0) == "the message is cut off before its closing -}"
  expect error_in(whole + whole) == "another message follows this one"
  expect error_in("{whole}\n:20:LC1\n:26E:1") == "another message follows this one"
  expect error_in(":20:LC1\n:20:LC1\n:26E:1").starts_with("field 20 comes twice")
}

test "a message is unreadable if its heading would swallow some wording" {
  expect error_in(":20:LC1\n:26E:1\n:30:270106\n:31d:270630ADDIS") == "field 30 must have one line"
  expect error_in(":20:LC1\n:47A:+PRESENT BY 16\n :30:00 LOCAL TIME") == "field 30 must be a date"
  expect error_in("\{1:F01}\n:20:LC1\n:26E:1\n-}" + enveloped("700", ":20:LC1"))
    == "there is a tag before the text block"
}

test "an acknowledgement in front of a message is passed over, if SWIFT accepted the message" {
  message = enveloped("700", credit_with(other_fields: ":48:21/"))
  acknowledged = `{1:F21DEMOETAAAXXX0000000000}{4:{177:2701041215}{451:0}}` + message
  expect terms_json([acknowledged]) == terms_json([message])
  expect heading_json(acknowledged) == heading_json(message)
  expect terms_sheet([acknowledged]).contains("\nPresent within: 21 days after shipment\n")

  rejected = acknowledged.replace("451:0", "451:1")
  expect terms_json([rejected]) fails Refusal { kind: :unreadable, .. }
}

table Block     | written: Str {
  accepted      | `{451:0}`
  rejected      | `{451:1}`
  other_verdict | `{451:01}`
  time          | `{177:2701041215}`
  reference     | `{108:451:0}`
}

type Blocks = List<Block> where it.size <= 3
type Acknowledgements = List<Blocks> where it.size <= 2

test "a message is read just if each acknowledgement accepts it" (in_front: Acknowledgements) {
  body = ":20:LC1\n:47A:\{451:0}"
  (message, gap) = (each(body, enveloped("700", body)), each("", "\r\n"))
  written = in_front.map(blocks => {
    "\{1:F21DEMOETAAAXXX}{gap}\{4:{blocks.map(block => block.written).join(gap)}{gap}}{gap}"
  })

  is_accepted = in_front.all(blocks => {
    blocks.has(:accepted) and not blocks.has(:rejected) and not blocks.has(:other_verdict)
  })

  acknowledged = written.join("") + message
  if is_accepted {
    expect read_page(acknowledged) == read_page(message)
  } else {
    expect read_page(acknowledged) fails Refusal { kind: :unreadable, .. }
  }
}

test "an acknowledgement that's damaged, or has no message after it, is unreadable" {
  (start, message) = (`{1:F21DEMOETAAAXXX}`, enveloped("700", ":20:LC1"))
  rest = each(
    `{4:{451:0}}`,
    message,
    `{4:{451:0}` + message,
    `{4:{451:0}{177:` + message + message,
    "\{4:\{451:0}\{177:\n:20:LC1\n:26E:1\n-}}" + message,
  )
  expect read_page(start + rest) fails Refusal { kind: :unreadable, .. }
}
