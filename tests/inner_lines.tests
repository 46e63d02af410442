// A line inside a clause may be a clause that the bank labeled oddly, so a name mustn't take it.

import ./amending { applied, credit_with, held, reason_in, terms_after, texts_in }

const two_seconds = "1. INVOICE\n2. FUMIGATION CERTIFICATE\n2. WEIGHT CERTIFICATE\n3. PACKING LIST"

test "a clause isn't changed by name if its number comes again inside it" {
  instruction = each(
    "/DELETE/ITEM 2",
    "/DELETE/ITEMS 3 AND 2",
    "/ADD/ITEM 2 TO READ: HEALTH CERTIFICATE",
    "/DELETE/IN ITEM 2: WEIGHT",
    "/ADD/IN ITEM 2 READ HEALTH I/O WEIGHT",
  )
  expect held(instruction, :wording_ambiguous, two_seconds)
    == "field 46B has \"{instruction}\", "
      + `but "2. WEIGHT CERTIFICATE" may be a clause of its own`
}

test "a doubt about one clause doesn't stop another's name, or a quotation" {
  expect applied("/DELETE/ITEM 3", two_seconds)
    == ["1. INVOICE", "2. FUMIGATION CERTIFICATE\n2. WEIGHT CERTIFICATE"]
  expect applied("/DELETE/2. WEIGHT CERTIFICATE", two_seconds)
    == ["1. INVOICE", "2. FUMIGATION CERTIFICATE", "3. PACKING LIST"]
}

test "a clause isn't changed by name if a later line of it looks labeled" {
  (first, line, rest) = each(
    ("1.FUMIGATION CERTIFICATE", "2.3 SIGNED INVOICES", "3.PACKING LIST"),
    ("(1) QUALITY CERTIFICATE SHOWING GRADE TWO", "(2) WEIGHT NOTE", "(3) PACKING LIST"),
    ("1. INVOICE", "2) WEIGHT NOTE", ""),
    ("1. INVOICE", "+PACKING LIST", ""),
    ("+1. SAMPLE TO BE APPROVED", "+2026-2027 CROP ONLY", ""),
    ("1. INVOICE", "2.", "(3) ORIGINAL INVOICES\n3. VISA"),
    ("1. INVOICE FOR", "99-KG BAGS", ""),
    ("1. NOTE SHOWING:\n1) GROSS", "3) NET", ""),
    ("1. NOTE SHOWING:\n1) GROSS", "(2) NET", ""),
    ("1. NOTE SHOWING:", "1. GROSS", ""),
  )
  expect held("/DELETE/ITEM 1", :wording_ambiguous, "{first}\n{line}\n{rest}")
    .contains("\"{line}\"")
}

test "a clause isn't changed by name if a line inside another has its label" {
  lots = "FOR LOT A:\n1. INVOICE\n2. FUMIGATION CERTIFICATE\n"
    + "FOR LOT B:\n1. PACKING LIST\n2. WEIGHT CERTIFICATE"
  expect held("/DELETE/ITEM 1", :wording_ambiguous, lots).contains(`"1. PACKING LIST"`)
  expect held("/DELETE/ITEM 2", :wording_ambiguous, "1.VISA\n2.3 SIGNED INVOICES\n2.PERMIT")
    .contains(`"2.3 SIGNED INVOICES"`)
  _ = held("/DELETE/ITEM 1", :wording_ambiguous, "1.3 SIGNED INVOICES\n1.PERMIT")
  _ = held("/DELETE/ITEM 100", :wording_ambiguous, "100. VISA\n101. PERMIT\n100. INVOICE")
}

test "a named clause may have a list of another style, or a number over 99" {
  inside = each(
    "1) GROSS\n2) NET",
    "1) GROSS\n(1) BAGS\n(2) LINERS\n2) NET\n(1) BEANS",
    "+1. GROSS\n+2. NET",
    "A) GROSS\nB) NET",
    "100-KG BAGS AS PER UCP\n600. AND ISBP",
  )
  note = "1. WEIGHT NOTE SHOWING:\n{inside}"
  expect applied("/DELETE/ITEM 1", "{note}\n2. INVOICE") == ["2. INVOICE"]
  expect applied("/DELETE/ITEM 2", "{note}\n2. INVOICE") == [note]
}

// A document as the bank meant it. With no slip, it has the next number in the field's style.
data Document { slip: Slip?, opening: Opening, has_list: Bool, ends_with_number: Bool }

// A lone "1)" can't be told from a list's first item, so a slip has a higher number.
data Slip { style: Style, number: Int where 2 <= it <= 5 }

table Style | pattern: Str {
  stop      | "#."
  bracket   | "#)"
  brackets  | "(#)"
  hyphen    | "#-"
  slash     | "#/"
  plus_stop | "+#."
}

table Opening | text: Str {
  word        | " SIGNED"
  figure      | "3 SIGNED"
  next_line   | "\nSIGNED"
  bracketed   | " (3) SIGNED"
}

type Documents = List<Document> where 2 <= it.size <= 5

fn Document.label(self, style: Style, at: Int) -> Text {
  (@slip?.style else style).pattern.replace("#", "{@slip?.number else at + 1}")
}

fn Document.text(self, style: Style, at: Int) -> Text {
  list = if @has_list { "\n1.) GROSS\n2.) NET" } else { "" }
  grade = if @ends_with_number {
    " GRADE {["TWO", "THREE", "FOUR", "FIVE", "SIX"][at]}"
  } else {
    ""
  }

  "{@label(style, at)}{@opening.text} PAPER{at}{list} END{at}{grade}"
}

test "however a field is labeled, a name changes just one document or is held back" (
  drawn: Documents,
  style: Style,
) {
  documents = [Document { ..drawn[0], slip: none, opening: :word }] + drawn[1..]
  texts = List.filled_by(documents.size, at => documents[at].text(style, at))
  field = texts.join("\n")
  named = each(0..5) % documents.size
  number = documents[named].slip?.number else named + 1
  instruction = each(
    "/DELETE/ITEM {number}",
    "/ADD/ITEM {number} TO READ: VISA",
    "/DELETE/IN ITEM {number}: END{named}",
    "/ADD/IN ITEM {number} READ VISA I/O END{named}",
  )

  terms = terms_after(credit_with(field), [":46B:{instruction}"])
  if terms.amendments[0].hold is some(hold) {
    _ = reason_in(terms, hold.kind, credit_with(field))
    expect documents.any(each => {
      each.slip is not none or each.opening is not :word or each.ends_with_number
    })

    return
  }

  after = texts_in(terms).join("\n")
  changed = List.filled_by(texts.size, at => at).filter(at => not after.contains(texts[at]))
  expect changed.size == 1
  labels = List.filled_by(texts.size, at => documents[at].label(style, at))
  label = labels[changed[0]]
  expect label.contains("{number}") and labels.count(other => other == label) == 1
}
