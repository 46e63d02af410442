// A line inside a clause may be a clause that the bank labeled oddly, so a name mustn't take it.

import ./amending { applied, held }

const two_seconds = "1. INVOICE\n2. FUMIGATION CERTIFICATE\n2. WEIGHT CERTIFICATE\n3. PACKING LIST"

test "a clause isn't changed by name if its number comes again inside it" {
  instruction = each(
    "/DELETE/ITEM 2",
    "/DELETE/ITEMS 3 AND 2",
    "/ADD/ITEM 2 TO READ: HEALTH CERTIFICATE",
    "/DELETE/IN ITEM 2: WEIGHT",
    "/ADD/IN ITEM 2 READ HEALTH I/O WEIGHT",
  )
  expect held(instruction, :wording_ambiguous, two_seconds)
    == "field 46B has \"{instruction}\", "
      + `but "2. WEIGHT CERTIFICATE" may be a clause of its own`
}

test "a doubt about one clause doesn't stop another's name, or a quotation" {
  expect applied("/DELETE/ITEM 3", two_seconds)
    == ["1. INVOICE", "2. FUMIGATION CERTIFICATE\n2. WEIGHT CERTIFICATE"]
  expect applied("/DELETE/2. WEIGHT CERTIFICATE", two_seconds)
    == ["1. INVOICE", "2. FUMIGATION CERTIFICATE", "3. PACKING LIST"]
}

test "a clause isn't changed by name if a later line of it looks labeled" {
  (first, line, rest) = each(
    ("1.FUMIGATION CERTIFICATE", "2.3 SIGNED INVOICES", "3.PACKING LIST"),
    ("(1) QUALITY CERTIFICATE SHOWING GRADE TWO", "(2) WEIGHT NOTE", "(3) PACKING LIST"),
    ("1. INVOICE", "2) WEIGHT NOTE", ""),
    ("1. INVOICE", "+PACKING LIST", ""),
    ("+1. SAMPLE TO BE APPROVED", "+2026-2027 CROP ONLY", ""),
    ("1. INVOICE", "2.", "(3) ORIGINAL INVOICES\n3. VISA"),
    ("1. INVOICE FOR", "99-KG BAGS", ""),
    ("1. NOTE SHOWING:\n1) GROSS", "3) NET", ""),
    ("1. NOTE SHOWING:\n1) GROSS", "(2) NET", ""),
    ("1. NOTE SHOWING:", "1. GROSS", ""),
  )
  expect held("/DELETE/ITEM 1", :wording_ambiguous, "{first}\n{line}\n{rest}")
    .contains("\"{line}\"")
}

test "a clause isn't changed by name if a line inside another has its label" {
  lots = "FOR LOT A:\n1. INVOICE\n2. FUMIGATION CERTIFICATE\n"
    + "FOR LOT B:\n1. PACKING LIST\n2. WEIGHT CERTIFICATE"
  expect held("/DELETE/ITEM 1", :wording_ambiguous, lots).contains(`"1. PACKING LIST"`)
  expect held("/DELETE/ITEM 2", :wording_ambiguous, "1.VISA\n2.3 SIGNED INVOICES\n2.PERMIT")
    .contains(`"2.3 SIGNED INVOICES"`)
  _ = held("/DELETE/ITEM 1", :wording_ambiguous, "1.3 SIGNED INVOICES\n1.PERMIT")
  _ = held("/DELETE/ITEM 100", :wording_ambiguous, "100. VISA\n101. PERMIT\n100. INVOICE")
}

test "a named clause may have a list of another style, or a number over 99" {
  inside = each(
    "1) GROSS\n2) NET",
    "1) GROSS\n(1) BAGS\n(2) LINERS\n2) NET\n(1) BEANS",
    "+1. GROSS\n+2. NET",
    "A) GROSS\nB) NET",
    "100-KG BAGS AS PER UCP\n600. AND ISBP",
  )
  note = "1. WEIGHT NOTE SHOWING:\n{inside}"
  expect applied("/DELETE/ITEM 1", "{note}\n2. INVOICE") == ["2. INVOICE"]
  expect applied("/DELETE/ITEM 2", "{note}\n2. INVOICE") == [note]
}
