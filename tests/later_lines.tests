// A later line of an /ADD/ or /REPALL/ may be a new clause, or the rest of the wording above it.

import ../src/clause { Source }
import ./amending {
  amendment, applied, clauses_in, credit_with, fumigation, held, invoice, terms_after, terms_of,
  texts_in, three_documents, usual_credit, weight,
}
import ./drawing { Numbers }

const two_originals = "/DELETE/3 ORIGINALS\n/ADD/2 ORIGINALS"
const plus_documents = "+INVOICE IN 3 ORIGINALS\n+WEIGHT NOTE IN 1 ORIGINAL"

test "the next clause below a replacement goes at the end of the field" {
  packing = "4. PACKING LIST IN 1 ORIGINAL"
  first = ":46B:{two_originals}\n{packing}"
  clauses = clauses_in(terms_after(usual_credit, [first]))
  expect clauses.map(clause => clause.text)
    == ["1. COMMERCIAL INVOICE IN 2 ORIGINALS", fumigation, weight, packing]
  expect clauses.map(clause => clause.counts?.originals) == [2, 1, 1, 1]
  expect clauses.all(clause => clause.counts?.copies == 0)
  expect clauses[3].number == 4 and clauses[3].source.amendment == 1
  expect clauses[0].revisions.map(revision => revision.added) == ["2 ORIGINALS"]
  expect texts_in(terms_after(usual_credit, [first, ":46B:/DELETE/ITEM 1"]))
    == [fumigation, weight, packing]
  expect applied("/DELETE/ITEM 2\n/ADD/PHYTO CERTIFICATE IN 1 ORIGINAL\n4. PACKING LIST")
    == [invoice, "2. PHYTO CERTIFICATE IN 1 ORIGINAL", weight, "4. PACKING LIST"]
}

test "a replacement and the clause below it each name their own page" {
  pages = [":27:1/2\n:46B:{two_originals}", ":27:2/2\n:46B:4. PACKING LIST"]
  terms = terms_of(usual_credit, pages.map(fields => amendment(1, fields)))
  [first, _, _, fourth] = clauses_in(terms) else panic("there are four clauses")
  expect first.revisions.map(revision => revision.source.pages) == [[1]]
  expect fourth.source == Source { amendment: 1, tag: "46B", pages: [2] }
}

test "a replacement and the clause below it each keep their own lists" {
  (both, note) = ("BOTH:\n1) PAPER\n2) PDF", "4. NOTE SHOWING:\n1) GROSS\n2) NET")
  expect applied("/DELETE/3 ORIGINALS\n/ADD/{both}\n{note}")
    == ["1. COMMERCIAL INVOICE IN {both}", fumigation, weight, note]
}

test "a clause below a replacement may have the number of one that's removed whole" {
  expect applied("/DELETE/ITEM 3\n/ADD/3. VISA\n2. PERMIT\n/DELETE/ITEM 2")
    == [invoice, "3. VISA", "2. PERMIT"]
}

test "a line below a replacement is held back unless it's plainly a new clause" {
  (documents, above, line) = each(
    (
      three_documents,
      "/DELETE/ITEM 3\n/ADD/3. NOTE IN 1 ORIGINAL DATED",
      "15. MARCH PLUS 2 COPIES",
    ),
    (three_documents, two_originals, "5. PACKING LIST"),
    (three_documents, two_originals, "99. VISA"),
    (plus_documents, two_originals, "+ORIGINAL SIGNED PERMIT"),
    (plus_documents, two_originals, "+ TWO COPIES"),
    (plus_documents, "/DELETE/3 ORIGINALS\n/ADD/1 ORIGINAL", "+ 2 COPIES"),
    (plus_documents, "/DELETE/3 ORIGINALS\n/ADD/1 ORIGINAL", "+ TWO (2) COPIES"),
    (plus_documents, "/DELETE/3 ORIGINALS\n/ADD/1 ORIGINAL", "+(320) TAGS"),
    (plus_documents, "/DELETE/+INVOICE IN 3 ORIGINALS\n/ADD/+INVOICE IN 1 ORIGINAL", "+ 2 COPIES"),
  )
  expect held("{above}\n{line}", :unclear, documents)
    == "field 46B adds \"{line}\", which is below a replacement, but isn't plainly a new clause"
}

test "a line in the field's style never ends up inside a clause" {
  (above, line) = each(
    ("/ADD/4. PACKING LIST", "2. HEALTH CERTIFICATE"),
    ("/ADD/4. PACKING LIST", "4. QUALITY CERTIFICATE"),
    ("/REPALL/1. A LIST\n2. B LIST", "2. C LIST"),
    ("/REPALL/1) A LIST\n/ADD/2) B LIST", "1) C LIST"),
    ("/ADD/AS FOLLOWS:", "2. PHYTO CERTIFICATE IN 1 ORIGINAL"),
    ("/DELETE/ITEM 2\n/ADD/4. PACKING LIST", "2. HEALTH CERTIFICATE"),
  )
  expect held("{above}\n{line}", :unclear)
    == "field 46B adds \"{line}\", which would end up inside another clause"
}

test "a label alone on its line doesn't end up inside a clause either" {
  _ = held(each("/REPALL/FIRST\n+\n+\nLAST", "/ADD/4. VISA\n5.\n(3) ORIGINAL INVOICES"), :unclear)
}

test "a field with no labels takes its style from what's added" {
  _ = held("/ADD/1. VISA\n1. PERMIT", :unclear, each("", "INVOICE"))
}

test "a figure that repeats the word above it is only passed over in a count" {
  documents = "(1) INVOICE IN 3 ORIGINALS"
  expect applied("/DELETE/3 ORIGINALS\n/ADD/TWO\n(2) ORIGINALS", documents)
    == ["(1) INVOICE IN TWO\n(2) ORIGINALS"]
  above = each("/ADD/(2) REPORT OF GRADE TWO", "/DELETE/ORIGINALS\n/ADD/COPIES, GRADE TWO")
  expect held("{above}\n(2) WEIGHT NOTE", :unclear, documents).contains(`"(2) WEIGHT NOTE"`)
}

test "other later lines stay where they were" {
  inside = each("11.5 PCT", "100. VISA", "600. AND ISBP", "1) GROSS\n2) NET", "+ 2 COPIES")
  quality = "4. QUALITY CERTIFICATE SHOWING MOISTURE UNDER\n{inside}"
  expect applied("/ADD/{quality}") == [invoice, fumigation, weight, quality]
  expect applied("{two_originals}\n{inside}")
    == ["1. COMMERCIAL INVOICE IN 2 ORIGINALS\n{inside}", fumigation, weight]
  expect applied("/REPALL/+NOTE SHOWING:\n1. GROSS\n2. NET") == ["+NOTE SHOWING:\n1. GROSS\n2. NET"]
  expect applied(each("", "/DELETE/ITEM 2\n") + "/ADD/4. PACKING LIST\n6. HEALTH CERTIFICATE")
    .ends_with([weight, "4. PACKING LIST", "6. HEALTH CERTIFICATE"])
}

test "plus clauses may still follow a replacement, or one another" {
  fields = ":46B:{two_originals}\n+PACKING LIST IN 1 ORIGINAL"
  expect clauses_in(terms_after(credit_with(plus_documents), [fields]))
      .map(clause => clause.counts?.originals)
    == [2, 1, 1]
  expect applied("/ADD/+PACKING LIST IN 1 ORIGINAL\n+2 COPIES OF PERMIT", plus_documents).size == 4
  expect applied("{two_originals}\n/ADD/+ORIGINAL SIGNED PERMIT", plus_documents)
    == ["+INVOICE IN 2 ORIGINALS", "+WEIGHT NOTE IN 1 ORIGINAL", "+ORIGINAL SIGNED PERMIT"]
}

// Below a replacement, each number has to be the next. Elsewhere, it only has to be higher.
test "each numbered line becomes a clause with its own number, or is held back" (numbers: Numbers) {
  style = each("#. ", "#) ", "(#) ", "#- ", "#/")
  labels = List.filled_by(8, number => style.replace("#", "{number}"))
  documents = "{labels[1]}INVOICE IN 3 ORIGINALS\n{labels[2]}VISA"
  (above, is_replacement, highest) = each(
    ("/DELETE/3 ORIGINALS\n/ADD/2 ORIGINALS", true, 2),
    ("/DELETE/IN ITEM 1: 3 ORIGINALS\n/ADD/BOTH:\n1.) PAPER\n2.) PDF", true, 2),
    ("/DELETE/ITEM 2\n/ADD/PERMIT", true, 2),
    ("/DELETE/{labels[2]}VISA\n/ADD/{labels[2]}PERMIT", true, 2),
    ("/DELETE/ITEM 1\n/ADD/{labels[3]}PERMIT", false, 3),
    ("/ADD/{labels[3]}PERMIT", false, 3),
    ("/REPALL/{labels[1]}PERMIT\n{labels[2]}BILL", false, 2),
  )

  lines = List.filled_by(numbers.size, at => "{labels[numbers[at]]}PAPER{at}")
  var last = highest, is_in_order = true
  for number in numbers {
    if number <= last or (is_replacement and number > last + 1) { is_in_order = false }
    last = number
  }

  instructions = "{above}\n{lines.join("\n")}"
  if is_in_order {
    expect applied(instructions, documents) == applied(above, documents) + lines
  } else {
    _ = held(instructions, :unclear, documents)
  }
}

test "a replacement that's wrapped before a plus never loses its copies" (count: u8) {
  copies = each("# COPIES", "(#) COPIES", "# PHOTOCOPIES SIGNED", "TWO COPIES", "COPY", "#\nCPS")
  above = each(
    "/DELETE/3 ORIGINALS\n/ADD/1 ORIGINAL",
    "/DELETE/INVOICE IN 3 ORIGINALS\n/ADD/INVOICE IN 1 ORIGINAL",
    "/DELETE/+INVOICE IN 3 ORIGINALS\n/ADD/+INVOICE IN 1 ORIGINAL",
  )
  rest = each("+", "+ ") + copies.replace("#", "{count}")
  expect applied("{above} {rest}", plus_documents)[0] == "+INVOICE IN 1 ORIGINAL {rest}"
  _ = held("{above}\n{rest}", :unclear, plus_documents)
}

test "a line with the field's own kind of label still begins a new clause" {
  expect applied("/DELETE/B\n/ADD/X\n+Y", "+A B C") == ["+A X C", "+Y"]
}
