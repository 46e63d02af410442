// Follows one coffee credit from its messages to the terms and the sheet.

import time { Date }
import ../credit { heading_json, terms_json, terms_sheet }
import ../src/hold { Hold }
import ../src/refusal { Refusal }
import ../src/terms { CurrentClause, Terms }

const three_documents = """
  1. COMMERCIAL INVOICE IN 3 ORIGINALS AND 2 COPIES
  2. FULL SET OF BILLS OF LADING MARKED FREIGHT COLLECT
  3. FUMIGATION CERTIFICATE IN 1 ORIGINAL
  """

fn credit_with(other_fields: Str = "", documents: Str = three_documents) -> Text {
  ":20:LC1\n:31D:270430ADDIS\n:32B:USD100,\n:44C:270325\n:46A:{documents}\n{other_fields}"
}

fn amendment(fields: Str) -> Text { ":20:LC1\n:26E:1\n{fields}" }

// Expects the amendment to change nothing, and returns why.
fn hold_of(credit: Str, pages: [Text]) -> Hold {
  (issued, terms) = (Terms.read([Text(credit)]), Terms.read([Text(credit)] + pages))
  expect terms.fields == issued.fields and terms.key_terms == issued.key_terms
  terms.amendments[0].hold else panic("the amendment was applied")
}

// Expects the amendment to apply, and returns the clauses of one field.
fn amended(credit: Str, fields: Str, tag: Str = "46A") -> List<CurrentClause> {
  terms = Terms.read([credit, amendment(fields)])
  expect terms.amendments[0].hold is none
  terms.clauses(tag)
}

fn Terms.clauses(self, tag: Str = "46A") -> List<CurrentClause> {
  @fields.filter(field => field.tag == tag).flat_map(field => field.clauses)
}

test "a period for presentation may end with a slash" {
  messages = [credit_with(":48:21/")]
  expect terms_sheet(messages).contains("\nPresent within: 21 days after shipment\n")
  expect terms_json(messages).contains(`"presentation":{"days":21}`)
}

test "an acknowledgement in front of a message is passed over, if SWIFT accepted the message" {
  message = "\{1:F01DEMOETAAAXXX0000000000}\{2:O7001015270104DEMODEHHAXXXN}\{4:\n"
    + "{credit_with(":48:21/")}\n-}"
  acknowledged = `{1:F21DEMOETAAAXXX0000000000}{4:{177:2701041215}{451:0}}` + message
  expect terms_json([acknowledged]) == terms_json([message])
  expect heading_json(acknowledged) == heading_json(message)
  expect terms_sheet([acknowledged]).contains("\nPresent within: 21 days after shipment\n")

  rejected = acknowledged.replace("451:0", "451:1")
  expect terms_json([rejected]) fails Refusal { kind: :unreadable, .. }
}

test "an amendment's pages with different dates are two versions of it" {
  first = amendment(":27:1/2\n:30:270106\n:44C:270409")
  second = amendment(":27:2/2\n:30:270108\n:46B:/DELETE/AND 2 COPIES")
  expect hold_of(credit_with(), each([first, second], [second, first]))
    == Hold { kind: :conflicting_pages, reason: "the pages disagree, on the date in field 30" }
}

test "an amendment that comes through two banks applies once" {
  (credit, change) = (credit_with(), ":23:LC1\n:26E:1\n:44C:270409")
  (direct, advised) = (":20:LC1\n{change}", ":20:ADV9\n{change}")
  terms = Terms.read([credit, direct, advised])
  expect terms.amendments.map(outcome => outcome.hold) == [none]
  expect terms.key_terms.latest_shipment == Date.of(2027, 4, 9)
  expect terms == Terms.read([credit, advised, direct]) and terms == Terms.read([credit, direct])
}

test "a date after a plus is replaced whole" {
  credit = credit_with(":47A:+15. MARCH IS THE LAST DAY\n+DOCUMENTS IN ENGLISH")
  conditions = amended(credit, ":47B:/DELETE/15. MARCH\n/ADD/END OF APRIL", "47A")
  expect conditions.map(clause => clause.text)
    == ["+END OF APRIL IS THE LAST DAY", "+DOCUMENTS IN ENGLISH"]
  expect conditions[0].number is none
}

// Writes each clause's number, and then its originals and copies if it has counts.
fn counted(clauses: [CurrentClause]) -> List<Text> {
  clauses.map(clause => {
    counts = clause.counts.map(each => {
      "{each.originals.map(count => "{count}") else "set"} and {each.copies}"
    })

    "{clause.number.map(number => "{number}") else "+"}: {counts else "no counts"}"
  })
}

test "a field's only clause may be numbered (1)" {
  credit = credit_with(documents: "(1) INVOICE IN 2 ORIGINALS AND 1 COPY")
  expect counted(Terms.read([credit]).clauses()) == ["1: 2 and 1"]
  expect counted(amended(credit, ":46B:/DELETE/AND 1 COPY\n/ADD/(2) PACKING LIST IN 2 ORIGINALS"))
    == ["1: 2 and 0", "2: 2 and 0"]
  expect amended(credit, ":46B:/DELETE/INVOICE IN 2 ORIGINALS AND 1 COPY").is_empty()
}

test "a document isn't counted without the copies on its next line" {
  documents = """
    +COMMERCIAL INVOICE IN 1 ORIGINAL
    + 2 COPIES
    +PACKING LIST IN 2 ORIGINALS
    +3 ORIGINALS OF WEIGHT NOTE
    """
  clauses = Terms.read([credit_with(documents: documents)]).clauses()
  expect counted(clauses) == ["+: no counts", "+: no counts", "+: 2 and 0", "+: 3 and 0"]
  expect clauses.map(clause => clause.text).join("\n") == documents
}

fn expect_unclear(credit: Str, fields: Str, addition: Str) {
  hold = hold_of(credit, [amendment(fields)])
  expect hold.kind is :unclear and hold.reason.contains("\"{addition}\"")
}

test "a replacement that would be stranded at the end holds its amendment back" {
  (instructions, addition) = each(
    (
      "/DELETE/FREIGHT COLLECT\n/DELETE/3 ORIGINALS\n/ADD/FREIGHT PREPAID\n/ADD/2 ORIGINALS",
      "FREIGHT PREPAID",
    ),
    ("/ADD/FREIGHT PREPAID\n/DELETE/FREIGHT COLLECT", "FREIGHT PREPAID"),
    ("/DELETE/FREIGHT COLLECT\n/ADD/30. APRIL", "30. APRIL"),
  )
  expect_unclear(credit_with(), ":44C:270409\n:46B:{instructions}", addition)
}

test "clauses with the next numbers may be added beside a gap" {
  additions = "/ADD/4. PACKING LIST IN 2 ORIGINALS\n5. WEIGHT NOTE IN 1 ORIGINAL"
  expect counted(amended(credit_with(), ":46B:/DELETE/AND 2 COPIES\n{additions}"))
    == ["1: 3 and 0", "2: set and 0", "3: 1 and 0", "4: 2 and 0", "5: 1 and 0"]
}

test "a clause may be added beside a gap with the number of one that's removed whole" {
  removals = "/DELETE/AND 2 COPIES\n/DELETE/3. FUMIGATION CERTIFICATE IN 1 ORIGINAL"
  addition = "3. PHYTOSANITARY CERTIFICATE IN 2 ORIGINALS"
  documents = amended(credit_with(), ":46B:{removals}\n/ADD/{addition}")
  expect counted(documents) == ["1: 3 and 0", "2: set and 0", "3: 2 and 0"]
  expect documents[2].text == addition
}

test "a plus clause may be added beside a gap, unless it begins with a figure" {
  credit = credit_with(":45A:+320 BAGS AT ICE MAY PLUS 5 CENTS PER LB\n+SIDAMO GRADE 2")
  expect_unclear(credit, ":45B:/DELETE/PLUS 5 CENTS\n/ADD/+10 CENTS", "+10 CENTS")
  goods = amended(credit, ":45B:/DELETE/PLUS 5 CENTS\n/ADD/+PACKED IN JUTE", "45A")
  expect goods.map(clause => clause.text)
    == ["+320 BAGS AT ICE MAY PER LB", "+SIDAMO GRADE 2", "+PACKED IN JUTE"]
}

test "a new document with another style of label doesn't land inside the invoice's clause" {
  addition = "(4) PACKING LIST IN 2 ORIGINALS"
  expect_unclear(credit_with(), ":46B:/DELETE/AND 2 COPIES\n/ADD/{addition}", addition)
}
