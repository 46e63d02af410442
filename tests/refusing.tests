// Follows amendments that the exporter has refused, from their messages to the terms and the sheet.

import time { Date }
import ../src/refusal { Refusal }
import ../src/sheet { write_sheet }
import ../src/terms { CurrentClause, Quotation, Terms }

const invoice = "1. COMMERCIAL INVOICE IN 3 ORIGINALS"
const fumigation = "2. FUMIGATION CERTIFICATE IN 1 ORIGINAL"
const weight = "3. WEIGHT CERTIFICATE IN 1 ORIGINAL"

const credit = ":20:LC1\n:31D:270430ADDIS\n:32B:USD100000,\n:39A:05/05\n:44C:270325\n"
  + ":45A:320 BAGS OF ARABICA\n:46A:{invoice}\n{fumigation}\n{weight}"

fn amendment(number: Int, fields: Str) -> Text { ":20:LC1\n:26E:{number}\n{fields}" }

fn read(amendments: [Text], refused: [Int] = []) -> Terms {
  Terms.read([Text(credit)] + amendments, refused)
}

fn Terms.clauses(self, tag: Str = "46A") -> List<CurrentClause> {
  @fields.filter(field => field.tag == tag).flat_map(field => field.clauses)
}

fn Terms.texts(self, tag: Str = "46A") -> List<Text> { @clauses(tag).map(clause => clause.text) }

fn Terms.outcomes(self) -> List<Text> {
  @amendments.map(outcome => Text(outcome.hold?.kind.name else outcome.status.name))
}

fn Terms.is_as_issued(self) -> Bool { Terms { ..self, amendments: [] } == read([]) }

test "a refused amendment changes nothing, and stays on record" {
  first = amendment(1, ":33B:USD20000,\n:44C:270310\n:46B:/DELETE/{fumigation}")
  terms = read([first], [1])
  expect terms.is_as_issued() and terms.texts() == [invoice, fumigation, weight]
  expect terms.key_terms.amount?.value == "100000.00"
  expect terms.key_terms.latest_shipment == Date.of(2027, 3, 25)
  expect terms.outcomes() == ["refused"] and terms.amendments[0].removed.is_empty()
  expect terms.amendments[0].fields == [
    Quotation { tag: "33B", text: "USD20000," },
    Quotation { tag: "44C", text: "270310" },
    Quotation { tag: "46B", text: "/DELETE/{fumigation}" },
  ]

  sheet = write_sheet(terms)
  expect not sheet.contains("ATTENTION") and not sheet.contains("applied")
  expect sheet.contains(
    "\nAmendment 1: REFUSED by the exporter\n"
      + "  :33B:USD20000,\n  :44C:270310\n  :46B:/DELETE/{fumigation}\n\n"
  )

  accepted = read([first])
  expect accepted.outcomes() == ["applied"] and accepted.key_terms.amount?.value == "80000.00"
}

test "the amount leaves out just the refused changes, whatever the order of their numbers" {
  both = [amendment(1, ":33B:USD20000,"), amendment(2, ":32B:USD5000,50")]
  terms = read(both, [1])
  expect terms.outcomes() == ["refused", "applied"]
  amount = terms.key_terms.amount else panic("the amount wasn't interpreted")
  expect amount.value == "105000.50"
  expect amount.tolerance?.lowest == "99750.48" and amount.tolerance?.highest == "110250.52"

  expect read(both, [2]).key_terms.amount?.value == "80000.00"
  expect read(both, [2, 1, 2]).key_terms.amount?.value == "100000.00"
  expect read(both, [2, 1, 2]) == read(both, [1, 2])
  expect write_sheet(read(both, [2, 1, 2])) == write_sheet(read(both, [1, 2]))
}

test "a later amendment is judged against the terms without the refused one" {
  first = amendment(1, ":45B:/DELETE/320 BAGS\n/ADD/360 BAGS")
  held = read([first, amendment(2, ":45B:/DELETE/360 BAGS\n/ADD/400 BAGS")], [1])
  expect held.outcomes() == ["refused", "wording_not_found"]
  expect held.texts("45A") == ["320 BAGS OF ARABICA"]
  expect write_sheet(held).contains("\nATTENTION: these terms leave out 1 amendment.\n")

  terms = read([first, amendment(2, ":45B:/DELETE/320 BAGS\n/ADD/400 BAGS")], [1])
  expect terms.outcomes() == ["refused", "applied"]
  expect terms.texts("45A") == ["400 BAGS OF ARABICA"]
  expect terms.clauses("45A")[0].revisions.map(revision => revision.source.amendment) == [2]
}

test "an amendment that would be held back is refused instead" {
  first = amendment(1, each(":46B:/DELETE/CERTIFICATE", ":23S:CANCEL", ":79:ODD", ":33B:EUR1,"))
  expect read([first]).amendments[0].status is :held_back
  terms = read([first], [1])
  expect terms.outcomes() == ["refused"] and terms.amendments[0].fields.size == 1
  expect terms.is_as_issued() and not write_sheet(terms).contains("ATTENTION")
}

test "a refused amendment whose pages can't be joined quotes no fields" {
  pages: List<Text> = each([":27:1/2\n:46B:/DELETE/CERTIFICATE"], [":32B:USD1,", ":32B:USD2,"])
  terms = read(pages.map(fields => amendment(1, fields)), [1])
  expect terms.outcomes() == ["refused"] and terms.amendments[0].fields.is_empty()
  expect terms.is_as_issued() and not write_sheet(terms).contains("ATTENTION")
  expect write_sheet(terms).contains("\nAmendment 1: REFUSED by the exporter\n\n")
}

test "an amendment that's missing before a refused one is still held back" {
  terms = read([amendment(2, ":44C:270409")], [2])
  expect terms.outcomes() == ["not_received", "refused"]
  expect terms.key_terms.latest_shipment == Date.of(2027, 3, 25)
}

test "a clause isn't changed by name after a refused amendment that may have changed its field" {
  // After the first of these, the bank's item 2 is a visa, and not the fumigation certificate.
  first = amendment(1, each(":46B:/REPALL/1. INVOICE\n2. VISA", ":79:ODD", ":27:1/2\n:32B:USD1,"))
  terms = read([first, amendment(2, ":46B:/DELETE/ITEM 2")], [1])
  expect terms.outcomes() == ["refused", "earlier_left_out"] and terms.is_as_issued()
  expect terms.amendments[1].hold?.reason.ends_with("while amendment 1 is left out") == true

  quoted = read([first, amendment(2, ":46B:/DELETE/{fumigation}")], [1])
  expect quoted.outcomes() == ["refused", "applied"] and quoted.texts() == [invoice, weight]
}

test "a refused amendment stops a name even after a later /REPALL/" {
  amendments = [
    amendment(1, ":46B:/ADD/4. VISA"),
    amendment(2, ":46B:/REPALL/1. INVOICE\n2. PERMIT"),
    amendment(3, ":46B:/DELETE/ITEM 2"),
  ]
  terms = read(amendments, [1])
  expect terms.outcomes() == ["refused", "applied", "earlier_left_out"]
  expect terms.texts() == ["1. INVOICE", "2. PERMIT"]
}

test "a refused amendment of other fields, or of none, doesn't stop a name" {
  first = amendment(1, each(":45B:/REPALL/ROBUSTA", ":33B:USD1,\n:72Z:THANKS", ":23S:CANCEL", ""))
  terms = read([first, amendment(2, ":46B:/DELETE/ITEM 2")], [1])
  expect terms.outcomes() == ["refused", "applied"] and terms.texts() == [invoice, weight]
}

test "no terms are given if a refused amendment has no page, and the reason gives the lowest" {
  (refused, lowest): (List<Int>, Int) =
    each(([1], 1), ([3, 1], 1), ([0], 0), ([2, 1000, 3], 3), ([0, -1], -1))
  reason = "amendment {lowest} is given as refused, but no page of it is among the messages"
  _ = read([amendment(2, ":44C:270409")], refused) catch error {
    expect error == Refusal { kind: :refused_not_received, reason }
    return
  }

  panic("terms were given")
}

test "an error in the messages comes before a refused amendment with no page" {
  second = amendment(2, ":44C:270409")
  expect Terms.read([second], [1]) fails Refusal { kind: :no_credit, .. }
  expect Terms.read([":20:LC1\n:32B:USD1,"], [1]) fails Refusal { kind: :no_credit, .. }
  expect Terms.read([":27:1/2\n{credit}"], [1]) fails Refusal { kind: :missing_page, .. }
  expect read(["{credit} MORE"], [1]) fails Refusal { kind: :conflicting_pages, .. }
  expect read(["HELLO"], [1]) fails Refusal { kind: :unreadable, .. }
  expect read([":20:LC2\n:26E:2"], [1]) fails Refusal { kind: :other_credit, .. }
}
