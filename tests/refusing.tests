// Follows amendments that the exporter has refused, from their messages to the terms and the sheet.

import time { Date }
import ../src/refusal { Refusal }
import ../src/sheet { write_sheet }
import ../src/terms { Quotation, Terms }
import ./amending {
  amendment, clauses_in, fumigation, invoice, is_as_issued, outcomes_in, terms_of, texts_in,
  usual_credit, weight,
}

test "a refused amendment changes nothing, and stays on record" {
  first = amendment(1, ":33B:USD20000,\n:44C:270310\n:46B:/DELETE/{fumigation}")
  terms = terms_of(usual_credit, [first], [1])
  expect is_as_issued(terms) and texts_in(terms) == [invoice, fumigation, weight]
  expect terms.key_terms.amount?.value == "100000.00"
  expect terms.key_terms.latest_shipment == Date.of(2027, 3, 25)
  expect outcomes_in(terms) == ["refused"] and terms.amendments[0].removed.is_empty()
  expect terms.amendments[0].fields == [
    Quotation { tag: "33B", text: "USD20000," },
    Quotation { tag: "44C", text: "270310" },
    Quotation { tag: "46B", text: "/DELETE/{fumigation}" },
  ]

  sheet = write_sheet(terms)
  expect not sheet.contains("ATTENTION") and not sheet.contains("applied")
  expect sheet.contains(
    "\nAmendment 1: REFUSED by the exporter\n"
      + "  :33B:USD20000,\n  :44C:270310\n  :46B:/DELETE/{fumigation}\n\n"
  )

  accepted = terms_of(usual_credit, [first])
  expect outcomes_in(accepted) == ["applied"] and accepted.key_terms.amount?.value == "80000.00"
}

test "the amount leaves out just the refused changes, whatever the order of their numbers" {
  both = [amendment(1, ":33B:USD20000,"), amendment(2, ":32B:USD5000,50")]
  terms = terms_of(usual_credit, both, [1])
  expect outcomes_in(terms) == ["refused", "applied"]
  amount = terms.key_terms.amount else panic("the amount wasn't interpreted")
  expect amount.value == "105000.50"
  expect amount.tolerance?.lowest == "99750.48" and amount.tolerance?.highest == "110250.52"

  expect terms_of(usual_credit, both, [2]).key_terms.amount?.value == "80000.00"
  expect terms_of(usual_credit, both, [2, 1, 2]).key_terms.amount?.value == "100000.00"
  expect terms_of(usual_credit, both, [2, 1, 2]) == terms_of(usual_credit, both, [1, 2])
  expect write_sheet(terms_of(usual_credit, both, [2, 1, 2]))
    == write_sheet(terms_of(usual_credit, both, [1, 2]))
}

test "a later amendment is judged against the terms without the refused one" {
  first = amendment(1, ":45B:/DELETE/320 BAGS\n/ADD/360 BAGS")
  missed =
    terms_of(usual_credit, [first, amendment(2, ":45B:/DELETE/360 BAGS\n/ADD/400 BAGS")], [1])
  expect outcomes_in(missed) == ["refused", "wording_not_found"]
  expect texts_in(missed, "45A") == ["320 BAGS OF ARABICA"]
  expect write_sheet(missed).contains("\nATTENTION: these terms leave out 1 amendment.\n")

  terms = terms_of(usual_credit, [first, amendment(2, ":45B:/DELETE/320 BAGS\n/ADD/400 BAGS")], [1])
  expect outcomes_in(terms) == ["refused", "applied"]
  expect texts_in(terms, "45A") == ["400 BAGS OF ARABICA"]
  expect clauses_in(terms, "45A")[0].revisions.map(revision => revision.source.amendment) == [2]
}

test "an amendment that would be held back is refused instead" {
  first = amendment(1, each(":46B:/DELETE/CERTIFICATE", ":23S:CANCEL", ":79:ODD", ":33B:EUR1,"))
  expect terms_of(usual_credit, [first]).amendments[0].status is :held_back
  terms = terms_of(usual_credit, [first], [1])
  expect outcomes_in(terms) == ["refused"] and terms.amendments[0].fields.size == 1
  expect is_as_issued(terms) and not write_sheet(terms).contains("ATTENTION")
}

test "a refused amendment whose pages can't be joined quotes no fields" {
  pages: List<Text> = each([":27:1/2\n:46B:/DELETE/CERTIFICATE"], [":32B:USD1,", ":32B:USD2,"])
  terms = terms_of(usual_credit, pages.map(fields => amendment(1, fields)), [1])
  expect outcomes_in(terms) == ["refused"] and terms.amendments[0].fields.is_empty()
  expect is_as_issued(terms) and not write_sheet(terms).contains("ATTENTION")
  expect write_sheet(terms).contains("\nAmendment 1: REFUSED by the exporter\n\n")
}

test "an amendment that's missing before a refused one is still held back" {
  terms = terms_of(usual_credit, [amendment(2, ":44C:270409")], [2])
  expect outcomes_in(terms) == ["not_received", "refused"]
  expect terms.key_terms.latest_shipment == Date.of(2027, 3, 25)
}

test "no terms are given if a refused amendment has no page, and the reason gives the lowest" {
  (refused, lowest): (List<Int>, Int) =
    each(([1], 1), ([3, 1], 1), ([0], 0), ([2, 1000, 3], 3), ([0, -1], -1))
  reason = "amendment {lowest} is given as refused, but no page of it is among the messages"
  _ = terms_of(usual_credit, [amendment(2, ":44C:270409")], refused) catch error {
    expect error == Refusal { kind: :refused_not_received, reason }
    return
  }

  panic("terms were given")
}

test "an error in the messages comes before a refused amendment with no page" {
  second = amendment(2, ":44C:270409")
  expect Terms.read([second], [1]) fails Refusal { kind: :no_credit, .. }
  expect Terms.read([":20:LC1\n:32B:USD1,"], [1]) fails Refusal { kind: :no_credit, .. }
  expect Terms.read([":27:1/2\n{usual_credit}"], [1]) fails Refusal { kind: :missing_page, .. }
  expect terms_of(usual_credit, [usual_credit + "MORE"], [1]) fails Refusal {
    kind: :conflicting_pages,
    ..,
  }

  expect terms_of(usual_credit, ["HELLO"], [1]) fails Refusal { kind: :unreadable, .. }
  expect terms_of(usual_credit, [":20:LC2\n:26E:2"], [1]) fails Refusal { kind: :other_credit, .. }
}
