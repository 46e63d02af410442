// A clause isn't changed by name while an earlier amendment is missing, held back or refused.

import ../src/terms { Terms }
import ./amending {
  amendment, bills_2, credit_with, four_documents, fumigation, fumigation_3, invoice, invoice_1,
  is_as_issued, outcomes_in, terms_of, texts_in, usual_credit, weight, weight_4,
}

// Returns the terms after these pages of amendment 1, and then an amendment 2.
fn after_first(first: [Text], second: Str, issued: Str = credit_with(four_documents)) -> Terms {
  terms_of(issued, [amendment(2, second)] + first.map(fields => amendment(1, fields)))
}

test "a name is held back while an earlier amendment that may have changed its field is left out" {
  first: List<Text> = each(
    [],
    [":46B:/DELETE/CERTIFICATE"],
    [":46A:/ADD/VISA\n:32B:EUR1,"],
    [":27:1/2\n:44C:270409"],
    [":44C:270409", ":44C:270410"],
    [":79:DOCUMENTS ARE RENUMBERED"],
  )

  // The earlier amendment may have added a clause 5.
  instruction = each(
    "/DELETE/ITEM 3",
    "/DELETE/ITEM 5",
    "/DELETE/IN ITEM 3: 1 ORIGINAL",
    "/ADD/ITEM 3 TO READ: VISA",
    "/ADD/IN ITEM 3 READ 2 I/O 1",
  )
  terms = after_first(first, ":46B:{instruction}")
  expect texts_in(terms) == [invoice_1, bills_2, fumigation_3, weight_4]
  expect terms.amendments[1].hold?.kind == :earlier_left_out
  expect terms.amendments[1].hold?.reason
    == "field 46B has \"{instruction}\", which names a clause while amendment 1 is left out"
  expect texts_in(after_first(first, ":46B:/DELETE/{fumigation_3}"))
    == [invoice_1, bills_2, weight_4]
}

test "an earlier amendment that's held back over other fields is no obstacle" {
  first = each(":45B:/DELETE/ROBUSTA", ":33B:EUR1,\n:22A:ISSU\n:72Z:THANKS", ":23S:CANCEL")
  terms = after_first([first], ":45B:/ADD/IN JUTE\n:46B:/DELETE/" + each("ITEM 3", fumigation_3))
  expect terms.amendments[0].hold is not none and texts_in(terms) == [invoice_1, bills_2, weight_4]
}

test "wording that only looks like a name doesn't wait for an earlier amendment" {
  terms = after_first([], ":45B:/DELETE/ITEM 1\n/ADD/LOT 7", credit_with(goods: "ITEM 1: 320 BAGS"))
  expect texts_in(terms, "45A") == ["LOT 7: 320 BAGS"]
}

test "the reason gives the first amendment that's in the way, in any of the named fields" {
  terms = Terms.read([
    credit_with(four_documents, goods: "1. ARABICA"),
    amendment(1, ":47B:/DELETE/NOTHING"),
    amendment(2, ":46B:/DELETE/NOTHING"),
    amendment(4, ":45B:/DELETE/ITEM 1\n:46B:/DELETE/ITEM 3"),
  ])
  expect terms.amendments[3].hold?.reason.ends_with("amendment 2 is left out") == true
}

test "READ and INSTEAD OF don't wait for an earlier amendment if they name no clause" {
  fields = ":45B:/ADD/READ 360 BAGS INSTEAD OF 320 BAGS"
  expect texts_in(after_first([], fields), "45A") == ["360 BAGS OF ARABICA"]
}

test "a clause isn't changed by name after a refused amendment that may have changed its field" {
  // After the first of these, the bank's item 2 is a visa, and not the fumigation certificate.
  first = amendment(1, each(":46B:/REPALL/1. INVOICE\n2. VISA", ":79:ODD", ":27:1/2\n:32B:USD1,"))
  terms = terms_of(usual_credit, [first, amendment(2, ":46B:/DELETE/ITEM 2")], [1])
  expect outcomes_in(terms) == ["refused", "earlier_left_out"] and is_as_issued(terms)
  expect terms.amendments[1].hold?.reason.ends_with("while amendment 1 is left out") == true

  quoted = terms_of(usual_credit, [first, amendment(2, ":46B:/DELETE/{fumigation}")], [1])
  expect outcomes_in(quoted) == ["refused", "applied"] and texts_in(quoted) == [invoice, weight]
}

test "a refused amendment stops a name even after a later /REPALL/" {
  amendments = [
    amendment(1, ":46B:/ADD/4. VISA"),
    amendment(2, ":46B:/REPALL/1. INVOICE\n2. PERMIT"),
    amendment(3, ":46B:/DELETE/ITEM 2"),
  ]
  terms = terms_of(usual_credit, amendments, [1])
  expect outcomes_in(terms) == ["refused", "applied", "earlier_left_out"]
  expect texts_in(terms) == ["1. INVOICE", "2. PERMIT"]
}

test "a refused amendment of other fields, or of none, doesn't stop a name" {
  first = amendment(1, each(":45B:/REPALL/ROBUSTA", ":33B:USD1,\n:72Z:THANKS", ":23S:CANCEL", ""))
  terms = terms_of(usual_credit, [first, amendment(2, ":46B:/DELETE/ITEM 2")], [1])
  expect outcomes_in(terms) == ["refused", "applied"] and texts_in(terms) == [invoice, weight]
}
