import ../tests/amending {
  amendment, clauses_in, credit_with, outcomes_in, terms_after, terms_of, texts_in,
}

const credit = credit_with("1. INVOICE IN 2 ORIGINALS\n2. A VISA")

test "amendments apply in the order of their numbers, and counts follow the new wording" {
  first = amendment(1, ":46B:/DELETE/2 ORIGINALS\n/ADD/3 ORIGINALS")
  second = amendment(2, ":46B:/DELETE/3 ORIGINALS\n/ADD/1 ORIGINAL AND 4 COPIES")
  terms = terms_of(credit, [second, first])
  expect outcomes_in(terms) == ["applied", "applied"]
  [changed, visa] = clauses_in(terms) else panic("there are two clauses")
  expect changed.counts == Counts { originals: 1, copies: 4 }
  expect changed.revisions.map(revision => revision.source.amendment) == [1, 2]
  expect visa.text == "2. A VISA" and visa.counts is none
}

test "an increase that arrives twice counts once, and the tolerance follows it" {
  increase = amendment(2, ":32B:USD50,")
  amount = terms_of(credit, [amendment(1, ":39A:10/10"), increase, increase]).key_terms.amount
  expect amount?.value == "100050.00" and amount?.tolerance?.highest == "110055.00"
}

test "an amendment that isn't whole changes nothing, and later ones still apply" {
  terms = terms_of(credit, [
    amendment(1, ":27:1/2\n:32B:USD1,"),
    amendment(3, ":32B:USD2,"),
    amendment(3, ":32B:USD4,"),
    amendment(4, ":32B:USD8,\n:46B:/DELETE/A PASSPORT"),
    amendment(5, ":32B:USD16,"),
  ])
  expect outcomes_in(terms)
    == ["missing_page", "not_received", "conflicting_pages", "wording_not_found", "applied"]
  expect terms.amendments.map(outcome => outcome.status)
    == [:held_back, :held_back, :held_back, :held_back, :applied]
  expect terms.key_terms.amount?.value == "100016.00"
  expect terms.amendments[3].fields[1] == Quotation { tag: "46B", text: "/DELETE/A PASSPORT" }
}

test "an instruction may run on to the amendment's next page" {
  terms = terms_of(credit, [
    amendment(1, ":27:2/2\n:46B:ORIGINALS\n/ADD/3 FOLD\n/ADD/3. PACKING LIST"),
    amendment(1, ":27:1/2\n:46B:/DELETE/2"),
  ])
  expect texts_in(terms) == ["1. INVOICE IN 3 FOLD", "2. A VISA", "3. PACKING LIST"]
  expect clauses_in(terms)[0].revisions[0].source.pages == [1, 2]
  expect clauses_in(terms)[2].source == Source { amendment: 1, tag: "46B", pages: [2] }
}

test "fields are in a credit's order, and one with an unknown tag is kept" {
  terms = terms_after(":99Z:ODD\n{credit}", [":31D:270531ADDIS\n:44E:DJIBOUTI"])
  expect terms.fields.map(field => field.tag)
    == ["31D", "32B", "39A", "44E", "44F", "44C", "45A", "46A", "71D", "78", "99Z"]
  expect terms.fields[10].name is none and terms.fields[10].clauses[0].text == "ODD"
}

test "an applied amendment lists the clauses that it leaves with no words, in the credit's order" {
  terms = terms_of(credit, [
    amendment(1, ":47B:/ADD/+A\nB\n+C\n+D\n+E\n:46B:/DELETE/2 ORIGINALS\n/ADD/3 FOLD"),
    amendment(2, ":47B:/DELETE/C\n/DELETE/B\n/DELETE/A\n:46B:/DELETE/INVOICE IN 3 FOLD"),
    amendment(3, ":47B:/DELETE/D\n:46B:/DELETE/A PASSPORT"),
    amendment(4, ":47B:/REPALL/+F\n:46B:/DELETE/2. A VISA\n/ADD/2. A PERMIT"),
  ])
  expect outcomes_in(terms) == ["applied", "applied", "wording_not_found", "applied"]
  expect terms.amendments.map(outcome => outcome.removed.size) == [0, 3, 0, 0]
  expect terms.amendments[1].removed.map(clause => "{clause.tag} {clause.text}")
    == ["46A 1. INVOICE IN 3 FOLD", "47A +A\nB", "47A +C"]
}
