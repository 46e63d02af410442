// An addition at the end of a field may have been meant for a gap that's left in a clause.

import ./amending {
  amended, bills_2, counted, credit_with, fumigation_3, held, invoice_1, reason_in, terms_after,
  texts_in,
}

const documents = "{invoice_1}\n{bills_2}\n{fumigation_3}"

test "a replacement that would be stranded at the end holds its amendment back" {
  (instructions, addition) = each(
    (
      "/DELETE/FREIGHT COLLECT\n/DELETE/3 ORIGINALS\n/ADD/FREIGHT PREPAID\n/ADD/2 ORIGINALS",
      "FREIGHT PREPAID",
    ),
    ("/ADD/FREIGHT PREPAID\n/DELETE/FREIGHT COLLECT", "FREIGHT PREPAID"),
    ("/DELETE/FREIGHT COLLECT\n/ADD/30. APRIL", "30. APRIL"),
  )
  expect held(instructions, :unclear, documents).contains("\"{addition}\"")
}

test "clauses with the next numbers may be added beside a gap" {
  additions = "/ADD/4. PACKING LIST IN 2 ORIGINALS\n5. WEIGHT NOTE IN 1 ORIGINAL"
  expect counted(amended(credit_with(documents), ":46B:/DELETE/AND 2 COPIES\n{additions}"))
    == ["1: 3 and 0", "2: set and 0", "3: 1 and 0", "4: 2 and 0", "5: 1 and 0"]
}

test "a clause may be added beside a gap with the number of one that's removed whole" {
  removals = "/DELETE/AND 2 COPIES\n/DELETE/3. FUMIGATION CERTIFICATE IN 1 ORIGINAL"
  addition = "3. PHYTOSANITARY CERTIFICATE IN 2 ORIGINALS"
  terms = amended(credit_with(documents), ":46B:{removals}\n/ADD/{addition}")
  expect counted(terms) == ["1: 3 and 0", "2: set and 0", "3: 2 and 0"]
  expect texts_in(terms)[2] == addition
}

test "a plus clause may be added beside a gap, unless it begins with a figure" {
  credit = credit_with(goods: "+320 BAGS AT ICE MAY PLUS 5 CENTS PER LB\n+SIDAMO GRADE 2")
  terms = terms_after(credit, [":45B:/DELETE/PLUS 5 CENTS\n/ADD/+10 CENTS"])
  expect reason_in(terms, :unclear, credit).contains(`"+10 CENTS"`)
  expect texts_in(amended(credit, ":45B:/DELETE/PLUS 5 CENTS\n/ADD/+PACKED IN JUTE"), "45A")
    == ["+320 BAGS AT ICE MAY PER LB", "+SIDAMO GRADE 2", "+PACKED IN JUTE"]
}
