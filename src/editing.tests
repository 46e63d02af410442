// What an amendment's removals and additions do to the words of a field.

import ../tests/amending { amended, applied, clauses_in, credit_with, held }
import ./clause { Revision, Source }

const documents = "1. INVOICE IN 3 COPIES\n2. PACKING LIST IN 2\nCOPIES, SIGNED.\n3. WEIGHT NOTE."

test "added clauses go at the end, and /REPALL/ leaves only its own" {
  expect applied("/ADD/2. B\n3. C\n/ADD/D", "1. A") == ["1. A", "2. B", "3. C", "D"]
  expect applied("/REPALL/+A\n+B", documents) == ["+A", "+B"]
}

test "a clause with no words left is gone, and the others keep their numbers" {
  instructions = each("/DELETE/2. B C.", "/DELETE/B C", "/DELETE/C\n/DELETE/B")
  expect applied(instructions, "1. A\n2. B C.\n3. D") == ["1. A", "3. D"]
  expect applied("/DELETE/+A\n+C", "+A\n+B\n+C") == ["+B"]
}

test "a deletion closes its gap without joining words" {
  expect applied("/DELETE/B", "+A B C") == ["+A C"]
  expect applied("/DELETE/B", "+A B, C") == ["+A, C"]
  expect applied("/DELETE/+A\n/DELETE/C", "+A B C") == ["+B"]
  expect applied("/DELETE/,", "+A,B") == ["+A B"]
  expect applied("/DELETE/,\n/ADD/AND", "+A,B") == ["+A AND B"]
}

test "a replacement takes the removed wording's place, and is recorded" {
  clauses =
    clauses_in(amended(credit_with(documents), ":46B:/DELETE/IN 2 COPIES\n/ADD/IN 1 ORIGINAL"))
  expect clauses[1].text == "2. PACKING LIST IN 1 ORIGINAL, SIGNED."
  expect clauses[1].source.amendment is none
  source = Source { amendment: 1, tag: "46B", pages: [1] }
  expect clauses[1].revisions
    == [Revision { source, removed: "IN 2\nCOPIES", added: "IN 1 ORIGINAL" }]
  expect clauses[0].revisions.is_empty() and clauses[2].revisions.is_empty()
}

test "wording is looked for in the text as it stood before the amendment" {
  expect applied("/ADD/+A B C\n/DELETE/+A B", "+A B") == ["+A B C"]
  expect applied("/DELETE/A\n/ADD/B\n/DELETE/B\n/ADD/A", "+A TO B") == ["+B TO A"]
  _ = held("/ADD/+B\n/DELETE/B", :wording_not_found, "+A")
  _ = held("/DELETE/+A B\n/DELETE/B", :wording_ambiguous, "+A B\n+B")
}

test "wording that doesn't identify one place is held back" {
  expect held("/DELETE/COPIES", :wording_ambiguous, documents)
    == `field 46B removes "COPIES", which is in more than one place`
  _ = held("/DELETE/PASSPORT", :wording_not_found, documents)
  _ = held("/DELETE/2.", :unclear, documents)
  _ = held("/DELETE/INVOICE IN\n/DELETE/IN 3", :unclear, documents)
}

test "a grade and a quantity aren't taken for one number" {
  instructions = "/DELETE/240 BAGS\n/ADD/300 BAGS"
  _ = held(instructions, :wording_not_found, "GRADE 2 40 BAGS")
  _ = held(instructions, :unclear, "GRADE 2\n40 BAGS")
}

test "wording that reads as one clause's words and as two clauses is held back" {
  _ = held("/DELETE/A\n+B", :wording_ambiguous, "+A\n+B\n+RECEIPT FOR A + B")
  expect applied("/DELETE/A\n+ B\n/ADD/X", "+A + B\n+C + B") == ["+X", "+C + B"]
}
