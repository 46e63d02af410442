import ../tests/amending { lines_of }
import ./clause { Revision, Source, split_clauses }
import ./page { Field }

const documents = "1. INVOICE IN 3 COPIES\n2. PACKING LIST IN 2\nCOPIES, SIGNED.\n3. WEIGHT NOTE."

fn reworded(text: Str, instructions: Str) -> List<Clause> {
  clauses = split_clauses(lines_of(text), none, "46A")
  field = Field { tag: "46B", lines: lines_of(instructions) }
  reword(clauses, Rewording.read(field, 1, clauses)).clauses
}

// Puts | between clauses.
fn after(text: Str, instructions: Str) -> Text {
  reworded(text, instructions).map(clause => clause.text()).join("|")
}

test "added clauses go at the end, and /REPALL/ leaves only its own" {
  expect after("1. A", "/ADD/2. B\n3. C\n/ADD/D") == "1. A|2. B|3. C|D"
  expect after(documents, "/REPALL/+A\n+B") == "+A|+B"
}

test "a clause with no words left is gone, and the others keep their numbers" {
  instructions = each("/DELETE/2. B C.", "/DELETE/B C", "/DELETE/C\n/DELETE/B")
  expect after("1. A\n2. B C.\n3. D", instructions) == "1. A|3. D"
  expect after("+A\n+B\n+C", "/DELETE/+A\n+C") == "+B"
}

test "a deletion closes its gap without joining words" {
  expect after("+A B C", "/DELETE/B") == "+A C"
  expect after("+A B, C", "/DELETE/B") == "+A, C"
  expect after("+A B C", "/DELETE/+A\n/DELETE/C") == "+B"
  expect after("+A,B", "/DELETE/,") == "+A B"
  expect after("+A,B", "/DELETE/,\n/ADD/AND") == "+A AND B"
}

test "a replacement takes the removed wording's place, and is recorded" {
  clauses = reworded(documents, "/DELETE/IN 2 COPIES\n/ADD/IN 1 ORIGINAL")
  expect clauses[1].text() == "2. PACKING LIST IN 1 ORIGINAL, SIGNED."
  expect clauses[1].source.amendment is none
  source = Source { amendment: 1, tag: "46B", pages: [1] }
  expect clauses[1].revisions
    == [Revision { source, removed: "IN 2\nCOPIES", added: "IN 1 ORIGINAL" }]
  expect clauses[0].revisions.is_empty() and clauses[2].revisions.is_empty()
}

test "an addition with a label is a replacement only for the same clause" {
  expect after("1. A B\n2. C", "/DELETE/1. A\n/ADD/1. X") == "1. X B|2. C"
  expect after("1. A B\n2. C", "/DELETE/1. A B\n/ADD/3. X") == "2. C|3. X"
  expect after("+A B\n+C", "/DELETE/B\n/ADD/+X") == "+A|+C|+X"
  expect after("+A IN (3) COPIES", "/DELETE/(3) COPIES\n/ADD/(2) COPIES") == "+A IN (2) COPIES"
  expect after("1.A\n2.3/3 SET", "/DELETE/3/3\n/ADD/2/3") == "1.A|2.2/3 SET"
}

test "wording is looked for in the text as it stood before the amendment" {
  expect after("+A B", "/ADD/+A B C\n/DELETE/+A B") == "+A B C"
  expect after("+A TO B", "/DELETE/A\n/ADD/B\n/DELETE/B\n/ADD/A") == "+B TO A"
  expect after("+A", "/ADD/+B\n/DELETE/B") fails Hold { kind: :wording_not_found, .. }
  expect after("+A B\n+B", "/DELETE/+A B\n/DELETE/B") fails Hold { kind: :wording_ambiguous, .. }
}

test "wording that doesn't identify one place is held back" {
  expect after(documents, "/DELETE/COPIES") fails Hold {
    reason: `field 46B removes "COPIES", which is in more than one place`,
    ..,
  }

  expect after(documents, "/DELETE/PASSPORT") fails Hold { kind: :wording_not_found, .. }
  expect after(documents, "/DELETE/2.") fails Hold { kind: :unclear, .. }
  expect after(documents, "/DELETE/INVOICE IN\n/DELETE/IN 3") fails Hold { kind: :unclear, .. }
}

test "a grade and a quantity aren't taken for one number" {
  instructions = "/DELETE/240 BAGS\n/ADD/300 BAGS"
  expect after("GRADE 2 40 BAGS", instructions) fails Hold { kind: :wording_not_found, .. }
  expect after("GRADE 2\n40 BAGS", instructions) fails Hold { kind: :unclear, .. }
}

test "a label isn't taken for part of a number" {
  expect after("1. 5 PCT", "/DELETE/1.5 PCT") fails Hold { kind: :wording_not_found, .. }
  (credit, removal) = (each("2.3/3 SET", "2. 3/3 SET"), each("2.3/3 SET", "2. 3/3 SET"))
  expect after("1.A\n{credit}", "/DELETE/{removal}") == "1.A"
}

test "a cut doesn't run a label into a number" {
  expect after("1.THREE HUNDRED BAGS", "/DELETE/THREE HUNDRED\n/ADD/300") == "1. 300 BAGS"
  expect after("1.ABOUT 5 PCT", "/DELETE/ABOUT") == "1. 5 PCT"
  expect after("1/A 3 SETS", "/DELETE/A") == "1/ 3 SETS"
}

test "a figure at the start of some wording is removed and replaced with the rest" {
  expect after("(320) BAGS OF COFFEE", "/DELETE/(320) BAGS\n/ADD/(360) BAGS")
    == "(360) BAGS OF COFFEE"
  expect after("+60-KG JUTE BAGS\n+FOB", "/DELETE/60-KG\n/ADD/30-KG") == "+30-KG JUTE BAGS|+FOB"
  expect after("+60-KG JUTE BAGS\n+FOB", "/DELETE/60-KG") == "+JUTE BAGS|+FOB"
  expect after("+SAMPLE BY 15 MARCH TO BUYER", "/DELETE/15 MARCH\n/ADD/30-APR-2027")
    == "+SAMPLE BY 30-APR-2027 TO BUYER"
}

test "a number in the field's own style is a label, even on its own" {
  style = each("(N) ", "N-", "N/")
  (one, two, nine) = (style.replace("N", "1"), style.replace("N", "2"), style.replace("N", "9"))
  issued = "{one}A\n{two}B C"
  expect after(issued, "/DELETE/{two}B\n/ADD/{two}X") == "{one}A|{two}X C"
  expect after(issued, "/DELETE/B C\n/ADD/{nine}X") == "{one}A|{nine}X"
  expect after(issued, "/DELETE/C\n/ADD/{nine}X") fails Hold { kind: :unclear, .. }
  expect reworded("+A", "/REPALL/{one}X\n/ADD/{two}Y").map(clause => clause.number) == [1, 2]
}

test "a line that begins like a label doesn't split the wording of a replacement" {
  expect after("+INVOICE IN 1 ORIGINAL + 2 COPIES", "/DELETE/1 ORIGINAL\n+ 2 COPIES\n/ADD/3 FOLD")
    == "+INVOICE IN 3 FOLD"
  expect after("+NOTE SHOWING WEIGHT\n+B", "/DELETE/WEIGHT\n/ADD/BOTH:\n1) GROSS\n2) NET")
    == "+NOTE SHOWING BOTH:\n1) GROSS\n2) NET|+B"
}

test "wording that reads as one clause's words and as two clauses is held back" {
  expect after("+A\n+B\n+RECEIPT FOR A + B", "/DELETE/A\n+B") fails Hold {
    kind: :wording_ambiguous,
    ..,
  }

  expect after("+A + B\n+C + B", "/DELETE/A\n+ B\n/ADD/X") == "+X|+C + B"
}

test "a line with the field's own kind of label still begins a new clause" {
  expect after("+A B C", "/DELETE/B\n/ADD/X\n+Y") == "+A X C|+Y"
}

test "a replacement for a clause's first words may repeat the clause's number" {
  instructions = "/DELETE/INVOICE IN 3 COPIES\n/ADD/1. INVOICE IN 4 COPIES"
  expect after("1. INVOICE IN 3 COPIES SHOWING FOB\n2. B", instructions)
    == "1. INVOICE IN 4 COPIES SHOWING FOB|2. B"
}

test "beside a gap, each addition has to be plainly a new clause" {
  (issued, additions) = each(
    ("A B", "+X"),
    ("1. A B\n5. C", "2. X"),
    ("1. A B\n2. C", "1. X"),
    ("1. A B\n2. C", "3) X"),
    ("1. A B\n2. C", "+X"),
    ("1. A B\n2. C", "3. X\n5. Y"),
    ("1. A B\n2. C", "3. X\n/ADD/3. Y"),
    ("1. A B\n2. C", "4. X\n/ADD/3. Y"),
    ("1. A B\n2. C", "2. X\n/DELETE/C\n/ADD/D"),
    ("+A B", "+1. X"),
    ("+A B", "+(3) X"),
    ("+A B", "+\n10 X"),
  )
  expect after(issued, "/ADD/{additions}\n/DELETE/B") fails Hold { kind: :unclear, .. }
}

test "a number may follow the highest, even if that clause goes" {
  expect after("1. A B\n5. C", "/DELETE/B\n/DELETE/C\n/ADD/6. X\n/ADD/5. Y\n/ADD/7. Z")
    == "1. A|6. X|5. Y|7. Z"
}

test "there's no gap unless a clause both loses words and keeps some" {
  expect after("+A B.\n+C", "/DELETE/A\n/DELETE/B\n/ADD/X") == "+C|X"
  expect after("+A, B", "/ADD/X\n/DELETE/,") == "+A B|X"
  expect after("+A B", "/ADD/X\n/DELETE/A\n/ADD/C\n/DELETE/B") == "+C|X"
}

test "only the field's next number keeps a figure from replacing another" {
  issued = "1. A IN (2) COPIES\n5. B"
  expect after(issued, "/DELETE/(2)\n/ADD/(3)") == "1. A IN (3) COPIES|5. B"
  expect after(issued, "/DELETE/(2)\n/ADD/(6)") fails Hold { kind: :unclear, .. }
  expect after(issued, "/DELETE/1. A\n/ADD/1. (6) X") == "1. (6) X IN (2) COPIES|5. B"
  expect after("(1) A IN (2) COPIES\n(2) B", "/DELETE/(2) COPIES\n/ADD/(3) COPIES")
    == "(1) A IN (3) COPIES|(2) B"
}

test "an added clause can't share its number with another" {
  instructions = each(
    "/ADD/2. X",
    "/ADD/2) X",
    "/ADD/+2. X",
    "/ADD/2. X\n/DELETE/B\n/ADD/C",
    "/DELETE/A\n/DELETE/B\n/ADD/2. Y\n/ADD/2. X",
    "/REPALL/2. Y\n/ADD/2. X",
  )
  expect after("1. A\n2. B", instructions) fails Hold { kind: :unclear, .. }
}

test "a number is free once its clause goes, and the credit's own repeats hold nothing back" {
  expect after("1. A\n2. B", "/ADD/1. X\n/DELETE/A") == "2. B|1. X"
  expect after("1. A\n2. B", "/REPALL/1. X") == "1. X"
  expect after("+1. A\n+1. B", "/ADD/+X\n+Y") == "+1. A|+1. B|+X|+Y"
}
