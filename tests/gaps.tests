// An addition at the end of a field may have been meant for a gap that's left in a clause.

import random
import ./amending {
  amended, applied, bills_2, clauses_in, counted, credit_with, four_documents, fumigation_3, held,
  invoice_1, is_as_issued, reason_in, terms_after, terms_for_goods, texts_in,
}
import ./drawing { Figure, field_with, label }

const documents = "{invoice_1}\n{bills_2}\n{fumigation_3}"

test "a replacement that would be stranded at the end holds its amendment back" {
  (instructions, addition) = each(
    (
      "/DELETE/FREIGHT COLLECT\n/DELETE/3 ORIGINALS\n/ADD/FREIGHT PREPAID\n/ADD/2 ORIGINALS",
      "FREIGHT PREPAID",
    ),
    ("/ADD/FREIGHT PREPAID\n/DELETE/FREIGHT COLLECT", "FREIGHT PREPAID"),
    ("/DELETE/FREIGHT COLLECT\n/ADD/30. APRIL", "30. APRIL"),
  )
  expect held(instructions, :unclear, documents).contains("\"{addition}\"")
}

test "clauses with the next numbers may be added beside a gap" {
  additions = "/ADD/4. PACKING LIST IN 2 ORIGINALS\n5. WEIGHT NOTE IN 1 ORIGINAL"
  expect counted(amended(credit_with(documents), ":46B:/DELETE/AND 2 COPIES\n{additions}"))
    == ["1: 3 and 0", "2: set and 0", "3: 1 and 0", "4: 2 and 0", "5: 1 and 0"]
}

test "a clause may be added beside a gap with the number of one that's removed whole" {
  removals = "/DELETE/AND 2 COPIES\n/DELETE/3. FUMIGATION CERTIFICATE IN 1 ORIGINAL"
  addition = "3. PHYTOSANITARY CERTIFICATE IN 2 ORIGINALS"
  terms = amended(credit_with(documents), ":46B:{removals}\n/ADD/{addition}")
  expect counted(terms) == ["1: 3 and 0", "2: set and 0", "3: 2 and 0"]
  expect texts_in(terms)[2] == addition
}

test "a plus clause may be added beside a gap, unless it begins with a figure" {
  credit = credit_with(goods: "+320 BAGS AT ICE MAY PLUS 5 CENTS PER LB\n+SIDAMO GRADE 2")
  terms = terms_after(credit, [":45B:/DELETE/PLUS 5 CENTS\n/ADD/+10 CENTS"])
  expect reason_in(terms, :unclear, credit).contains(`"+10 CENTS"`)
  expect texts_in(amended(credit, ":45B:/DELETE/PLUS 5 CENTS\n/ADD/+PACKED IN JUTE"), "45A")
    == ["+320 BAGS AT ICE MAY PER LB", "+SIDAMO GRADE 2", "+PACKED IN JUTE"]
}

test "beside a gap, each addition has to be plainly a new clause" {
  (issued, additions) = each(
    ("A B", "+X"),
    ("1. A B\n5. C", "2. X"),
    ("1. A B\n2. C", "1. X"),
    ("1. A B\n2. C", "3) X"),
    ("1. A B\n2. C", "+X"),
    ("1. A B\n2. C", "3. X\n5. Y"),
    ("1. A B\n2. C", "3. X\n/ADD/3. Y"),
    ("1. A B\n2. C", "4. X\n/ADD/3. Y"),
    ("1. A B\n2. C", "2. X\n/DELETE/C\n/ADD/D"),
    ("+A B", "+1. X"),
    ("+A B", "+(3) X"),
    ("+A B", "+\n10 X"),
  )
  _ = held("/ADD/{additions}\n/DELETE/B", :unclear, issued)
}

test "a number may follow the highest, even if that clause goes" {
  expect applied("/DELETE/B\n/DELETE/C\n/ADD/6. X\n/ADD/5. Y\n/ADD/7. Z", "1. A B\n5. C")
    == ["1. A", "6. X", "5. Y", "7. Z"]
}

test "there's no gap unless a clause both loses words and keeps some" {
  expect applied("/DELETE/A\n/DELETE/B\n/ADD/X", "+A B.\n+C") == ["+C", "X"]
  expect applied("/ADD/X\n/DELETE/,", "+A, B") == ["+A B", "X"]
  expect applied("/ADD/X\n/DELETE/A\n/ADD/C\n/DELETE/B", "+A B") == ["+C", "X"]
}

test "beside a gap, a number can't count on a line that was cut out of a replacement" {
  expect held(
    "/DELETE/3 ORIGINALS\n/ADD/2 ORIGINALS\n4. VISA\n/DELETE/WEIGHT\n/ADD/5. PERMIT",
    :unclear,
  ).contains(`"5. PERMIT", which isn't plainly a new clause`)
  expect applied("/DELETE/ITEM 1\n/ADD/1. BILL\n4. VISA\n/DELETE/WEIGHT\n/ADD/5. PERMIT").size == 5
}

test "a removal from a named clause may leave a gap" {
  expect held("/DELETE/IN ITEM 1: AND 2 COPIES\n/ADD/30. APRIL", :unclear, four_documents)
    .contains(`"30. APRIL", which isn't plainly a new clause`)
}

// The bank means to replace two wordings, but may give its four instructions in any order. Nothing
// may come of that but a hold, or the same clauses with new words in them.
test "a replacement never becomes a clause of its own" (figure: Figure, seed: u64) {
  style = each("", "+", "#. ", "#) ", "(#) ", "+#. ")
  form = each("END OF MAY", "# CENTS", "+# CENTS", "+ (#) BAGS", "#. APRIL", "#) APRIL", "#-KG")

  // A label with the next number, which is 3, can't be told from a new clause's.
  added = label(form, if figure == 3 { 30 } else { figure })
  var instructions: List<Text> = ["/DELETE/RED", "/ADD/{added}", "/DELETE/JUTE", "/ADD/SISAL"]
  if each(true, false) { instructions.truncate(2) }
  var rng = random.new(seed)
  rng.shuffle(edit instructions)

  issued = field_with(style, "PACKED RED IN JUTE").join("\n")
  terms = terms_for_goods(issued, [":45B:{instructions.join("\n")}"])
  if terms.amendments[0].hold is some(hold) {
    expect hold.reason.contains("\"{added}\"") or hold.reason.contains("\"SISAL\"")
    expect is_as_issued(terms, credit_with(goods: issued))
  } else {
    expect clauses_in(terms, "45A").all(clause => clause.source.amendment is none)
    expect clauses_in(terms, "45A").last()?.text.contains(added) == true
  }
}
