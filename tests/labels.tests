// Follows wording that may be a label or a figure through an amendment. How one field is split into
// clauses is in src/clause.tests.

import ./amending {
  amended, applied, clauses_in, counted, credit_with, goods_after, goods_in, held, terms_for_goods,
  terms_of,
}
import ./drawing { ClauseCount, Figure, any_numbering, label }
import ./plain { one_line }

test "a date after a plus is replaced whole" {
  credit = credit_with(other_fields: ":47A:+15. MARCH IS THE LAST DAY\n+DOCUMENTS IN ENGLISH")
  conditions = clauses_in(amended(credit, ":47B:/DELETE/15. MARCH\n/ADD/END OF APRIL"), "47A")
  expect conditions.map(clause => clause.text)
    == ["+END OF APRIL IS THE LAST DAY", "+DOCUMENTS IN ENGLISH"]
  expect conditions[0].number is none
}

test "a field's only clause may be numbered (1)" {
  credit = credit_with("(1) INVOICE IN 2 ORIGINALS AND 1 COPY")
  expect counted(terms_of(credit)) == ["1: 2 and 1"]
  expect counted(amended(credit, ":46B:/DELETE/AND 1 COPY\n/ADD/(2) PACKING LIST IN 2 ORIGINALS"))
    == ["1: 2 and 0", "2: 2 and 0"]
  expect clauses_in(amended(credit, ":46B:/DELETE/INVOICE IN 2 ORIGINALS AND 1 COPY")).is_empty()
}

// Whether a field came with the credit, was added to it, or replaced another.
type Arrival = issued | added | replacing

// Returns the credit's goods, and a first amendment after which they're these clauses.
fn arriving(clauses: Str, arrival: Arrival, replaced: Str) -> (Text, Text) {
  match arrival {
    :issued => (clauses, ":44C:270409")
    :added => ("", ":45B:/ADD/{clauses}")
    :replacing => (replaced, ":45B:/REPALL/{clauses}")
  }
}

test "a figure after a plus is wording, if the field isn't numbered" (
  figure: Figure,
  arrival: Arrival,
) {
  numbering = any_numbering()
  removed = "{label(numbering, figure + 1)}MARCH"

  // A list inside a clause doesn't number the field.
  other = each("+COFFEE", "+COFFEE OF\n{label(numbering, 1)}SIDAMO\n{label(numbering, 2)}GUJI")
  clauses = "{other}\n+{removed} AT LATEST"
  numbered = "+{label(numbering, 1)}A\n+{label(numbering, 2)}B"
  (issued, first) = arriving(clauses, arrival, numbered)
  terms = terms_for_goods(issued, [first, ":45B:/DELETE/{removed}\n/ADD/END OF APRIL"])
  expect goods_in(terms) == [one_line(other), "+END OF APRIL AT LATEST"]
}

test "a number after a plus is a label, if the field is numbered that way" (figure: Figure) {
  numbering = any_numbering()
  issued = "+{label(numbering, 1)}A\n+{label(numbering, 2)}B"
  terms = terms_for_goods(issued, [":45B:/ADD/+{label(numbering, figure)}C"])
  if figure <= 2 {
    expect terms.amendments[0].hold?.reason.ends_with("share its number with another clause")
      == true
  } else {
    expect clauses_in(terms, "45A").map(clause => clause.number) == [1, 2, Int(figure)]
  }
}

test "a numbered field has its numbers, however few its clauses" (
  count: ClauseCount,
  arrival: Arrival,
) {
  // "1-A" and "1/A" are left out, since they can't be told from "1-KG" and "1/MONTH".
  style =
    each("", "+", "+ ") + each("#. ", "#.", "#) ", "(#) ", "(#)", "(0#)\n", "#- ", "#/ ", "#.) ")
  numbers = List.filled_by(count, at => at + 1)
  clauses = numbers.map(number => "{label(style, number)}LOT{number}").join("\n")
  (issued, first) = arriving(clauses, arrival, "+A")
  goods = clauses_in(terms_for_goods(issued, [first]), "45A")
  expect goods.map(clause => clause.number else 0) == numbers
  expect goods_in(terms_for_goods(issued, [first, ":45B:/DELETE/LOT1"])).size == count - 1
}

test "a (1) that doesn't open its field is wording" {
  expect goods_in(terms_for_goods("+A", [":45B:/ADD/(1) BAG", ":45B:/DELETE/(1)"])) == ["+A", "BAG"]
  expect goods_after(["+A", "+(1) BAG"], "/DELETE/(1)") == ["+A", "+BAG"]
}

test "a label isn't taken for part of a number" {
  _ = held("/DELETE/1.5 PCT", :wording_not_found, "1. 5 PCT")
  (credit, removal) = (each("2.3/3 SET", "2. 3/3 SET"), each("2.3/3 SET", "2. 3/3 SET"))
  expect applied("/DELETE/{removal}", "1.A\n{credit}") == ["1.A"]
}

test "a cut doesn't run a label into a number" {
  expect applied("/DELETE/THREE HUNDRED\n/ADD/300", "1.THREE HUNDRED BAGS") == ["1. 300 BAGS"]
  expect applied("/DELETE/ABOUT", "1.ABOUT 5 PCT") == ["1. 5 PCT"]
  expect applied("/DELETE/A", "1/A 3 SETS") == ["1/ 3 SETS"]
}

test "a figure at the start of some wording is removed and replaced with the rest" {
  expect applied("/DELETE/(320) BAGS\n/ADD/(360) BAGS", "(320) BAGS OF COFFEE")
    == ["(360) BAGS OF COFFEE"]
  expect applied("/DELETE/60-KG\n/ADD/30-KG", "+60-KG JUTE BAGS\n+FOB")
    == ["+30-KG JUTE BAGS", "+FOB"]
  expect applied("/DELETE/60-KG", "+60-KG JUTE BAGS\n+FOB") == ["+JUTE BAGS", "+FOB"]
  expect applied("/DELETE/15 MARCH\n/ADD/30-APR-2027", "+SAMPLE BY 15 MARCH TO BUYER")
    == ["+SAMPLE BY 30-APR-2027 TO BUYER"]
}

test "a number in the field's own style is a label, even on its own" {
  style = each("(N) ", "N-", "N/")
  (one, two, nine) = (style.replace("N", "1"), style.replace("N", "2"), style.replace("N", "9"))
  issued = "{one}A\n{two}B C"
  expect applied("/DELETE/{two}B\n/ADD/{two}X", issued) == ["{one}A", "{two}X C"]
  expect applied("/DELETE/B C\n/ADD/{nine}X", issued) == ["{one}A", "{nine}X"]
  _ = held("/DELETE/C\n/ADD/{nine}X", :unclear, issued)
  terms = amended(credit_with("+A"), ":46B:/REPALL/{one}X\n/ADD/{two}Y")
  expect clauses_in(terms).map(clause => clause.number) == [1, 2]
}
