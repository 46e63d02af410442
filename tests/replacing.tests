// An amendment that quotes part of a clause and gives its replacement has to come to the same as
// replacing that text by hand, whatever the two wordings look like.

import ./amending {
  applied, bills_2, clauses_in, credit_with, fumigation_3, goods_after, held, invoice_1,
  is_as_issued, terms_for_goods,
}
import ./drawing { ClauseCount, Figure, any_numbering, field_with, label }
import ./plain { one_line }

// All but the first two begin like a label.
table Form | pattern: Str {
  words    | "ABOUT # BAGS"
  figures  | "# BAGS"
  brackets | "(#) BAGS"
  hyphen   | "#-KG"
  date     | "#-APR-2027"
  slash    | "#/MONTH"
}

data Wording { form: Form, figure: Figure }

fn Wording.text(self) -> Text { @form.pattern.replace("#", "{@figure}") }

test "a replacement changes just the wording that it quotes" (removed: Wording, added: Wording) {
  style = each("", "+", "#. ", "#) ", "+#. ")
  clause = each("@ IN JUTE", "PACKED @ IN JUTE", "PACKED @")
  issued = field_with(style, clause.replace("@", removed.text()))

  // A field that opens with "(1)" is numbered, and a label stays with its clause.
  if issued[0].starts_with("(1)") {
    expect goods_after(issued, "/DELETE/(1) BAGS\n/ADD/SACKS") == ["(1) SACKS IN JUTE"]
    expect goods_after(issued, "/DELETE/(1) BAGS") == ["(1) IN JUTE"]
    return
  }

  // After clauses 1 and 2, "(3) BAGS" may be a clause of its own.
  instructions = "/DELETE/{removed.text()}\n/ADD/{added.text()}"
  if issued.size == 2
      and style != "+"
      and added.figure == 3
      and added.form is not :words | :figures {
    expect terms_for_goods(issued.join("\n"), [":45B:{instructions}"]).amendments[0].hold?.kind
      == :unclear
  } else {
    expect goods_after(issued, instructions) == field_with(style, clause.replace("@", added.text()))
  }

  expect goods_after(issued, "/DELETE/{removed.text()}")
    == field_with(style, one_line(clause.replace("@", "")))
}

// Puts a line break in place of each space that's chosen.
fn wrapped(text: Str, breaks: [Bool]) -> Text {
  var lines = ""
  for at, word in text.words().list() {
    if at > 0 {
      lines += if breaks.get(at - 1) == true { "\n" } else { " " }
    }

    lines += word
  }

  lines
}

test "it doesn't matter where a replacement is wrapped" (first: [Bool; 6], second: [Bool; 6]) {
  style = each("", "+", "#. ", "#) ")
  (old_mark, new_mark) = (each("+", "#.", "#)", "(#)"), each("+", "#.", "#)", "(#)"))
  removed = "A {label(old_mark, 1)} B {label(old_mark, 2)} C"
  added = "X {label(new_mark, 1)} Y {label(new_mark, 2)} Z"

  // An added line that begins with one of the field's own labels is a new clause.
  new_lines = if new_mark == style.trim() { added } else { wrapped(added, second) }
  instructions = "/DELETE/{wrapped(removed, first)}\n/ADD/{new_lines}"
  expect goods_after(field_with(style, "PACKED {removed} IN JUTE"), instructions)
    == field_with(style, "PACKED {added} IN JUTE")
}

// The bank means to remove some words, and to add a clause with the next number.
test "a new clause never lands inside another, whatever its label" (count: ClauseCount) {
  style = each("#. ", "#) ", "(#) ", "#- ", "+#. ")
  added = label(each("", "+") + any_numbering(), count + 1) + "SAMPLE"
  removed = each("JUTE", "JUTE + 2 LINERS", "+ 2 LINERS", "LOT0 IN JUTE + 2 LINERS")
  clauses = List.filled_by(count, at => "{label(style, at + 1)}LOT{at}")
  issued = clauses.join("\n").replace("LOT0", "LOT0 IN JUTE + 2 LINERS")

  terms = terms_for_goods(issued, [":45B:/DELETE/{removed}\n/ADD/{added}"])
  if terms.amendments[0].hold is some(hold) {
    expect not added.starts_with(label(style, count + 1)) or removed.starts_with("+")
    expect hold.reason.contains("\"{added}\"")
    expect is_as_issued(terms, credit_with(goods: issued))
  } else {
    expect clauses_in(terms, "45A").last()?.text == added
  }
}

test "a new document with another style of label doesn't land inside the invoice's clause" {
  addition = "(4) PACKING LIST IN 2 ORIGINALS"
  expect held(
    "/DELETE/AND 2 COPIES\n/ADD/{addition}",
    :unclear,
    "{invoice_1}\n{bills_2}\n{fumigation_3}",
  ).contains("\"{addition}\"")
}

test "an addition with a label is a replacement only for the same clause" {
  expect applied("/DELETE/1. A\n/ADD/1. X", "1. A B\n2. C") == ["1. X B", "2. C"]
  expect applied("/DELETE/1. A B\n/ADD/3. X", "1. A B\n2. C") == ["2. C", "3. X"]
  expect applied("/DELETE/B\n/ADD/+X", "+A B\n+C") == ["+A", "+C", "+X"]
  expect applied("/DELETE/(3) COPIES\n/ADD/(2) COPIES", "+A IN (3) COPIES") == ["+A IN (2) COPIES"]
  expect applied("/DELETE/3/3\n/ADD/2/3", "1.A\n2.3/3 SET") == ["1.A", "2.2/3 SET"]
}

test "a replacement for a clause's first words may repeat the clause's number" {
  instructions = "/DELETE/INVOICE IN 3 COPIES\n/ADD/1. INVOICE IN 4 COPIES"
  expect applied(instructions, "1. INVOICE IN 3 COPIES SHOWING FOB\n2. B")
    == ["1. INVOICE IN 4 COPIES SHOWING FOB", "2. B"]
}

test "a line that begins like a label doesn't split the wording of a replacement" {
  expect applied("/DELETE/1 ORIGINAL\n+ 2 COPIES\n/ADD/3 FOLD", "+INVOICE IN 1 ORIGINAL + 2 COPIES")
    == ["+INVOICE IN 3 FOLD"]
  expect applied("/DELETE/WEIGHT\n/ADD/BOTH:\n1) GROSS\n2) NET", "+NOTE SHOWING WEIGHT\n+B")
    == ["+NOTE SHOWING BOTH:\n1) GROSS\n2) NET", "+B"]
}

test "only the field's next number keeps a figure from replacing another" {
  issued = "1. A IN (2) COPIES\n5. B"
  expect applied("/DELETE/(2)\n/ADD/(3)", issued) == ["1. A IN (3) COPIES", "5. B"]
  _ = held("/DELETE/(2)\n/ADD/(6)", :unclear, issued)
  expect applied("/DELETE/1. A\n/ADD/1. (6) X", issued) == ["1. (6) X IN (2) COPIES", "5. B"]
  expect applied("/DELETE/(2) COPIES\n/ADD/(3) COPIES", "(1) A IN (2) COPIES\n(2) B")
    == ["(1) A IN (3) COPIES", "(2) B"]
}
