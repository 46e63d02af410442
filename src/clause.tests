import ../tests/amending { lines_of }

fn clauses_of(text: Str) -> List<Clause> { split_clauses(lines_of(text), none, "46A") }

// Puts | between clauses.
fn split(text: Str) -> Text { clauses_of(text).map(clause => clause.text()).join("|") }

test "each way of numbering separates clauses" {
  style = each(
    "N. ",
    "N.",
    "N) ",
    "(N) ",
    "N- ",
    "N/ ",
    "N-",
    "N/",
    "N.) ",
    "0N.",
    "+N) ",
    "+ N. ",
    "  N. ",
  )
  (first, second) = (style.replace("N", "1"), style.replace("N", "2"))
  clauses = clauses_of("{first}INVOICE\nIN 2 ORIGINALS\n{second}PACKING LIST")
  expect clauses.map(clause => clause.label) == [first, second]
  expect clauses.map(clause => clause.number) == [1, 2]
  expect clauses.map(clause => clause.body) == ["INVOICE\nIN 2 ORIGINALS", "PACKING LIST"]
}

expect split("") == ""
expect split("+A\n+3/3 SET\n+2 COPIES") == "+A|+3/3 SET|+2 COPIES"
expect split("AS FOLLOWS:\n1. A\n2. B") == "AS FOLLOWS:|1. A|2. B"
expect split("7. A\n9. B\n10. C") == "7. A|9. B|10. C"
expect split("1.\nA\n2.\nB") == "1.\nA|2.\nB"
expect split("1.A\n2.3/3 SET\n3.2 COPIES") == "1.A|2.3/3 SET|3.2 COPIES"

test "a wrapped line or an inner list doesn't begin a clause" {
  inside = each(
    "MOISTURE\n2.5 PCT",
    "PLUS\n2/3 SET",
    "PER ARTICLE\n14. AND SO ON",
    "PER ARTICLE\n2.",
    "STATING\n1) ONE\n2) TWO",
    "STATING\n+ONE",
    "DATED\n2.1.2027",
  )
  expect split("1. A {inside}\n2. B") == "1. A {inside}|2. B"
}

expect split("1. A PER UCP\n600. AND SO ON") == "1. A PER UCP\n600. AND SO ON"
expect split("(1) A IN TWO\n(2) COPIES\n(2) B") == "(1) A IN TWO\n(2) COPIES|(2) B"
expect split("+A\n+/-5 PCT TEL\n+251 11 555 0100\n+B") == "+A\n+/-5 PCT TEL\n+251 11 555 0100|+B"
expect split("PER ARTICLE\n14. AND SO ON") == "PER ARTICLE\n14. AND SO ON"

test "a figure isn't a label unless the clauses are numbered that way" {
  wording = each("(3) ORIGINAL INVOICES", "1-KG SAMPLE", "30/APR")
  expect clauses_of(wording)[0].body == wording
  expect clauses_of("+{wording}\n+B").map(clause => clause.body) == [wording, "B"]
  expect split("{wording}\n+A\n+B") == "{wording}|+A|+B"
}

test "a clause that runs over a page names both pages" {
  lines = [("+A", 1), ("+B", 1), ("MORE", 2), ("+C", 2)].map(((text, page)) => Line { text, page })
  expect split_clauses(lines, 4, "46B").map(clause => clause.source) == [
    Source { amendment: 4, tag: "46B", pages: [1] },
    Source { amendment: 4, tag: "46B", pages: [1, 2] },
    Source { amendment: 4, tag: "46B", pages: [2] },
  ]
}

test "the clauses, put back together, are the field" (starts: List<(u8, Text)>) {
  labels = ["", "+", "1.", "2. ", "3.", "2)", "(1)", "+2-", " 9/"]
  lines = starts.map(((pick, text)) => Line { text: labels[pick % 9] + text, page: 1 })
  clauses = split_clauses(lines, none, "46A")
  expect clauses.map(clause => clause.text()).join("\n") == lines.map(line => line.text).join("\n")
}
