import ./clause { Source }

const openings: List<Text> = ["", "+", "+2. ", "1. ", "2.", "3) ", "(4) ", "5- ", "100. ", "A) "]

type Pick = Int where 0 <= it < 10

test "both ways of asking about a style agree" (picks: List<Pick>, asked: Pick) {
  source = Source { amendment: none, tag: "46A", pages: [1] }
  clauses = picks.map(pick => Clause { label: openings[pick], body: "VISA", source })
  line = "{openings[asked]}PERMIT"
  expect has_style(clauses, line)
    == (read_label(line) is some(label) and styles_in(clauses).has(label.style()))
}
