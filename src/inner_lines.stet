// Finds lines inside a clause that may be clauses of their own, which the bank labeled oddly.
//
// There are two searches, since their mistakes cost different things. A name takes a whole clause
// unseen, so anything that looks labeled is a doubt, even "2.5 PCT". An addition takes nothing
// away, and holding it back for each such figure would stop much ordinary wording.

import ./clause { Clause }
import ./counts { is_only_count }
import ./labels { Label, apparent_label, find_labels, read_label }

// A line of the clause at `index`, whose label is at `start` in that clause's body.
pub data InnerLine { index: Int, start: Int, label: Label, text: Text }

// The search for names. It returns each line that begins like a label, but wasn't read as its
// clause's number. That may be the first line of a clause that has none.
pub fn lines_that_look_labeled(clauses: [Clause]) -> List<InnerLine> {
  var found = List<InnerLine>()
  for index, clause in clauses {
    if clause.number is not none and not clause.body.has('\n') { continue }
    text = clause.text()
    lines = text.lines()
    push_lines(edit found, index, clause, lines, at => {
      if at == 0 and clause.number is not none { none } else { apparent_label(lines[at]) }
    })
  }

  found
}

// The search for additions. It returns each later line that begins with a label. "TWO (2) COPIES"
// has none wherever it's wrapped, but "GRADE TWO" may end a clause above "(2) WEIGHT NOTE".
pub fn labeled_lines(clauses: [Clause]) -> List<InnerLine> {
  var found = List<InnerLine>()
  for index, clause in clauses {
    if not clause.body.has('\n') { continue }
    text = clause.text()
    lines = text.lines()
    in_context = find_labels(lines)
    push_lines(edit found, index, clause, lines, at => {
      if at == 0 { return none }
      label = try read_label(lines[at])
      is_count = in_context[at] is none and is_only_count(lines[at][label.size..])
      if is_count { none } else { label }
    })
  }

  found
}

fn push_lines(
  edit found: List<InnerLine>,
  index: Int,
  clause: Clause,
  lines: [Str],
  label_at: fn(Int) -> Label?,
) {
  var line_start = -clause.label.size
  for at, text in lines {
    if label_at(at) is some(label) {
      start = line_start + text.size - text.trim_start().size
      found.push(InnerLine { index, start, label, text })
    }

    line_start += text.size + 1
  }
}
