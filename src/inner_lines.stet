// Finds lines inside a clause that may be clauses of their own, which the bank labeled oddly.
//
// There are two searches, since their mistakes cost different things. A name takes a whole clause
// unseen, so anything that looks labeled is a doubt, even "2.5 PCT". An addition takes nothing
// away, and holding it back for each such figure would stop much ordinary wording.

import ./clause { Clause }
import ./counts { is_only_count }
import ./labels { Label, apparent_label, find_labels, read_label }

// A line of the clause at `index`, which begins at `start` in that clause's body.
pub data InnerLine { index: Int, start: Int, label: Label, text: Text }

pub fn InnerLine.label_start(self) -> Int { @start + @text.size - @text.trim_start().size }

// The search for names. It returns each line that begins like a label, but wasn't read as its
// clause's number. That may be the first line of a clause that has none.
pub fn lines_that_look_labeled(clauses: [Clause]) -> List<InnerLine> {
  var found = List<InnerLine>()
  for index, clause in clauses {
    lines = if clause.number is none {
      clause.text()
    } else {
      clause.body.cut('\n').1 else continue
    }

    var start = clause.body.size - lines.size
    for text in lines.split('\n') {
      if apparent_label(text) is some(label) { found.push(InnerLine { index, start, label, text }) }
      start += text.size + 1
    }
  }

  found
}

// The search for additions. It returns each later line that begins with a label. "TWO (2) COPIES"
// has none wherever it's wrapped, but "GRADE TWO" may end a clause above "(2) WEIGHT NOTE".
pub fn labeled_lines(clauses: [Clause]) -> List<InnerLine> {
  var found = List<InnerLine>()
  for index, clause in clauses {
    if not clause.body.has('\n') { continue }
    text = clause.text()
    lines = text.lines()
    var start = -clause.label.size
    for at, in_context in find_labels(lines) {
      if at > 0
          and read_label(lines[at]) is some(label)
          and (in_context is not none or not is_only_count(lines[at][label.size..])) {
        found.push(InnerLine { index, start, label, text: lines[at] })
      }

      start += lines[at].size + 1
    }
  }

  found
}
