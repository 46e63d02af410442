// Finds lines inside a clause that may be clauses of their own, which the bank labeled oddly.

import ./clause { Clause }
import ./hold { Hold, quoted }
import ./labels { Label, apparent_label }
import ./reasons { instruction_hold }
import ./steps { Step }
import ./wraps { may_be_wrap }

// A line of one of the clauses that begins like a label, but wasn't read as that clause's number.
data InnerLine { index: Int, label: Label, text: Text }

// A name has to mean just one document, and all of it.
pub fn check_names(clauses: [Clause], steps: [Step]) fails Hold {
  if steps.all(step => step.removed?.name() is none) { return }

  lines = inner_lines(clauses)
  for step in steps {
    removed = step.removed else continue
    number = removed.name() else continue
    index = clauses.find_where(clause => clause.number == number) else continue
    own = apparent_label(clauses[index].label) else panic("a number comes from a label")
    doubtful = first_stray(lines.filter(line => line.index == index), own)
      else lines.first_where(line => line.label.is_same_as(own))?.text
    if doubtful is some(text) {
      problem = "but {quoted(text)} may be a clause of its own"
      fail instruction_hold(:wording_ambiguous, removed.instruction, problem)
    }

    if clauses.get(index + 1) is some(next) and may_be_wrap(next) {
      problem = "but {quoted(next.text())} may be the rest of clause {number}"
      fail instruction_hold(:wording_ambiguous, removed.instruction, problem)
    }
  }
}

fn inner_lines(clauses: [Clause]) -> List<InnerLine> {
  var found = List<InnerLine>()
  for index, clause in clauses {
    lines = if clause.number is none {
      clause.text()
    } else {
      clause.body.cut('\n').1 else continue
    }

    for text in lines.split('\n') {
      if apparent_label(text) is some(label) { found.push(InnerLine { index, label, text }) }
    }
  }

  found
}

// Returns the first of a clause's lines that looks labeled, and isn't in a list of another style
// that counts from 1.
fn first_stray(lines: [InnerLine], own: Label) -> Text? {
  // The last number of each list.
  var lists = Map<(Bool, Text), Int>()
  for line in lines {
    label = line.label
    if not label.has_plus and label.is_over_99() { continue }
    number = label.number else return line.text
    edit last = lists.get_or_insert((label.has_plus, label.numbering), 0)
    if label.style() == own.style() or (number != 1 and number != last + 1) { return line.text }
    last = number
  }

  none
}
