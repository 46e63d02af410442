// Finds lines inside a clause that may be clauses of their own, which the bank labeled oddly.
//
// There are two searches, since their mistakes cost different things. A name takes a whole clause
// unseen, so anything that looks labeled is a doubt, even "2.5 PCT". An addition takes nothing
// away, and holding it back for each such figure would stop much ordinary wording.

import ./clause { Clause }
import ./counts { is_only_count }
import ./hold { Hold, quoted }
import ./labels { Label, apparent_label, find_labels, read_label }
import ./reasons { instruction_hold }
import ./steps { Step }
import ./wraps { may_be_wrap }

// A line of the clause at `index`, whose label is at `start` in that clause's body.
pub data InnerLine { index: Int, start: Int, label: Label, text: Text }

// The search for names. It returns each line that begins like a label, but wasn't read as its
// clause's number. That may be the first line of a clause that has none.
pub fn lines_that_look_labeled(clauses: [Clause]) -> List<InnerLine> {
  var found = List<InnerLine>()
  for index, clause in clauses {
    if clause.number is not none and not clause.body.has('\n') { continue }
    text = clause.text()
    lines = text.lines()
    push_lines(edit found, index, clause, lines, at => {
      if at == 0 and clause.number is not none { none } else { apparent_label(lines[at]) }
    })
  }

  found
}

// The search for additions. It returns each later line that begins with a label. "TWO (2) COPIES"
// has none wherever it's wrapped, but "GRADE TWO" may end a clause above "(2) WEIGHT NOTE".
pub fn labeled_lines(clauses: [Clause]) -> List<InnerLine> {
  var found = List<InnerLine>()
  for index, clause in clauses {
    if not clause.body.has('\n') { continue }
    text = clause.text()
    lines = text.lines()
    in_context = find_labels(lines)
    push_lines(edit found, index, clause, lines, at => {
      if at == 0 { return none }
      label = try read_label(lines[at])
      is_count = in_context[at] is none and is_only_count(lines[at][label.size..])
      if is_count { none } else { label }
    })
  }

  found
}

fn push_lines(
  edit found: List<InnerLine>,
  index: Int,
  clause: Clause,
  lines: [Str],
  label_at: fn(Int) -> Label?,
) {
  var line_start = -clause.label.size
  for at, text in lines {
    if label_at(at) is some(label) {
      start = line_start + text.size - text.trim_start().size
      found.push(InnerLine { index, start, label, text })
    }

    line_start += text.size + 1
  }
}

// A name has to mean just one document, and all of it.
pub fn check_names(clauses: [Clause], steps: [Step]) fails Hold {
  if steps.all(step => step.removed?.name() is none) { return }

  lines = lines_that_look_labeled(clauses)
  for step in steps {
    removed = step.removed else continue
    number = removed.name() else continue
    index = clauses.find_where(clause => clause.number == number) else continue
    own = apparent_label(clauses[index].label) else panic("a number comes from a label")
    doubtful = first_stray(lines.filter(line => line.index == index), own)
      else lines.first_where(line => line.label.is_same_as(own))?.text
    if doubtful is some(text) {
      problem = "but {quoted(text)} may be a clause of its own"
      fail instruction_hold(:wording_ambiguous, removed.instruction, problem)
    }

    if clauses.get(index + 1) is some(next) and may_be_wrap(next) {
      problem = "but {quoted(next.text())} may be the rest of clause {number}"
      fail instruction_hold(:wording_ambiguous, removed.instruction, problem)
    }
  }
}

// Returns the first of a clause's lines that looks labeled, and isn't in a list of another style
// that counts from 1.
fn first_stray(lines: [InnerLine], own: Label) -> Text? {
  // The last number of each list.
  var lists = Map<(Bool, Text), Int>()
  for line in lines {
    label = line.label
    if not label.has_plus and label.is_over_99() { continue }
    number = label.number else return line.text
    edit last = lists.get_or_insert((label.has_plus, label.numbering), 0)
    if label.style() == own.style() or (number != 1 and number != last + 1) { return line.text }
    last = number
  }

  none
}
