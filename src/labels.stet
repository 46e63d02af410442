// Finds the labels that begin clauses, such as "+", "3." and "(3)".
//
// There are five ways to read one. Each takes fewer lines for labeled than the one before it, so
// choose by what a mistake would cost.
//
// - `apparent_label` goes by the marks alone, so even "2.5 PCT" has one. Use it where missing a
//   label would lose a document.
// - `read_label` leaves out decimals, fractions, "+/-" and phone numbers. Use it on a clause's own
//   label, or on a line by itself.
// - `find_labels` looks at the lines on each side too, and leaves out "(2)" after "TWO" and a label
//   with no wording. Use it to ask whether some wording has a list inside it.
// - `possible_labels` knows how the field is numbered, and leaves out figures such as "60-KG". Use
//   it where a line may begin a clause even if it's out of sequence.
// - `clause_labels` keeps those of the possible labels that are in one style and in sequence. Use
//   it to split a field into clauses.

import ./page { read_digits }
import ./words { cut_digits, read_number_name, split_words }

pub data Label {
  has_plus: Bool,
  // The marks around its number, such as "." or "()". It's empty if there's no number.
  numbering: Text = "",
  number: Int? = none,
  // How many bytes of the line it takes, with the spaces around it.
  size: Size,
}

// What all the labels of one list have in common.
pub fn Label.style(self) -> Str {
  if @has_plus { "+" } else { @numbering }
}

pub fn Label.is_same_as(self, other: Label) -> Bool {
  @number == other.number and @has_plus == other.has_plus and @numbering == other.numbering
}

// Such a number is likelier to be the end of a sentence, as in "UCP 600.".
pub fn Label.is_over_99(self) -> Bool { @number is some(number) and number > 99 }

// Returns, for each line, the label that it seems to begin with. A bank wraps its lines at 65
// characters, so a line in the middle of a sentence can begin with something that looks like one.
pub fn find_labels(lines: [Str]) -> List<Label?> {
  List.filled_by(lines.size, at => label_in_context(lines, at))
}

fn label_in_context(lines: [Str], at: Int) -> Label? {
  label = try read_label(lines[at])

  // A label alone on its line needs some wording on the next.
  if label.size == lines[at].size and read_label(try lines.get(at + 1)) is not none { return none }

  // In "TWO (2) COPIES", the figure only repeats the word.
  if at > 0 and label.style() == "()" and split_words(lines[at - 1]).last() is some(word) {
    if read_number_name(word) == label.number { return none }
  }

  label
}

pub fn read_label(line: Str) -> Label? {
  text = line.trim_start()
  if text.strip_prefix("+") is some(after_plus) {
    if after_plus.starts_with("/-") or after_plus.starts_with("-") { return none }
    if is_phone_number(after_plus) { return none }
    if read_numbering(after_plus.trim_start()) is some((numbering, number, rest)) {
      return Label { has_plus: true, numbering, number, size: size_before(line, rest) }
    }

    return bare_plus(line)
  }

  (numbering, number, rest) = try read_numbering(text)
  Label { has_plus: false, numbering, number, size: size_before(line, rest) }
}

// Reads what looks like a label whatever follows it, such as the "2." of "2.3 SIGNED INVOICES".
pub fn apparent_label(line: Str) -> Label? {
  has_plus = line.trim_start().starts_with("+")
  (numbering, number, rest) = read_marks(line.trim_start().trim_prefix("+").trim_start())
    else return if has_plus { bare_plus(line) } else { none }
  Label { has_plus, numbering, number, size: size_before(line, rest) }
}

fn bare_plus(line: Str) -> Label {
  Label { has_plus: true, size: size_before(line, line.trim_start().trim_prefix("+")) }
}

fn size_before(line: Str, rest: Str) -> Size { line.size - rest.trim_start().size }

fn is_phone_number(text: Str) -> Bool {
  end = text.bytes.skip(0, ascii_set("0123456789 -()"))
  text.bytes[..end].count(byte => byte.is_digit()) >= 7
}

fn read_numbering(text: Str) -> (Str, Int, Str)? {
  (marks, number, rest) = try read_marks(text)
  if marks is "." | "-" | "/" and continues_number(marks, rest) { return none }
  (marks, number, rest)
}

// Returns the marks and the number of a label such as "3)", and the text after it.
fn read_marks(text: Str) -> (Str, Int, Str)? {
  inside = text.trim_prefix("(")
  (figures, after) = cut_digits(inside)
  if figures.size > 3 { return none }
  number = try read_digits(figures)
  if inside.size < text.size { return ("()", number, try after.strip_prefix(")")) }

  for closer in [".)", ".-", ")", ".", "-", "/"] {
    rest = after.strip_prefix(closer) else continue
    return (closer, number, rest)
  }

  none
}

// "2.5 PCT" and "2/3 SET" begin with numbers, but "2.3/3 SET" and "2.3 COPIES" with labels.
fn continues_number(closer: Str, rest: Str) -> Bool {
  (figures, after) = cut_digits(rest)
  is_count = ["/", " ORIGINAL", " COP"].any(start => after.upper_ascii().starts_with(start))
  not figures.is_empty() and not (closer == "." and is_count and figures.size == 1)
}

// The ways that a field is known to be numbered, such as "." or "()".
pub data Numberings {
  all: Set<Text> = Set(),
  // A list inside a "+" clause has numbers too, but doesn't show that one may follow a plus.
  after_plus: Set<Text> = Set(),
}

pub fn Numberings.union(self, other: Numberings) -> Numberings {
  Numberings { all: @all.union(other.all), after_plus: @after_plus.union(other.after_plus) }
}

// Returns the numberings of these labels, which are known to be labels.
pub fn numberings_of(labels: [Str]) -> Numberings {
  all = Set.of(labels.filter_map(label => read_label(label)?.numbering))
  Numberings { all, after_plus: all }
}

// Returns the numberings in which these lines begin with two successive numbers.
pub fn numberings_in_sequence(lines: [Str]) -> Numberings {
  labels = lines.filter_map(read_label).filter(label => label.number is not none)
  Numberings {
    all: in_sequence(labels),
    after_plus: in_sequence(labels.filter(label => label.has_plus)),
  }
}

// Returns the numbering that a field has by opening with "(1)". A "1-" there could be "1-KG".
pub fn opening_numberings(lines: [Str]) -> Numberings {
  first = read_label(lines.first() else "")
  if first?.numbering == "()" and first?.number == 1 { return Numberings { all: Set.of(["()"]) } }
  Numberings {}
}

fn in_sequence(labels: [Label]) -> Set<Text> {
  numbered = Set.of(labels.map(label => (label.numbering, label.number)))
  var numberings = Set<Text>()
  for (numbering, found) in numbered {
    if found is some(number) and numbered.has((numbering, number + 1)) { numberings.add(numbering) }
  }

  numberings
}

// The number in "(320) BAGS", "60-KG", "30/APR" or "+15. MARCH" is part of the wording, unless the
// field's clauses are numbered that way.
fn is_figure(label: Label, line: Str, numberings: Numberings) -> Bool {
  number = label.number else return false
  if label.has_plus and number != 1 { return not numberings.after_plus.has(label.numbering) }

  is_attached = label.numbering is "-" | "/" and not line[label.size - 1].is_space()
  (is_attached or label.numbering == "()") and not numberings.all.has(label.numbering)
}

// Returns each line's label, unless that's a figure in its wording. If the lines are only part of a
// field, the whole of it is known to have `field_numberings`.
pub fn possible_labels(lines: [Str], field_numberings: Numberings?) -> List<Label?> {
  numberings = numberings_in_sequence(lines).union(field_numberings else opening_numberings(lines))
  var found = find_labels(lines)
  for at, line in lines {
    if found[at] is some(label) and is_figure(label, line, numberings) {
      found[at] = if label.has_plus { bare_plus(line) } else { none }
    }
  }

  found
}

// Keeps the possible labels that begin clauses. The first sets the style, and labels in any other
// style, or out of sequence, belong to a list inside a clause.
pub fn clause_labels(possible: [Label?]) -> List<Label?> {
  var kept = List<Label?>(), previous: Label? = none
  for at, candidate in possible {
    if candidate is some(label) and begins_clause(label, at, previous, possible[at + 1..]) {
      previous = label
      kept.push(label)
    } else {
      kept.push(none)
    }
  }

  kept
}

fn begins_clause(label: Label, line: Int, previous: Label?, later: [Label?]) -> Bool {
  before = previous else return line == 0 or label.has_plus or label.number == 1
  if label.style() != before.style() { return false }
  if label.has_plus { return true }
  (some(number), some(last)) = (label.number, before.number) else panic("only a plus has no number")
  if number == last + 1 { return true }

  // A bank may skip some numbers, but a jump to "600." is the end of "UCP 600".
  is_next_later = later.any(other => other?.style() == label.style() and other?.number == last + 1)
  number > last and not label.is_over_99() and not is_next_later
}
