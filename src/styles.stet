// Says whether a label is in a field's style, which is that of any of its clauses.
//
// `has_style` answers for one label, and stops at the first clause that has it. For many labels,
// `styles_in` gives the same answers, and reads the field only once.

import ./clause { Clause }
import ./labels { Label, read_label }

pub fn have_same_style(first: Str, second: Str) -> Bool {
  (some(one), some(other)) = (read_label(first), read_label(second)) else return false
  one.style() == other.style()
}

pub spec fn is_in_style(clauses: [Clause], label: Str) -> Bool {
  any clause in clauses { have_same_style(clause.label, label) }
}

// Whether the text begins with a label in the style of one of these clauses.
pub fn has_style(clauses: [Clause], text: Str) -> Bool {
  claim result == is_in_style(clauses, text)

  clauses.any(clause => have_same_style(clause.label, text))
}

// Returns the styles of these clauses' labels.
pub fn styles_in(clauses: [Clause]) -> Set<Text> {
  var styles = Set<Text>()
  for clause in clauses {
    if read_label(clause.label) is some(label) { styles.add(label.style()) }
  }

  styles
}

// Whether a later line with this label was likely meant as a clause of the field. Besides the
// style, that takes a number that could be a clause's, since the line may only end a sentence.
pub fn is_likely_clause(label: Label, styles: Set<Text>) -> Bool {
  styles.has(label.style()) and not label.is_over_99()
}
