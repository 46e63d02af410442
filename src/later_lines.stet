// Keeps the later lines of an /ADD/ or /REPALL/ out of the wrong clause. One that's labeled in the
// field's style may be a new clause, or the rest of the wording above it.

import ./clause { Clause, styles_in }
import ./gaps { check_gaps, has_style, is_new_clause }
import ./hold { Hold, quoted }
import ./inner_lines { labeled_lines }
import ./labels { Label }
import ./planning { Edit }
import ./reasons { addition_hold }
import ./rewording { Rewording }
import ./steps { Step }
import ./wraps { may_be_wrap }

const buried = "would end up inside another clause"

pub fn is_in_styles(label: Label, styles: Set<Text>) -> Bool {
  styles.has(label.style()) and not label.is_over_99()
}

// There's one edit for each step.
pub fn check_later_lines(clauses: [Clause], rewording: Rewording, edits: [Edit]) fails Hold {
  check_below(clauses, rewording.steps, edits)
  if not rewording.replaces_all { check_hidden_numbers(clauses, edits) }

  wordings = rewording.steps.filter(step => step.removed?.has_own_replacement() != true)
  added = wordings.filter_map(step => step.added)
  lines = labeled_lines(added)
  if lines.is_empty() { return }
  styles = field_styles(clauses, rewording)
  if lines.first_where(line => is_in_styles(line.label, styles)) is some(line) {
    fail addition_hold(Clause { body: line.text, source: added[line.index].source }, buried)
  }
}

fn check_below(clauses: [Clause], steps: [Step], edits: [Edit]) fails Hold {
  if steps.all(step => step.origin is not :below_replacement | :cut_from_replacement) { return }

  cuts = edits.filter_map(each => each.cut)
  var earlier = List<Clause>(), not_cut_out = List<Clause>(), was_replaced = false
  for at, step in steps {
    // What was given as a replacement may have turned out to be a clause of its own.
    if step.removed is not none { was_replaced = edits[at].addition is none }
    added = edits[at].addition else continue
    if was_replaced and step.origin is :below_replacement | :cut_from_replacement {
      if may_be_wrap(added) or not is_new_clause(clauses, cuts, earlier, added) {
        fail addition_hold(added, "is below a replacement, but isn't plainly a new clause")
      }
    } else if step.origin is :cut_from_replacement {
      fail addition_hold(added, buried)
    }

    earlier.push(added)
    if step.origin is not :cut_from_replacement { not_cut_out.push(added) }
  }

  // A line that was cut out of a replacement doesn't vouch for the number after its own.
  check_gaps(clauses, cuts, not_cut_out)
}

// A line that's out of sequence is inside the clause above it, but still has its number.
fn check_hidden_numbers(clauses: [Clause], edits: [Edit]) fails Hold {
  numbered = edits.filter_map(each => each.addition).filter(added => added.number is not none)
  if numbered.is_empty() { return }

  cuts = edits.filter_map(each => each.cut)
  for line in labeled_lines(clauses) {
    added = numbered.first_where(each => each.number == line.label.number) else continue
    is_removed = cuts.any(cut => cut.index == line.index and cut.start <= line.start < cut.end)
    if not is_removed and has_style(clauses, line.text) {
      fail addition_hold(added, "would share its number with {quoted(line.text)}")
    }
  }
}

// A field that's replaced, or has no labels, takes its style from the first label that's added.
fn field_styles(clauses: [Clause], rewording: Rewording) -> Set<Text> {
  kept = if rewording.replaces_all { Set<Text>() } else { styles_in(clauses) }
  if not kept.is_empty() { return kept }
  labeled = rewording.steps.filter_map(step => step.added).filter(added => added.label != "")
  styles_in(labeled.first_items(1))
}
