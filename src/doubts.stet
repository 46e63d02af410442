// Holds back an amendment whose edits can be made, if the bank may have meant its lines to be read
// another way.

import ./clause { Clause }
import ./gaps { check_gaps, is_new_clause }
import ./hold { Hold, quoted }
import ./inner_lines { InnerLine, labeled_lines, lines_that_look_labeled }
import ./labels { Label, apparent_label }
import ./phrases { after_any }
import ./planning { Plan }
import ./reasons { addition_hold, instruction_hold }
import ./rewording { Rewording }
import ./steps { Step }
import ./styles { has_style, is_likely_clause, styles_in }
import ./targets { place_of }
import ./words { word_starts }
import ./wraps { may_be_wrap, removals_over_wraps, unwrapped }

// The user sees only the first doubt that's found, so changing this order changes the reasons.
pub fn check_doubts(clauses: [Clause], rewording: Rewording, plan: Plan) fails Hold {
  check_named_clauses(clauses, rewording.steps)
  check_wraps(clauses, rewording.steps)
  check_below_replacements(clauses, rewording.steps, plan)
  if not rewording.replaces_all { check_hidden_numbers(clauses, plan) }
  check_buried_lines(clauses, rewording)
  check_changes(rewording.steps, plan)
}

// A name has to mean just one document, and all of it.
fn check_named_clauses(clauses: [Clause], steps: [Step]) fails Hold {
  if steps.all(step => step.removed?.name() is none) { return }

  lines = lines_that_look_labeled(clauses)
  for step in steps {
    removed = step.removed else continue
    number = removed.name() else continue
    index = clauses.find_where(clause => clause.number == number) else continue
    own = apparent_label(clauses[index].label) else panic("a number comes from a label")
    doubtful = first_stray(lines.filter(line => line.index == index), own)
      else lines.first_where(line => line.label.is_same_as(own))?.text
    if doubtful is some(text) {
      problem = "but {quoted(text)} may be a clause of its own"
      fail instruction_hold(:wording_ambiguous, removed.instruction, problem)
    }

    if clauses.get(index + 1) is some(next) and may_be_wrap(next) {
      problem = "but {quoted(next.text())} may be the rest of clause {number}"
      fail instruction_hold(:wording_ambiguous, removed.instruction, problem)
    }
  }
}

// Returns the first of a clause's lines that looks labeled, and isn't in a list of another style
// that counts from 1.
fn first_stray(lines: [InnerLine], own: Label) -> Text? {
  // The last number of each list.
  var lists = Map<(Bool, Text), Int>()
  for line in lines {
    label = line.label
    if not label.has_plus and label.is_over_99() { continue }
    number = label.number else return line.text
    edit last = lists.get_or_insert((label.has_plus, label.numbering), 0)
    if label.style() == own.style() or (number != 1 and number != last + 1) { return line.text }
    last = number
  }

  none
}

// Removed wording has to be in exactly one place, whether or not the possible wraps are wraps.
fn check_wraps(clauses: [Clause], steps: [Step]) fails Hold {
  removals = removals_over_wraps(steps)
  if removals.is_empty() { return }

  field = unwrapped(clauses)
  for removed in removals {
    _ = place_of(field, removed) catch hold {
      fail Hold { ..hold, reason: "{hold.reason}, if a line that's only a count is a wrap" }
    }
  }
}

const buried = "would end up inside another clause"

// A labeled line below a replacement may be a new clause, or the rest of the wording above it.
fn check_below_replacements(clauses: [Clause], steps: [Step], plan: Plan) fails Hold {
  if steps.all(step => step.origin is not :below_replacement | :cut_from_replacement) { return }

  var earlier = List<Clause>(), not_cut_out = List<Clause>(), was_replaced = false
  for at, step in steps {
    // What was given as a replacement may have turned out to be a clause of its own.
    if step.removed is not none { was_replaced = plan.edits[at].addition is none }
    added = plan.edits[at].addition else continue
    if was_replaced and step.origin is :below_replacement | :cut_from_replacement {
      if may_be_wrap(added) or not is_new_clause(clauses, plan.cuts, earlier, added) {
        fail addition_hold(added, "is below a replacement, but isn't plainly a new clause")
      }
    } else if step.origin is :cut_from_replacement {
      fail addition_hold(added, buried)
    }

    earlier.push(added)
    if step.origin is not :cut_from_replacement { not_cut_out.push(added) }
  }

  // A line that was cut out of a replacement doesn't vouch for the number after its own.
  check_gaps(clauses, plan.cuts, not_cut_out)
}

// A line that's out of sequence is inside the clause above it, but still has its number.
fn check_hidden_numbers(clauses: [Clause], plan: Plan) fails Hold {
  numbered = plan.additions.filter(added => added.number is not none)
  if numbered.is_empty() { return }

  for line in labeled_lines(clauses) {
    added = numbered.first_where(each => each.number == line.label.number) else continue
    at = line.label_start()
    is_removed = plan.cuts.any(cut => cut.index == line.index and cut.start <= at < cut.end)
    if not is_removed and has_style(clauses, line.text) {
      fail addition_hold(added, "would share its number with {quoted(line.text)}")
    }
  }
}

// An added line that's labeled in the field's style was likely meant as a clause of its own. The
// wording of forms 2 and 4 had its labels checked when it was read.
fn check_buried_lines(clauses: [Clause], rewording: Rewording) fails Hold {
  added = rewording.steps.filter_map(step => {
    if step.removed?.has_own_replacement() == true { none } else { step.added }
  })

  lines = labeled_lines(added)
  if lines.is_empty() { return }
  styles = field_styles(clauses, rewording)
  if lines.first_where(line => is_likely_clause(line.label, styles)) is some(line) {
    fail addition_hold(Clause { body: line.text, source: added[line.index].source }, buried)
  }
}

// A field that's replaced, or has no labels, takes its style from the first label that's added.
fn field_styles(clauses: [Clause], rewording: Rewording) -> Set<Text> {
  kept = if rewording.replaces_all { Set<Text>() } else { styles_in(clauses) }
  if not kept.is_empty() { return kept }
  labeled = rewording.steps.filter_map(step => step.added).filter(added => added.label != "")
  styles_in(labeled.first_items(1))
}

// Added as a clause, a change would leave the old term standing.
fn check_changes(steps: [Step], plan: Plan) fails Hold {
  for at, step in steps {
    if step.origin is not :replace_all
        and plan.edits[at].addition is some(added)
        and reads_like_change(added) {
      fail addition_hold(added, "reads like a change to another clause")
    }
  }
}

// Whether wording with no number has the words that a bank uses to change another clause.
fn reads_like_change(added: Clause) -> Bool {
  added.number is none and word_starts(added.body).any(at => {
    after_any(added.body[at..], ["INSTEAD OF", "I/O", "READ", "READS"]) is not none
  })
}
