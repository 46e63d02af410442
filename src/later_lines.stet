// Keeps the later lines of an /ADD/ or /REPALL/ out of the wrong clause. One that's labeled in the
// field's style may be a new clause, or the rest of the wording above it.

import ./clause { Clause, Source, make_clause, styles_in }
import ./counts { is_only_count }
import ./editing { Edit, stranded, unclear }
import ./gaps { find_stranded, has_style, is_new_clause }
import ./hold { Hold, quoted }
import ./labels { Label, Numberings, clause_labels, find_labels, possible_labels, read_label }
import ./page { Line, join_lines }
import ./rewording { Rewording }
import ./steps { Step, is_step_from }
import ./wraps { may_be_wrap }

// Marks wording that's labeled in the field's style, below what may be a replacement.
pub data Below {
  // The step that has the instruction's first line.
  first_step: Int,
  // Whether it would be inside the wording above it, if that weren't a replacement.
  is_cut_out: Bool,
}

// Its label is at `start` in its clause's body.
data LabeledLine { tag: Text, label: Label, text: Text, start: Int }

fn is_in_styles(label: Label, styles: Set<Text>) -> Bool {
  styles.has(label.style()) and not label.is_over_99()
}

// Splits an /ADD/ that follows a lone removal at each label in the field's style. Unless it's one
// wording, it's split where any other /ADD/ would be too.
pub fn split_below(
  lines: [Line],
  is_one_wording: Bool,
  numberings: Numberings,
  in_force: [Clause],
  source: Source,
  first_step: Int,
) -> List<Step> {
  claim every step in result {
    step.removed is none and is_step_from(step, source.tag, source.amendment)
  }

  texts = lines.map(line => line.text[..])
  (possible, usual) = (possible_labels(texts, numberings), clause_labels(texts, numberings))
  styles = if possible[1..].any(label => label is not none) { styles_in(in_force) } else { Set() }

  var steps = List<Step>(), start = 0, below: Below? = none
  for end in 1..=lines.size {
    is_styled = end < lines.size and possible[end] is some(label) and is_in_styles(label, styles)
    is_usual = end == lines.size or (not is_one_wording and usual[end] is not none)
    if not is_styled and not is_usual { continue }

    own = lines[start..end]
    own_source = Source.of(source.amendment, source.tag, own)
    steps.push(Step { added: make_clause(join_lines(own), possible[start], own_source), below })
    below = if is_styled { Below { first_step, is_cut_out: not is_usual } } else { none }
    start = end
  }

  steps
}

// There's one edit for each step.
pub fn check_later_lines(clauses: [Clause], rewording: Rewording, edits: [Edit]) fails Hold {
  check_below(clauses, rewording.steps, edits)
  if not rewording.replaces_all { check_hidden_numbers(clauses, edits) }

  wordings = rewording.steps.filter(step => step.removed?.has_own_replacement() != true)
  lines = wordings.filter_map(step => step.added).flat_map(labeled_lines)
  if lines.is_empty() { return }
  styles = field_styles(clauses, rewording)
  if lines.first_where(line => is_in_styles(line.label, styles)) is some(line) {
    fail buried(line.tag, line.text)
  }
}

fn check_below(clauses: [Clause], steps: [Step], edits: [Edit]) fails Hold {
  if steps.all(step => step.below is none) { return }

  cuts = edits.filter_map(each => each.cut)
  var earlier = List<Clause>(), not_cut_out = List<Clause>()
  for at, step in steps {
    added = edits[at].addition else continue
    if step.below is some(below) {
      if edits[below.first_step].addition is not none {
        if below.is_cut_out { fail buried(added.source.tag, added.text()) }
      } else if may_be_wrap(added) or not is_new_clause(clauses, cuts, earlier, added) {
        fail unclear(added, "is below a replacement, but isn't plainly a new clause")
      }
    }

    earlier.push(added)
    if step.below?.is_cut_out != true { not_cut_out.push(added) }
  }

  // A line that was cut out of a replacement doesn't vouch for the number after its own.
  if find_stranded(clauses, cuts, not_cut_out) is some(added) { fail stranded(added) }
}

// A line that's out of sequence is inside the clause above it, but still has its number.
fn check_hidden_numbers(clauses: [Clause], edits: [Edit]) fails Hold {
  numbered = edits.filter_map(each => each.addition).filter(added => added.number is not none)
  if numbered.is_empty() { return }

  cuts = edits.filter_map(each => each.cut)
  for index, clause in clauses {
    for line in labeled_lines(clause) {
      added = numbered.first_where(each => each.number == line.label.number) else continue
      is_removed = cuts.any(cut => cut.index == index and cut.start <= line.start < cut.end)
      if not is_removed and has_style(clauses, line.text) {
        fail unclear(added, "would share its number with {quoted(line.text)}")
      }
    }
  }
}

// A field that's replaced, or has no labels, takes its style from the first label that's added.
fn field_styles(clauses: [Clause], rewording: Rewording) -> Set<Text> {
  kept = if rewording.replaces_all { Set<Text>() } else { styles_in(clauses) }
  if not kept.is_empty() { return kept }
  labeled = rewording.steps.filter_map(step => step.added).filter(added => added.label != "")
  styles_in(labeled.first_items(1))
}

// Returns the clause's later lines that begin with a label. "TWO (2) COPIES" has none wherever it's
// wrapped, but "GRADE TWO" may end a clause above "(2) WEIGHT NOTE".
fn labeled_lines(clause: Clause) -> List<LabeledLine> {
  if not clause.body.has('\n') { return [] }
  text = clause.text()
  lines = text.lines()
  var labeled = List<LabeledLine>(), end = 0
  for at, in_context in find_labels(lines) {
    end += lines[at].size + 1
    label = read_label(lines[at]) else continue
    is_count = in_context is none and is_only_count(lines[at][label.size..])
    if at > 0 and not is_count {
      start = end - 1 - lines[at].trim_start().size - clause.label.size
      labeled.push(LabeledLine { tag: clause.source.tag, label, text: lines[at], start })
    }
  }

  labeled
}

fn buried(tag: Str, wording: Str) -> Hold {
  reason = "field {tag} adds {quoted(wording)}, which would end up inside another clause"
  Hold { kind: :unclear, reason }
}
