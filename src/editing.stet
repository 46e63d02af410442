// Carries out a rewording on one field's clauses.

import ./clause { Clause, Revision, Source }
import ./hold { Hold, HoldKind, quoted }
import ./places { Place, find_place, is_only_place_of }
import ./rewording { Rewording, Step }
import ./words { is_word_byte, is_word_edge }

// Bytes start..end of a clause's body, and what takes their place.
data Cut { index: Int, start: Int, end: Int, added: Text = "", source: Source }

data Plan { cuts: List<Cut> = [], additions: List<Clause> = [] }

pub spec fn has_one_place(clauses: [Clause], step: Step) -> Bool {
  removed = step.removed else return true
  any place: Place { is_only_place_of(clauses, removed, place) }
}

// Every removal is looked for in the clauses as they stood before the amendment, which are what
// the bank was reading. So one step can't make another's wording appear, or stop being ambiguous.
pub fn reword(clauses: [Clause], rewording: Rewording) -> List<Clause> fails Hold {
  claim if succeeds {
    every step in rewording.steps { has_one_place(clauses, step) }
  }

  var plan = Plan {}
  for at, step in rewording.steps {
    invariant every done in rewording.steps[..at] { has_one_place(clauses, done) }

    if step.removed is some(removed) {
      place = only_place(clauses, removed)
      plan.remove(clauses[place.index], place, removed, step.added)
    } else if step.added is some(added) {
      plan.additions.push(added)
    }
  }

  if rewording.replaces_all { return plan.additions }
  make_cuts(clauses, plan.cuts) + plan.additions
}

fn body_start(clause: Clause) -> Int { clause.label.size + 1 }

fn only_place(clauses: [Clause], removed: Clause) -> Place fails Hold {
  claim succeeds == any place: Place { is_only_place_of(clauses, removed, place) }
  claim if succeeds { is_only_place_of(clauses, removed, result) }

  match find_place(clauses, removed) {
    :one(place) => place
    :nowhere => fail hold(:wording_not_found, removed, "isn't in the terms in force")
    :doubtful(_) => fail hold(:unclear, removed, "only matches if a line break is inside a number")
    :several(_, _) => fail hold(:wording_ambiguous, removed, "is in more than one place")
  }
}

fn hold(kind: HoldKind, removed: Clause, problem: Str) -> Hold {
  reason = "field {removed.source.tag} removes {quoted(removed.text())}, which {problem}"
  Hold { kind, reason }
}

fn Plan.remove(edit self, clause: Clause, place: Place, removed: Clause, addition: Clause?)
    fails Hold {
  // A label helps to identify the place, but stays for as long as its clause does.
  start = max(place.start - body_start(clause), 0)
  end = place.end - body_start(clause)
  if end <= 0 { fail hold(:unclear, removed, "is only a clause's label") }
  if @cuts.any(other => other.index == place.index and start < other.end and other.start < end) {
    fail hold(:unclear, removed, "overlaps other wording that it removes")
  }

  var cut = Cut { index: place.index, start, end, source: removed.source }
  if addition is some(added) {
    if replacement(clause, place, removed, added) is some(text) {
      cut.added = text
      cut.source.pages.extend(added.source.pages)
      cut.source.pages.dedup()
    } else {
      @additions.push(added)
    }
  }

  @cuts.push(cut)
}

// Returns the text to put in the removed wording's place, or none if `added` is a clause of its
// own.
fn replacement(clause: Clause, place: Place, removed: Clause, added: Clause) -> Text? {
  if added.label.is_empty() { return added.body }
  if place.start < body_start(clause) {
    return if added.number == clause.number { added.body } else { none }
  }

  // When "(3) COPIES" gives way to "(2) COPIES" inside a clause, neither has a real label.
  if removed.label.is_empty() { none } else { added.text() }
}

fn make_cuts(clauses: [Clause], cuts: [Cut]) -> List<Clause> {
  var kept = List<Clause>()
  for index, clause in clauses {
    own = cuts.filter(cut => cut.index == index)
    if own.is_empty() {
      kept.push(clause)
    } else if revised(clause, own.sorted_by(cut => cut.start)) is some(rest) {
      kept.push(rest)
    }
  }

  kept
}

// Returns none if the cuts leave nothing but punctuation.
fn revised(clause: Clause, cuts: [Cut]) -> Clause? {
  // Going from the last cut to the first leaves each one's positions true until its turn.
  var body = copy clause.body
  for cut in reverse cuts { body = splice(body[..cut.start], cut.added, body[cut.end..]) }
  if not body.bytes.any(is_word_byte) { return none }

  // "1.THREE BAGS" mustn't become "1.3 BAGS".
  was_apart = is_word_edge(clause.text(), clause.label.size)
  if was_apart and not is_word_edge(clause.label + body, clause.label.size) { body = " " + body }

  revisions = cuts.map(cut => {
    Revision { source: cut.source, removed: clause.body[cut.start..cut.end], added: cut.added }
  })

  Clause { ..clause, body, revisions: clause.revisions + revisions }
}

// Joins the parts, and closes the gap that a deletion leaves.
fn splice(before: Str, added: Str, after: Str) -> Text {
  if not added.is_empty() { return join_apart(join_apart(before, added), after) }
  if before.is_empty() { return after.trim_start() }
  is_gap_unneeded = after.get(0) is none | some(' ' | '\n' | ',' | '.')
  join_apart(if is_gap_unneeded { before.trim_end() } else { before }, after)
}

// Joins two texts without making one word out of two.
fn join_apart(left: Str, right: Str) -> Text {
  joined = left + right
  if is_word_edge(joined, left.size) { joined } else { left + " " + right }
}
