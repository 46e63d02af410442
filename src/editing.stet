// Carries out a rewording on one field's clauses.

import ./clause { Clause }
import ./cuts { Cut, make_cuts }
import ./hold { Hold, HoldKind, quoted }
import ./places { Place, find_place, is_only_place_of }
import ./rewording { Rewording, Step }

data Plan { cuts: List<Cut> = [], additions: List<Clause> = [] }

pub spec fn has_one_place(clauses: [Clause], step: Step) -> Bool {
  removed = step.removed else return true
  any place: Place { is_only_place_of(clauses, removed, place) }
}

// Every removal is looked for in the clauses as they stood before the amendment, which are what
// the bank was reading. So one step can't make another's wording appear, or stop being ambiguous.
pub fn reword(clauses: [Clause], rewording: Rewording) -> List<Clause> fails Hold {
  claim if succeeds {
    every step in rewording.steps { has_one_place(clauses, step) }
  }

  var plan = Plan {}
  for at, step in rewording.steps {
    invariant every done in rewording.steps[..at] { has_one_place(clauses, done) }

    if step.removed is some(removed) {
      place = only_place(clauses, removed)
      plan.remove(clauses[place.index], place, removed, step.added)
    } else if step.added is some(added) {
      plan.additions.push(added)
    }
  }

  if rewording.replaces_all { return plan.additions }
  make_cuts(clauses, plan.cuts) + plan.additions
}

fn body_start(clause: Clause) -> Int { clause.label.size + 1 }

fn only_place(clauses: [Clause], removed: Clause) -> Place fails Hold {
  claim succeeds == any place: Place { is_only_place_of(clauses, removed, place) }
  claim if succeeds { is_only_place_of(clauses, removed, result) }

  match find_place(clauses, removed) {
    :one(place) => place
    :nowhere => fail hold(:wording_not_found, removed, "isn't in the terms in force")
    :doubtful(_) => fail hold(:unclear, removed, "only matches if a line break is inside a number")
    :several(_, _) => fail hold(:wording_ambiguous, removed, "is in more than one place")
  }
}

fn hold(kind: HoldKind, removed: Clause, problem: Str) -> Hold {
  reason = "field {removed.source.tag} removes {quoted(removed.text())}, which {problem}"
  Hold { kind, reason }
}

fn Plan.remove(edit self, clause: Clause, place: Place, removed: Clause, addition: Clause?)
    fails Hold {
  // A label helps to identify the place, but stays for as long as its clause does.
  start = max(place.start - body_start(clause), 0)
  end = place.end - body_start(clause)
  if end <= 0 { fail hold(:unclear, removed, "is only a clause's label") }
  if @cuts.any(other => other.index == place.index and start < other.end and other.start < end) {
    fail hold(:unclear, removed, "overlaps other wording that it removes")
  }

  var cut = Cut { index: place.index, start, end, source: removed.source }
  if addition is some(added) {
    if replacement(clause, place, removed, added) is some(text) {
      cut.added = text
      cut.source.pages.extend(added.source.pages)
      cut.source.pages.dedup()
    } else {
      @additions.push(added)
    }
  }

  @cuts.push(cut)
}

// Returns the text to put in the removed wording's place, or none if `added` is a clause of its
// own.
fn replacement(clause: Clause, place: Place, removed: Clause, added: Clause) -> Text? {
  if added.label.is_empty() { return added.body }
  if place.start < body_start(clause) {
    return if added.number == clause.number { added.body } else { none }
  }

  // When "(3) COPIES" gives way to "(2) COPIES" inside a clause, neither has a real label.
  if removed.label.is_empty() { none } else { added.text() }
}
