// Reads what an amendment changes, and applies all of that or none of it.

part proofs/amendment

import messages { decimal_places }
import ./clause { Clause, Revision, Source }
import ./editing { can_reword, is_reworded, reword }
import ./hold { Hold }
import ./in_force { InForce, Term }
import ./instructions { has_code }
import ./joining { Narrative, credit_tag, holds_clauses }
import ./money { Direction, Money, states, units_in }
import ./page { AmendmentNumber, Field, text_of }
import ./planning { has_one_place }
import ./reasons { contents_hold, field_hold }
import ./rewording { Rewording }
import ./tags { displaces, position_of }

pub type Change =
  | set(Term)
  | adjust(Direction, Money, Source)
  | reword(tag: Text, rewording: Rewording)

spec fn Change.tag(self) -> Str {
  match self {
    :set(term) => term.tag
    :adjust(_, _, _) => "32B"
    :reword(tag, _) => tag
  }
}

// These are about the amendment itself, and change no term.
pub fn is_remark_tag(tag: Str) -> Bool { tag is "71N" | "72" | "72Z" }

// These repeat which credit is meant, or say why the message was sent.
pub fn is_reference_tag(tag: Str) -> Bool { tag is "22A" | "31C" | "50B" | "52A" | "52D" }

// Such a field, like the free text of an old field 79, could change any term.
pub fn is_unknown_tag(tag: Str) -> Bool {
  is_for_amendments = tag is "23S" | "33B" or is_remark_tag(tag) or is_reference_tag(tag)
  not is_for_amendments and Narrative.of_tag(tag) is none and position_of(tag) is none
}

spec fn changes_terms(field: Field) -> Bool {
  field.tag is not "22A" | "31C" | "50B" | "52A" | "52D" | "71N" | "72" | "72Z"
}

// Whether the change is the kind that the field's tag calls for, with the field as its source.
spec fn is_change_for(field: Field, number: AmendmentNumber, change: Change) -> Bool {
  match change {
    :set(term) => {
      field.tag is not "32B" | "33B"
        and not holds_clauses(field.tag)
        and term.is_from(field, number)
    }
    :adjust(direction, money, source) => {
      field.tag == (if direction is :increase { "32B" } else { "33B" })
        and states(text_of(field.lines).trim(), money)
        and source.names(number, field.tag, field.lines)
    }
    :reword(tag, rewording) => {
      holds_clauses(field.tag) and tag == credit_tag(field.tag) and rewording.is_from(field, number)
    }
  }
}

// Whether each field, apart from remarks and references, has its own change.
pub spec fn are_changes_for(fields: [Field], number: AmendmentNumber, changes: [Change]) -> Bool {
  changing = fields.filter(field => changes_terms(field))
  changes.size == changing.size
    and every at, field in changing { is_change_for(field, number, changes[at]) }
}

pub fn read_changes(fields: [Field], number: AmendmentNumber, credit: InForce) -> List<Change>
    fails Hold {
  claim if succeeds { are_changes_for(fields, number, result) }
  claim if succeeds { fields.count(field => field.tag is "32B" | "33B") <= 1 }

  changing =
    fields.filter(field => not is_remark_tag(field.tag) and not is_reference_tag(field.tag))
  if changing.count(field => field.tag is "32B" | "33B") > 1 {
    fail Hold { kind: :bad_amount, reason: "it both increases and decreases the amount" }
  }

  changing.map(field => read_change(field, number, credit))
}

fn read_change(field: Field, number: AmendmentNumber, credit: InForce) -> Change fails Hold {
  claim if succeeds { is_change_for(field, number, result) }

  if field.tag == "23S" {
    fail Hold { kind: :cancellation, reason: "it asks to cancel the credit" }
  }

  if field.lines.is_empty() { fail field_hold(field, "is empty") }

  if Narrative.of_tag(field.tag) is some(narrative) {
    tag = narrative.credit_tag
    return :reword(tag, Rewording.read(field, number, credit.clauses(tag)))
  }

  if is_unknown_tag(field.tag) {
    fail Hold { kind: :unclear, reason: "there's no telling what field {field.tag} changes" }
  }

  if has_code(field.text()) {
    fail contents_hold(:unclear, field, "but only a field of clauses takes instructions")
  }

  if field.tag is "32B" | "33B" {
    money = Money.read(field.text().trim())
      else fail contents_hold(:bad_amount, field, "which isn't an amount")
    direction: Direction = if field.tag == "32B" { :increase } else { :decrease }
    return :adjust(direction, money, Source.of(number, field.tag, field.lines))
  }

  :set(Term.of(field, number))
}

spec fn removes_from_one_place(credit: InForce, change: Change) -> Bool {
  :reword(tag, rewording) = change else return true
  every step in rewording.steps { has_one_place(credit.field(tag), step) }
}

pub spec fn signed(direction: Direction, units: Int) -> Int {
  if direction is :increase { units } else { -units }
}

pub spec fn can_make(credit: InForce, change: Change) -> Bool {
  match change {
    :set(_) => true
    :adjust(direction, money, _) => any amount: Money {
      credit.has_amount(amount)
        and money.currency == amount.currency
        and 0 <= amount.units + signed(direction, money.units) < 1_000_000_000_000_000_000
    }
    :reword(tag, rewording) => can_reword(credit.field(tag), rewording)
  }
}

// Whether the amount has moved by exactly `units`, with a revision that says who moved it.
spec fn is_adjusted(credit: InForce, units: Int, source: Source, after: Clause) -> Bool {
  before = credit.field("32B").first() else return false
  revision = after.revisions.last() else return false
  (after.label, after.number, after.source) == (before.label, before.number, before.source)
    and after.revisions == before.revisions + [revision]
    and (revision.source, revision.removed, revision.added) == (source, before.body, after.body)
    and any amount: Money {
      credit.has_amount(amount) and any adjusted: Money {
        states(after.body.bytes.trim(), adjusted)
          and adjusted.currency == amount.currency
          and adjusted.units == amount.units + units
      }
    }
}

// Whether this is the field that the change gives.
spec fn is_changed(credit: InForce, change: Change, term: Term) -> Bool {
  term.tag == change.tag() and match change {
    :set(given) => term == given
    :adjust(direction, money, source) => {
      term.clauses is [clause]
        and is_adjusted(credit, signed(direction, money.units), source, clause)
    }
    :reword(tag, rewording) => is_reworded(credit.field(tag), rewording, term.clauses)
  }
}

spec fn untouched(credit: InForce, changes: [Change]) -> [Term] {
  credit.terms.filter(term => not changes.any(change => displaces(change.tag(), term.tag)))
}

// Whether `after` has just the fields that no change displaces, and one for each change.
pub spec fn is_amended(before: InForce, changes: [Change], after: InForce) -> Bool {
  kept = untouched(before, changes)
  after.terms.size == kept.size + changes.size
    and after.terms[..kept.size] == kept
    and every at, change in changes { is_changed(before, change, after.terms[kept.size + at]) }
}

// Returns the clauses that the changes removed, under their fields' tags.
pub fn amend(edit credit: InForce, changes: [Change]) -> List<Term> fails Hold {
  claim if succeeds {
    every change in changes { removes_from_one_place(old credit, change) }
  }

  claim succeeds == every change in changes { can_make(old credit, change) }
  claim if succeeds { is_amended(old credit, changes, credit) }
  claim if fails { identical(credit, old credit) }

  // A field is never lost unless the amendment gives one in its place.
  claim every earlier in old credit.terms {
    credit.terms.has(earlier) or any change in changes { displaces(change.tag(), earlier.tag) }
  }

  // Everything that can fail comes before the first edit.
  var terms = List<Term>(), removed = List<Term>()
  for at, change in changes {
    invariant terms.size == at and every done in 0..at {
      can_make(credit, changes[done])
        and is_changed(credit, changes[done], terms[done])
        and removes_from_one_place(credit, changes[done])
    }

    (term, gone) = changed_term(credit, change)
    removed.push(Term { tag: term.tag, clauses: gone })
    terms.push(term)
  }

  credit.terms.retain(earlier => not terms.any(term => displaces(term.tag, earlier.tag)))
  credit.terms.append(terms)
  removed
}

// Returns the field that the change gives, and the clauses that it removes.
fn changed_term(credit: InForce, change: Change) -> (Term, List<Clause>) fails Hold {
  claim succeeds == can_make(credit, change)
  claim if succeeds {
    is_changed(credit, change, result.0) and removes_from_one_place(credit, change)
  }

  match change {
    :set(term) => (term, [])
    :adjust(direction, money, source) => (adjusted_amount(credit, direction, money, source), [])
    :reword(tag, rewording) => {
      edited = reword(credit.clauses(tag), rewording)
      (Term { tag, clauses: take edited.clauses }, edited.removed)
    }
  }
}

fn adjusted_amount(credit: InForce, direction: Direction, change: Money, source: Source) -> Term
    fails Hold {
  claim succeeds == can_make(credit, :adjust(direction, change, source))
  claim if succeeds {
    is_changed(credit, :adjust(direction, change, source), result)
  }

  amount = Money.read(credit.text("32B") else "")
    else fail Hold { kind: :bad_amount, reason: "the credit's own amount can't be interpreted" }
  adjusted = amount.adjusted(direction, change) else fail Hold {
    kind: :bad_amount,
    reason: "{amount.field_text()} can't {direction.name} by {change.field_text()}",
  }

  clause = credit.clauses("32B")[0]
  body = adjusted.field_text()
  revisions = clause.revisions + [Revision { source, removed: clause.body, added: body }]
  Term { tag: "32B", clauses: [Clause { ..clause, body, revisions }] }
}
