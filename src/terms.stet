// The terms now in force, and what became of each amendment.

part proofs/terms

import json { Json }
import messages { decimal_places }
import ./amendment {
  Change, amend, amount_follows_field, is_amount_field, are_changes_for, can_make, is_amended,
  read_changes,
}
import ./clause { Clause, Revision, Source }
import ./correspondence { Correspondence }
import ./counts { Counts, counts_at }
import ./hold { Hold, HoldKind }
import ./in_force { InForce, Term }
import ./joining { Narrative, is_complete, join_pages }
import ./key_terms { KeyTerms, shown_units, shows_amount }
import ./left_out { check_earlier, counts_on_left_out }
import ./money { Money, units_in }
import ./page { AmendmentNumber, Field, Page, text_of }
import ./refusal { Refusal }
import ./tags { name_of, position_of }

pub data Terms {
  credit_number: Text,
  key_terms: KeyTerms,
  fields: List<CurrentField>,
  // One for each number, from 1 to the highest that has arrived.
  amendments: List<Outcome>,
}

pub Terms is Json

pub data CurrentField { tag: Text, name: Text?, clauses: List<CurrentClause> }

pub data CurrentClause {
  number: Int?,
  // The bank's own words, with the label.
  text: Text,
  // Only a document clause has counts, and only if they could be interpreted.
  counts: Counts?,
  source: Source,
  revisions: List<Revision>,
}

// `refused` is the exporter's choice, and has nothing to do with the error that's called Refusal.
pub type Status = applied | held_back | refused

pub data Outcome {
  number: AmendmentNumber,
  status: Status,
  // This is none unless the amendment was held back.
  hold: Hold?,
  // If they aren't, there's no telling which fields it has.
  are_pages_joined: Bool = false,
  // What the amendment says, word for word. It's empty if its pages couldn't be joined.
  fields: List<Quotation> = [],
  // The clauses that are gone through its removals, as they stood before it.
  removed: List<Quotation> = [],
}

pub Outcome is Json { skip are_pages_joined }

pub data Quotation { tag: Text, text: Text }

// Whether an amendment's pages can be joined and read, it doesn't count on an earlier one that's
// left out, and each of its changes can be made.
spec fn can_apply(
  credit: InForce,
  earlier: [Outcome],
  number: AmendmentNumber,
  pages: [Page],
) -> Bool {
  not pages.is_empty()
    and join_pages(pages) returns fields
    and read_changes(fields, number, credit) returns changes
    and not counts_on_left_out(earlier, changes)
    and every change in changes { can_make(credit, change) }
}

spec fn quotes(quotations: [Quotation], fields: [Field]) -> Bool {
  quotations.size == fields.size and every at, field in fields {
    quotations[at].tag == field.tag and quotations[at].text.bytes == text_of(field.lines)
  }
}

spec fn is_on_record(pages: [Page], outcome: Outcome) -> Bool {
  if not pages.is_empty() and join_pages(pages) returns fields {
    outcome.are_pages_joined and quotes(outcome.fields, fields)
  } else {
    not outcome.are_pages_joined and outcome.fields.is_empty()
  }
}

// Whether the amendment is quoted, and applied just if it can be and isn't refused, and the outcome
// says which.
spec fn is_outcome(
  before: InForce,
  earlier: [Outcome],
  pages: [Page],
  outcome: Outcome,
  after: InForce,
) -> Bool {
  if not is_on_record(pages, outcome) { return false }
  if (outcome.status is :held_back) != (outcome.hold is not none) { return false }
  if outcome.status is :refused {
    return outcome.removed.is_empty() and identical(after, before)
  }

  if not outcome.are_pages_joined
      and outcome.hold?.kind is not some(:not_received | :missing_page | :conflicting_pages) {
    return false
  }

  if outcome.status is :held_back {
    return not can_apply(before, earlier, outcome.number, pages) and identical(after, before)
  }

  can_apply(before, earlier, outcome.number, pages)
    and is_complete(pages)
    and join_pages(pages) returns fields
    and read_changes(fields, outcome.number, before) returns changes
    and is_amended(before, changes, after)
}

// Whether amendments 1, 2 and so on have these outcomes, and take the credit from `issued` to
// `now`.
spec fn leads_to(issued: InForce, pages: [Page], outcomes: [Outcome], now: InForce) -> Bool {
  decreases outcomes.size

  last = outcomes.last() else return identical(now, issued)
  earlier = outcomes[..outcomes.size - 1]
  own = pages.filter(page => page.heading.amendment == last.number)
  last.number == outcomes.size and any before: InForce {
    leads_to(issued, pages, earlier, before) and is_outcome(before, earlier, own, last, now)
  }
}

spec fn reports_each_amendment(outcomes: [Outcome], pages: [Page]) -> Bool {
  (every page in pages { (page.heading.amendment else 0) <= outcomes.size })
    and (outcomes.is_empty() or any page in pages { page.heading.amendment == outcomes.size })
}

spec fn shows_refused(outcomes: [Outcome], refused: [Int]) -> Bool {
  every at, outcome in outcomes {
    outcome.number == at + 1 and (outcome.status is :refused) == refused.has(at + 1)
  }
}

spec fn shows_clause(shown: CurrentClause, clause: Clause) -> Bool {
  shown.text.bytes == clause.label.bytes + clause.body.bytes
    and (shown.number, shown.source) == (clause.number, clause.source)
    and shown.revisions == clause.revisions
}

spec fn shows_term(field: CurrentField, term: Term) -> Bool {
  field.tag == term.tag
    and field.clauses.size == term.clauses.size
    and every at, clause in term.clauses { shows_clause(field.clauses[at], clause) }
}

// Whether the terms have each of the credit's fields once, and no others, and its amount.
spec fn shows(terms: Terms, credit: InForce) -> Bool {
  shows_amount(terms.key_terms, credit) and any in_order: List<Term> {
    is_permutation(in_order, credit.terms)
      and terms.fields.size == in_order.size
      and every at, term in in_order { shows_term(terms.fields[at], term) }
  }
}

// What a field of an amendment adds to the amount.
spec fn increase_in(field: Quotation, places: Int) -> Int {
  units = units_in(field.text.bytes.trim(), places) else 0
  if field.tag == "32B" { units } else if field.tag == "33B" { -units } else { 0 }
}

spec fn net_increase(outcomes: [Outcome], places: Int) -> Int {
  outcomes.sum(outcome => if outcome.status is :applied {
    outcome.fields.sum(field => increase_in(field, places))
  } else {
    0
  })
}

// `refused` has the numbers of the amendments that the exporter has refused, in any order.
pub fn Terms.read(messages: [Text], refused: [Int] = []) -> Terms fails Refusal {
  // No amendment that can be read stops the terms from being given. A refused one has to be there.
  claim succeeds
    == (Correspondence.read(messages) returns sorted
      and sorted.issued() returns _
      and every number in refused { sorted.has_amendment(number) })

  // An amendment is shown as refused just when the office says so, and no number is passed over.
  claim if succeeds {
    shows_refused(result.amendments, refused) and every number in refused {
      1 <= number <= result.amendments.size and result.amendments[number - 1].status is :refused
    }
  }

  // An exporter who refuses every amendment keeps the credit as it was issued.
  claim if succeeds
      and Correspondence.read(messages) returns sorted
      and sorted.issued() returns issued
      and (every page in sorted.pages {
        if page.heading.amendment is some(number) { refused.has(number) }
      }) {
    shows(result, issued)
  }

  // The terms are what the applied amendments leave of the credit.
  claim if succeeds
      and Correspondence.read(messages) returns sorted
      and sorted.issued() returns issued {
    reports_each_amendment(result.amendments, sorted.pages) and any now: InForce {
      leads_to(issued, sorted.pages, result.amendments, now) and shows(result, now)
    }
  }

  // The amount is the issued one, with the increases and decreases of the applied amendments.
  claim if succeeds
      and Correspondence.read(messages) returns sorted
      and sorted.issued() returns issued {
    every original: Money {
      if issued.has_amount(original) {
        result.key_terms.amount is some(amount)
          and amount.currency == original.currency
          and shown_units(amount.value, amount.currency)
            == original.units + net_increase(result.amendments, decimal_places(amount.currency))
      }
    }
  }

  correspondence = Correspondence.read(messages)
  var credit = correspondence.issued()
  correspondence.check_refused(refused)
  amendments = consider_all(edit credit, correspondence.pages, refused)

  in_order = credit.terms.sorted_by(position_in_credit)
  Terms {
    credit_number: correspondence.credit_number,
    key_terms: KeyTerms.of(credit),
    fields: in_order.map(describe),
    amendments,
  }
}

// Fields with unknown tags go last.
fn position_in_credit(term: Term) -> Int { position_of(term.tag) else Int.max_value() }

spec fn is_amount_moved(before: InForce, outcomes: [Outcome], after: InForce) -> Bool {
  every original: Money {
    if before.has_amount(original) {
      any now: Money {
        after.has_amount(now)
          and now.currency == original.currency
          and now.units == original.units + net_increase(outcomes, decimal_places(now.currency))
      }
    }
  }
}

fn consider_all(edit credit: InForce, pages: [Page], refused: [Int]) -> List<Outcome> {
  spec are_all_refused = every page in pages {
    if page.heading.amendment is some(number) { refused.has(number) }
  }

  claim leads_to(old credit, pages, result, credit) and reports_each_amendment(result, pages)
  claim is_amount_moved(old credit, result, credit) and shows_refused(result, refused)
  claim if are_all_refused { identical(credit, old credit) }

  var outcomes = List<Outcome>()
  last = pages.filter_map(page => page.heading.amendment).max() else 0
  for earlier in 0..last {
    invariant outcomes.size == earlier and leads_to(old credit, pages, outcomes, credit)
    invariant shows_refused(outcomes, refused)
    invariant if are_all_refused { identical(credit, old credit) }

    number = earlier + 1
    own = pages.filter(page => page.heading.amendment == number)
    spec before = credit
    outcome = if refused.has(number) {
      record_refused(number, own)
    } else {
      consider(edit credit, outcomes, number, own)
    }

    proof moves_add_up(old credit, outcomes, before, outcome, credit)
    outcomes.push(outcome)
  }

  outcomes
}

// A refused amendment is only quoted, so nothing in it can hold it back.
fn record_refused(number: AmendmentNumber, pages: [Page]) -> Outcome {
  claim result.number == number and result.status is :refused and is_on_record(pages, result)
  claim result.hold is none and result.removed.is_empty()

  unquoted = Outcome { number, status: :refused, hold: none }
  if pages.is_empty() { return unquoted }
  fields = join_pages(pages) catch _ { return unquoted }
  Outcome { ..unquoted, are_pages_joined: true, fields: quote_fields(fields) }
}

// Applies one amendment's pages, or holds them back.
fn consider(
  edit credit: InForce,
  earlier: [Outcome],
  number: AmendmentNumber,
  pages: [Page],
) -> Outcome {
  claim if result.status is not :applied { identical(credit, old credit) }
  claim if result.status is :applied { not pages.is_empty() and is_complete(pages) }
  claim result.status is not :refused
  claim result.number == number and is_outcome(old credit, earlier, pages, result, credit)
  claim is_amount_moved(old credit, [result], credit)

  if pages.is_empty() {
    hold = Hold { kind: :not_received, reason: "it hasn't been received" }
    return Outcome { number, status: :held_back, hold }
  }

  fields = join_pages(pages) catch problem {
    kind: HoldKind = if problem is :missing(_, _) { :missing_page } else { :conflicting_pages }
    return Outcome { number, status: :held_back, hold: Hold { kind, reason: "{problem}" } }
  }

  // The first fault gives the reason. So every field is read before any name is held back for an
  // earlier amendment, and that comes before any wording or number is looked for.
  quotations = quote_fields(fields)
  removed = {
    changes = read_changes(fields, number, credit)
    check_earlier(earlier, changes)
    amend(edit credit, changes)
  } catch hold {
    return Outcome { number, status: :held_back, hold, are_pages_joined: true, fields: quotations }
  }

  applied = Outcome {
    number,
    status: :applied,
    hold: none,
    are_pages_joined: true,
    fields: quotations,
    removed: quote_clauses(removed),
  }

  proof amendment_moves_amount(
    old credit,
    fields,
    number,
    read_changes(fields, number, old credit),
    applied,
    credit,
  )
  applied
}

fn quote_fields(fields: [Field]) -> List<Quotation> {
  fields.map(field => Quotation { tag: field.tag, text: field.text() })
}

fn quote_clauses(terms: [Term]) -> List<Quotation> {
  terms.sorted_by(position_in_credit).flat_map(term => {
    term.clauses.map(clause => Quotation { tag: term.tag, text: clause.text() })
  })
}

fn describe(term: Term) -> CurrentField {
  claim shows_term(result, term)

  is_documents = term.tag == Narrative.documents.credit_tag
  clauses = List.filled_by(term.clauses.size, at => {
    clause = term.clauses[at]
    CurrentClause {
      number: clause.number,
      text: clause.text(),
      counts: if is_documents { counts_at(term.clauses, at) } else { none },
      source: clause.source,
      revisions: clause.revisions,
    }
  })

  CurrentField { tag: term.tag, name: name_of(term.tag), clauses }
}
