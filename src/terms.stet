// The terms now in force, and what became of each amendment.

import json { Json }
import ./amendment { amend, read_changes }
import ./clause { Revision, Source }
import ./correspondence { Correspondence }
import ./counts { Counts, read_counts }
import ./hold { Hold, HoldKind }
import ./in_force { InForce, Term }
import ./joining { Narrative, is_complete, join_pages }
import ./key_terms { KeyTerms }
import ./page { AmendmentNumber, Page }
import ./refusal { Refusal }
import ./tags { name_of, position_of }

pub data Terms {
  credit_number: Text,
  key_terms: KeyTerms,
  fields: List<CurrentField>,
  // One for each number, from 1 to the highest that has arrived.
  amendments: List<Outcome>,
}

pub Terms is Json

pub data CurrentField { tag: Text, name: Text?, clauses: List<CurrentClause> }

pub data CurrentClause {
  number: Int?,
  // The bank's own words, with the label.
  text: Text,
  // Only a document clause has counts, and only if they could be interpreted.
  counts: Counts?,
  source: Source,
  revisions: List<Revision>,
}

pub data Outcome {
  number: AmendmentNumber,
  // This is none if the amendment was applied.
  hold: Hold?,
  // What the amendment says, word for word. It's empty if its pages couldn't be joined.
  fields: List<Quotation> = [],
}

pub data Quotation { tag: Text, text: Text }

pub fn Terms.read(messages: [Text]) -> Terms fails Refusal {
  correspondence = Correspondence.read(messages)
  var credit = correspondence.issued(), amendments = List<Outcome>()
  last = correspondence.pages.filter_map(page => page.heading.amendment).max() else 0
  for number in 1..=last {
    pages = correspondence.pages.filter(page => page.heading.amendment == number)
    amendments.push(consider(edit credit, number, pages))
  }

  // Fields with unknown tags go last.
  in_order = credit.terms.sorted_by(term => position_of(term.tag) else Int.max_value())
  Terms {
    credit_number: correspondence.credit_number,
    key_terms: KeyTerms.of(credit),
    fields: in_order.map(describe),
    amendments,
  }
}

// Applies one amendment's pages, or holds them back.
fn consider(edit credit: InForce, number: AmendmentNumber, pages: [Page]) -> Outcome {
  claim if result.hold is not none { identical(credit, old credit) }
  claim if result.hold is none { not pages.is_empty() and is_complete(pages) }

  if pages.is_empty() {
    return Outcome { number, hold: Hold { kind: :not_received, reason: "it hasn't been received" } }
  }

  fields = join_pages(pages) catch problem {
    kind: HoldKind = if problem is :missing(_, _) { :missing_page } else { :conflicting_pages }
    return Outcome { number, hold: Hold { kind, reason: "{problem}" } }
  }

  quotations = fields.map(field => Quotation { tag: field.tag, text: field.text() })
  amend(edit credit, read_changes(fields, number)) catch hold {
    return Outcome { number, hold, fields: quotations }
  }

  Outcome { number, hold: none, fields: quotations }
}

fn describe(term: Term) -> CurrentField {
  is_documents = term.tag == Narrative.documents.credit_tag
  clauses = term.clauses.map(clause => CurrentClause {
    number: clause.number,
    text: clause.text(),
    counts: if is_documents { read_counts(clause.body) } else { none },
    source: clause.source,
    revisions: clause.revisions,
  })

  CurrentField { tag: term.tag, name: name_of(term.tag), clauses }
}
