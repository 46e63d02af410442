// A credit's fields as they now stand.

import ./clause { Clause, Source, are_from, split_clauses }
import ./joining { Narrative, credit_tag }
import ./money { Money, Tolerance, states, states_tolerance }
import ./page { AmendmentNumber, Field }

// A field that isn't a narrative has one clause, or none if it's empty.
pub data Term { tag: Text, clauses: List<Clause> }

// Whether the term is the field, word for word, under the tag that it has in a credit.
pub spec fn Term.is_from(self, field: Field, amendment: AmendmentNumber?) -> Bool {
  @tag == credit_tag(field.tag) and are_from(@clauses, field.lines, amendment, field.tag)
}

pub fn Term.of(field: Field, amendment: AmendmentNumber?) -> Term {
  claim result.is_from(field, amendment)

  if Narrative.of_tag(field.tag) is some(narrative) {
    return Term {
      tag: narrative.credit_tag,
      clauses: split_clauses(field.lines, amendment, field.tag),
    }
  }

  if field.lines.is_empty() { return Term { tag: field.tag, clauses: [] } }
  source = Source.of(amendment, field.tag, field.lines)
  Term { tag: field.tag, clauses: [Clause { body: field.text(), source }] }
}

pub data InForce { terms: List<Term> }

pub fn InForce.issued(fields: [Field]) -> InForce {
  claim result.terms.size == fields.size
  claim every at, field in fields { result.terms[at].is_from(field, none) }

  InForce { terms: fields.map(field => Term.of(field, none)) }
}

// The clauses of the first field with this tag.
pub spec fn InForce.field(self, tag: Str) -> [Clause] {
  @terms.filter(term => term.tag == tag).first()?.clauses else []
}

pub spec fn InForce.has_amount(self, amount: Money) -> Bool {
  @field("32B").first() is some(clause) and states(clause.body.bytes.trim(), amount)
}

pub spec fn InForce.has_tolerance(self, tolerance: Tolerance) -> Bool {
  @field("39A").first() is some(clause) and states_tolerance(clause.body.bytes.trim(), tolerance)
}

pub fn InForce.clauses(self, tag: Str) -> [Clause] {
  claim result == @field(tag)

  at = @terms.find_where(term => term.tag == tag) else return []
  @terms[at].clauses
}

// Returns the text of a field that isn't a narrative.
pub fn InForce.text(self, tag: Str) -> Str? { (try @clauses(tag).first()).body.trim() }
