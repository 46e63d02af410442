// Sorts one credit's messages into the credit and its amendments.

import ./in_force { InForce }
import ./joining { is_complete, join_pages }
import ./page { Page, read_page }
import ./refusal { Refusal, RefusalKind }

pub data Correspondence { credit_number: Text, pages: List<Page> }

// One bad message stops the terms from being given, since it may be an amendment, and terms without
// it would pass for current.
pub fn Correspondence.read(messages: [Text]) -> Correspondence fails Refusal {
  // No message is passed over, and none is about another credit.
  claim if succeeds {
    result.pages.size == messages.size and every at, page in result.pages {
      read_page(messages[at]) returns own
        and own == page
        and page.heading.credit_number == result.credit_number
    }
  }

  var pages = List<Page>()
  for at, message in messages {
    pages.push(read_page(message) catch error { fail Refusal { ..error, message: at } })
  }

  first = pages.find_where(page => page.heading.amendment is none)
    else fail Refusal { kind: :no_credit, reason: "no message is the credit itself" }
  credit_number = pages[first].heading.credit_number
  if pages.find_where(page => page.heading.credit_number != credit_number) is some(at) {
    other = pages[at].heading.credit_number
    reason = "the message is about credit {other}, and not {credit_number}"
    fail Refusal { kind: :other_credit, reason, message: at }
  }

  Correspondence { credit_number, pages }
}

// Returns the credit as it was issued.
pub fn Correspondence.issued(self) -> InForce fails Refusal {
  claim if succeeds {
    is_complete(@pages.filter(page => page.heading.amendment is none))
  }

  // The credit has each field of its pages, word for word.
  claim if succeeds {
    join_pages(@pages.filter(page => page.heading.amendment is none)) returns fields
      and result.terms.size == fields.size
      and every at, field in fields { result.terms[at].is_from(field, none) }
  }

  fields = join_pages(@pages.filter(page => page.heading.amendment is none)) catch problem {
    kind: RefusalKind = if problem is :missing(_, _) { :missing_page } else { :conflicting_pages }
    fail Refusal { kind, reason: "in the credit, {problem}" }
  }

  // Without an envelope, only its fields tell a credit from any other message.
  for tag in ["31D", "32B"] {
    if not fields.any(field => field.tag == tag) {
      fail Refusal { kind: :no_credit, reason: "the credit has no field {tag}" }
    }
  }

  InForce.issued(fields)
}

pub spec fn Correspondence.has_amendment(self, number: Int) -> Bool {
  any page in @pages { page.heading.amendment is some(own) and own == number }
}

// A refused number with no page may be a slip for another, which would then apply.
pub fn Correspondence.check_refused(self, refused: [Int]) fails Refusal {
  claim succeeds == every number in refused { @has_amendment(number) }

  arrived = Set.of(@pages.filter_map(page => page.heading.amendment.map(number => Int(number))))
  lowest = refused.filter(number => not arrived.has(number)).min() else return
  reason = "amendment {lowest} is given as refused, but no page of it is among the messages"
  fail Refusal { kind: :refused_not_received, reason }
}
