// Helpers that try amendments on a small credit.

import ../src/hold { HoldKind }
import ../src/terms { CurrentClause, Terms }

pub const invoice = "1. COMMERCIAL INVOICE IN 3 ORIGINALS"
pub const fumigation = "2. FUMIGATION CERTIFICATE IN 1 ORIGINAL"
pub const weight = "3. WEIGHT CERTIFICATE IN 1 ORIGINAL"
pub const three_documents = "{invoice}\n{fumigation}\n{weight}"

// The credit has these documents, and each amendment has these fields.
pub fn terms_after(documents: Str, amendments: [Text]) -> Terms {
  var messages: List<Text> = [
    ":20:LC1\n:31D:270430\n:32B:USD1,\n:44F:HAMBURG\n:44C:270325\n:46A:{documents}\n"
      + ":71D:ALL CHARGES FOR APPLICANT\n:78:WE PAY WITHIN 5 DAYS",
  ]

  for at, fields in amendments { messages.push(":20:LC1\n:26E:{at + 1}\n{fields}") }
  Terms.read(messages)
}

pub fn clauses_in(terms: Terms, tag: Str = "46A") -> List<CurrentClause> {
  terms.fields.filter(field => field.tag == tag).flat_map(field => field.clauses)
}

pub fn texts_in(terms: Terms, tag: Str = "46A") -> List<Text> {
  clauses_in(terms, tag).map(clause => clause.text)
}

// Expects instructions for the documents to apply, and returns the clauses that they leave.
pub fn applied(instructions: Str, documents: Str = three_documents) -> List<Text> {
  terms = terms_after(documents, [":46B:{instructions}"])
  expect terms.amendments[0].hold is none
  texts_in(terms)
}

// Expects the first amendment to have changed nothing, and returns why.
pub fn reason_in(terms: Terms, kind: HoldKind, documents: Str = three_documents) -> Text {
  expect terms.amendments[0].hold?.kind == kind
  expect Terms { ..terms, amendments: [] } == terms_after(documents, [])
  terms.amendments[0].hold?.reason else panic("the amendment was applied")
}

// Expects instructions for the documents to hold back a new date too, and returns why.
pub fn held(instructions: Str, kind: HoldKind, documents: Str = three_documents) -> Text {
  reason_in(terms_after(documents, [":44C:270409\n:46B:{instructions}"]), kind, documents)
}
