// The helpers that every test uses to write a small credit and its amendments, and to read the
// terms.

import ../src/hold { HoldKind }
import ../src/page { Line }
import ../src/terms { CurrentClause, Terms }
import ./plain { one_line }

pub const invoice = "1. COMMERCIAL INVOICE IN 3 ORIGINALS"
pub const fumigation = "2. FUMIGATION CERTIFICATE IN 1 ORIGINAL"
pub const weight = "3. WEIGHT CERTIFICATE IN 1 ORIGINAL"
pub const three_documents = "{invoice}\n{fumigation}\n{weight}"

// A longer field, for tests that go by the clauses' numbers.
pub const invoice_1 = "1. COMMERCIAL INVOICE IN 3 ORIGINALS AND 2 COPIES"
pub const bills_2 = "2. FULL SET OF BILLS OF LADING MARKED FREIGHT COLLECT"
pub const fumigation_3 = "3. FUMIGATION CERTIFICATE IN 1 ORIGINAL"
pub const weight_4 = "4. WEIGHT CERTIFICATE IN 1 ORIGINAL"
pub const four_documents = "{invoice_1}\n{bills_2}\n{fumigation_3}\n{weight_4}"

pub fn credit_with(
  documents: Str = three_documents,
  goods: Str = "320 BAGS OF ARABICA",
  other_fields: Str = "",
) -> Text {
  ":20:LC1\n:31D:270430ADDIS\n:32B:USD100000,\n:39A:05/05\n:44F:HAMBURG\n:44C:270325\n"
    + ":45A:{goods}\n:46A:{documents}\n:71D:ALL CHARGES FOR APPLICANT\n:78:WE PAY WITHIN 5 DAYS\n"
    + other_fields
}

pub const usual_credit = credit_with()

// Writes one page of an amendment.
pub fn amendment(number: Int, fields: Str) -> Text { ":20:LC1\n:26E:{number}\n{fields}" }

// The pages of the amendments may be in any order, and some may be missing.
pub fn terms_of(credit: Str, pages: [Text] = [], refused: [Int] = []) -> Terms {
  Terms.read([Text(credit)] + pages, refused)
}

// Amendments 1, 2 and so on each have one page, with these fields.
pub fn terms_after(credit: Str, amendments: [Text], refused: [Int] = []) -> Terms {
  pages = List.filled_by(amendments.size, at => amendment(at + 1, amendments[at]))
  terms_of(credit, pages, refused)
}

pub fn terms_for_goods(goods: Str, amendments: [Text]) -> Terms {
  terms_after(credit_with(goods: goods), amendments)
}

pub fn clauses_in(terms: Terms, tag: Str = "46A") -> List<CurrentClause> {
  terms.fields.filter(field => field.tag == tag).flat_map(field => field.clauses)
}

pub fn texts_in(terms: Terms, tag: Str = "46A") -> List<Text> {
  clauses_in(terms, tag).map(clause => clause.text)
}

// Writes each document's number, and then its originals and copies if it has counts.
pub fn counted(terms: Terms) -> List<Text> {
  clauses_in(terms).map(clause => {
    counts = clause.counts.map(each => {
      "{each.originals.map(count => "{count}") else "set"} and {each.copies}"
    })

    "{clause.number.map(number => "{number}") else "+"}: {counts else "no counts"}"
  })
}

// Returns the clauses that the first amendment removed.
pub fn removed_in(terms: Terms) -> List<Text> { terms.amendments[0].removed.map(each => each.text) }

// Returns the kind of each amendment's hold, or else its status.
pub fn outcomes_in(terms: Terms) -> List<Text> {
  terms.amendments.map(outcome => Text(outcome.hold?.kind.name else outcome.status.name))
}

pub fn is_as_issued(terms: Terms, credit: Str = usual_credit) -> Bool {
  Terms { ..terms, amendments: [] } == terms_of(credit)
}

// Expects the first amendment to be held back and to have changed nothing, and returns why.
pub fn reason_in(terms: Terms, kind: HoldKind, credit: Str = usual_credit) -> Text {
  hold = terms.amendments[0].hold else panic("the amendment wasn't held back")
  expect hold.kind == kind
  expect is_as_issued(terms, credit) and terms.amendments[0].removed.is_empty()
  hold.reason
}

// Expects an amendment with these fields to apply.
pub fn amended(credit: Str, fields: Str) -> Terms {
  terms = terms_after(credit, [fields])
  expect terms.amendments[0].hold is none
  terms
}

// Expects instructions for the documents to apply, and returns the clauses that they leave.
pub fn applied(instructions: Str, documents: Str = three_documents) -> List<Text> {
  texts_in(amended(credit_with(documents), ":46B:{instructions}"))
}

// Expects instructions for the documents to hold back a new date too, and returns why.
pub fn held(instructions: Str, kind: HoldKind, documents: Str = three_documents) -> Text {
  credit = credit_with(documents)
  reason_in(terms_after(credit, [":44C:270409\n:46B:{instructions}"]), kind, credit)
}

// Expects every amendment to have applied, and returns the goods with each on one line.
pub fn goods_in(terms: Terms) -> List<Text> {
  expect terms.amendments.all(outcome => outcome.hold is none)
  clauses_in(terms, "45A").map(clause => one_line(clause.text))
}

// The same, for one amendment with these instructions.
pub fn goods_after(issued: [Text], instructions: Str) -> List<Text> {
  goods_in(terms_for_goods(issued.join("\n"), [":45B:{instructions}"]))
}

// Makes a field's lines, for a test that goes below the messages.
pub fn lines_of(text: Str) -> List<Line> { text.lines().map(line => Line { text: line, page: 1 }) }
