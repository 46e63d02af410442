import time { Date }
import ../tests/amending { amendment, reason_in, terms_of, usual_credit }
import ./page { read_page }

fn page_of(sequence: Str, fields: Str) -> Page { read_page(":27:{sequence}\n:20:LC1\n{fields}") }

test "a field goes on from page to page, whatever order they come in" {
  first = page_of("1/3", ":32B:USD1,\n:46A:+INVOICE IN\n:47A:+NONE")
  second = page_of("2/3", ":46A:2 ORIGINALS")
  third = page_of("3/3", ":45A:COFFEE\n:46B:+PACKING LIST")
  joined = join_pages([first, second, third])
  expect joined.map(field => field.tag) == ["32B", "46A", "47A", "45A"]
  expect joined[1].text() == "+INVOICE IN\n2 ORIGINALS\n+PACKING LIST"
  expect joined[1].lines.map(line => line.page) == [1, 2, 3]
  expect join_pages([third, second, first, second]) == joined
}

test "a missing page is named" {
  expect join_pages([page_of("2/2", "")]) fails :missing(1, 2)
  expect join_pages([page_of("1/3", ""), page_of("3/3", "")]) fails :missing(2, 3)
  expect join_pages([page_of("1/9223372036854775807", "")]) fails :missing(2, _)
}

test "pages that disagree aren't joined" {
  expect join_pages([page_of("1/1", ":45A:A"), page_of("1/1", ":45A:B")]) fails :two_versions(1)
  expect join_pages([page_of("1/1", ""), page_of("2/2", "")]) fails :two_versions(1)
  expect join_pages([page_of("1/2", ":32B:USD1,"), page_of("2/2", ":32B:USD2,")]) fails :repeated(
    "32B"
  )
}

type Bit = Int where 0 <= it <= 1
data References { sender: Bit, receiver: Bit? }
data Content { date: Bit, bank: Bit, amount: Bit }

fn amendment_page(references: References, content: Content) -> Page {
  receiver = references.receiver.map(bit => ":21:TO{bit}") else ""
  read_page(
    ":20:FROM{references.sender}\n{receiver}\n:23:LC1\n:26E:1\n"
      + ":30:27011{content.date}\n:52A:BANK{content.bank}\n:32B:USD{content.amount},"
  )
}

test "copies of an amendment's page may differ in just fields 20 and 21" (
  references: [References; 2],
  contents: [Content; 2],
) {
  first = amendment_page(references[0], contents[0])
  expect join_pages([first, amendment_page(references[1], contents[0])]) == join_pages([first])
  if contents[0] != contents[1] {
    expect join_pages([first, amendment_page(references[1], contents[1])]) fails :two_versions(1)
  }
}

test "copies of a credit's page have to agree in fields 20 and 21 too" {
  expect join_pages([read_page(":20:LC1"), read_page(":20:ADV9\n:21:LC1")]) fails :two_versions(1)
}

test "an amendment's pages with different dates are two versions of it" {
  first = amendment(1, ":27:1/2\n:30:270106\n:44C:270409")
  second = amendment(1, ":27:2/2\n:30:270108\n:46B:/DELETE/AND 2 COPIES")
  expect reason_in(
    terms_of(usual_credit, each([first, second], [second, first])),
    :conflicting_pages,
  ) == "the pages disagree, on the date in field 30"
}

test "an amendment that comes through two banks applies once" {
  change = ":23:LC1\n:26E:1\n:44C:270409"
  (direct, advised) = (":20:LC1\n{change}", ":20:ADV9\n{change}")
  terms = terms_of(usual_credit, [direct, advised])
  expect terms.amendments.map(outcome => outcome.hold) == [none]
  expect terms.key_terms.latest_shipment == Date.of(2027, 4, 9)
  expect terms == terms_of(usual_credit, [advised, direct])
    and terms == terms_of(usual_credit, [direct])
}
