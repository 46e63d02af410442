const first_page = ":27:1/2\n:20:LC1\n:31D:270331ADDIS ABABA\n:32B:USD100,\n:46A:1. INVOICE"
const second_page = ":27:2/2\n:20:LC1\n:46B:2. PACKING LIST\n:99Z:1. ONE\n2. TWO"

fn issued(messages: [Text]) -> InForce { Correspondence.read(messages).issued() }

test "the credit is put together from its pages" {
  credit = issued([second_page, ":20:LC1\n:26E:1\n:32B:USD5,", first_page])
  expect credit.text("32B") == "USD100,"
  expect credit.clauses("46A").map(clause => clause.text()) == ["1. INVOICE", "2. PACKING LIST"]
  expect credit.text("99Z") == "1. ONE\n2. TWO"
  expect credit.text("44C") is none
}

test "messages that don't make one whole credit give no terms" {
  expect issued([]) fails Refusal { kind: :no_credit, .. }
  expect issued([":20:LC1\n:26E:1"]) fails Refusal { kind: :no_credit, .. }
  expect issued([":20:LC1\n:32A:270104USD5,"]) fails Refusal { kind: :no_credit, .. }
  expect issued([first_page]) fails Refusal {
    kind: :missing_page,
    reason: "in the credit, page 2 of 2 is missing",
    ..,
  }

  expect issued([first_page, second_page, "{second_page} MORE"]) fails Refusal {
    kind: :conflicting_pages,
    ..,
  }

  expect issued([first_page, "HELLO", second_page]) fails Refusal {
    kind: :unreadable,
    message: some(1),
    ..,
  }

  expect issued([first_page, second_page, ":20:LC2\n:26E:1"]) fails Refusal {
    kind: :other_credit,
    message: some(2),
    ..,
  }
}
