import ./clause { Source }

fn clause_of(body: Str) -> Clause {
  Clause { body, source: Source { amendment: none, tag: "46A", pages: [1] } }
}

// Returns the text that was found, or why there's none.
fn found(text: Str, wording: Str) -> Text {
  clauses = text.split('|').map(clause_of)
  match find_place(clauses, clause_of(wording)) {
    :nowhere => "nowhere"
    :one(place) => searchable(clauses[place.index])[place.start..place.end]
    :doubtful(_) => "doubtful"
    :several(_, _) => "several"
  }
}

test "wording is found however it's wrapped" {
  expect found("INVOICE|WEIGHT CERTIF\nICATE IN  2 COPIES", "weight\ncertificate in 2")
    == "WEIGHT CERTIF\nICATE IN  2"
}

test "part of a word or a number isn't a place" {
  expect found("13 COPIES", "3 COPIES") == "nowhere"
  expect found("2 ORIGINALS", "2 ORIGINAL") == "nowhere"
  expect found("12.5 PCT|1,500 BAGS|2/3 SET", each("5 PCT", "12", "500 BAGS", "3 SET")) == "nowhere"
  expect found("NON-NEGOTIABLE|CAFÉ", each("NEGOTIABLE", "CAF")) == "nowhere"
  expect found("13 COPIES|IN 3 COPIES.", "3 COPIES") == "3 COPIES"
}

test "a second place counts wherever it is" {
  expect found(each("A B|A B", "A B, A\nB", "a b|A B"), "A B") == "several"
  expect found("A A A", "A A") == "several"
}

expect found("A|B", each("A B", "", " ")) == "nowhere"

test "two numbers don't run together, and one doesn't come apart" {
  (apart, together) = each(("2 40", "240"), ("2, 40", "2,40"), ("2. 5", "2.5"), ("2 /3", "2/3"))
  expect found("GRADE {apart} BAGS", "{together} BAGS") == "nowhere"
  expect found("{together} BAGS", "{apart} BAGS") == "nowhere"
  expect found("GRADE {apart} BAGS|{together} BAGS", "{together} BAGS") == "{together} BAGS"
}

test "spaces beside a number are still ignored" {
  expect found("GRADE 2 40 BAGS", each("2\n40 BAGS", "2  40BAGS")) == "2 40 BAGS"
  expect found("GRADE 2\n40 BAGS,60KG", "2 40 BAGS, 60 KG") == "2\n40 BAGS,60KG"
}

test "a line break between figures makes a second place, but never the only one" {
  expect found("GRADE 2\n40 BAGS", "240 BAGS") == "doubtful"
  expect found("240 BAGS", "2\n40 BAGS") == "doubtful"
  expect found("GRADE 2\n40 BAGS|240 BAGS", "240 BAGS") == "several"
}
