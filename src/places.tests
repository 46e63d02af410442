// Returns the text that was found, or why there's none.
fn found(text: Str, wording: Str) -> Text {
  texts: List<Text> = text.split('|').map(part => Text(part))
  match find_place(texts, wording) {
    :nowhere => "nowhere"
    :one(place) => texts[place.index][place.start..place.end]
    :several(_, _) => "several"
  }
}

test "wording is found however it's wrapped" {
  expect found("INVOICE|WEIGHT CERTIF\nICATE IN  2 COPIES", "weight\ncertificate in 2")
    == "WEIGHT CERTIF\nICATE IN  2"
}

test "part of a word or a number isn't a place" {
  expect found("13 COPIES", "3 COPIES") == "nowhere"
  expect found("2 ORIGINALS", "2 ORIGINAL") == "nowhere"
  expect found("12.5 PCT|1,500 BAGS|2/3 SET", each("5 PCT", "12", "500 BAGS", "3 SET")) == "nowhere"
  expect found("NON-NEGOTIABLE|CAFÉ", each("NEGOTIABLE", "CAF")) == "nowhere"
  expect found("13 COPIES|IN 3 COPIES.", "3 COPIES") == "3 COPIES"
}

test "a second place counts wherever it is" {
  expect found(each("A B|A B", "A B, A\nB", "a b|A B"), "A B") == "several"
  expect found("A A A", "A A") == "several"
}

expect found("A|B", each("A B", "", " ")) == "nowhere"
