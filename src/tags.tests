expect name_of(each("41A", "41D")) == "Available with"
expect name_of("42C") == "Drafts at" and name_of("42D") == "Drawee"
expect name_of(each("79", "41", "41Z")) is none

test "a field displaces its own options and its alternatives" {
  (first, second) = each(
    ("44E", "44E"),
    ("41A", "41D"),
    ("71B", "71D"),
    ("44C", "44D"),
    ("42C", "42P"),
    ("39A", "39B"),
    ("42M", "42P"),
    ("42M", "42A"),
    ("40A", "40B"),
  )
  expect displaces(first, second) and displaces(second, first)
}

test "a field leaves its neighbors alone" {
  (first, second) =
    each(("44E", "44F"), ("42C", "42A"), ("39A", "39C"), ("50", "50B"), ("98", "99"))
  expect not displaces(first, second) and not displaces(second, first)
}
