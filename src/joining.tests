import ./page { read_page }

fn page_of(sequence: Str, fields: Str) -> Page { read_page(":27:{sequence}\n:20:LC1\n{fields}") }

test "a field goes on from page to page, whatever order they come in" {
  first = page_of("1/3", ":32B:USD1,\n:46A:+INVOICE IN\n:47A:+NONE")
  second = page_of("2/3", ":46A:2 ORIGINALS")
  third = page_of("3/3", ":45A:COFFEE\n:46B:+PACKING LIST")
  joined = join_pages([first, second, third])
  expect joined.map(field => field.tag) == ["32B", "46A", "47A", "45A"]
  expect joined[1].text() == "+INVOICE IN\n2 ORIGINALS\n+PACKING LIST"
  expect joined[1].lines.map(line => line.page) == [1, 2, 3]
  expect join_pages([third, second, first, second]) == joined
}

test "a missing page is named" {
  expect join_pages([page_of("2/2", "")]) fails :missing(1, 2)
  expect join_pages([page_of("1/3", ""), page_of("3/3", "")]) fails :missing(2, 3)
  expect join_pages([page_of("1/9223372036854775807", "")]) fails :missing(2, _)
}

test "pages that disagree aren't joined" {
  expect join_pages([page_of("1/1", ":45A:A"), page_of("1/1", ":45A:B")]) fails :two_versions(1)
  expect join_pages([page_of("1/1", ""), page_of("2/2", "")]) fails :two_versions(1)
  expect join_pages([page_of("1/2", ":32B:USD1,"), page_of("2/2", ":32B:USD2,")]) fails :repeated(
    "32B"
  )
}
