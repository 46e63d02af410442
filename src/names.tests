fn numbers_in(text: Str) -> List<Int> { read_names(text)?.0 else [] }

test "a name is a noun, perhaps NO, and a number" {
  noun = each("ITEM", "CLAUSE", "POINT", "PARA", "Item", "CLA\nUSE")
  between = each(" ", "\n", " NO ", " NO. ", " no.", "\nNO\n.\n")
  (numbers, rest) = read_names("{noun}{between}05: A") else panic("it's a name")
  expect numbers == [5] and rest == ": A"
}

test "a plural may have a list of numbers" {
  list = each("5, 2 AND 3", "5,2,3", "5, 2, AND 3.", "NO. 5 and\n2\n, 3 AND MORE")
  expect numbers_in("ITEMS {list}") == [5, 2, 3]
  expect numbers_in("ITEM 5, 2 BAGS") == [5]
}

test "other words and other numbers aren't names" {
  text =
    each("ITEM", "ITEM A", "ITEM 3A", "ITEM 3.1", "ITEM 1,500", "PARAGRAPH 3", "ITEM NOT 3", "é")
  expect read_names(text) is none
}
