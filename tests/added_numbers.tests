// A clause that an amendment adds never has the number of another in its field.

import ./amending { applied, four_documents, held }
import ./drawing { Numbers }

test "a clause that's added again doesn't stand beside the old one" {
  wording = "4. WEIGHT CERTIFICATE IN 2 ORIGINALS"
  expect held("/ADD/{wording}", :unclear, four_documents)
    == "field 46B adds \"{wording}\", which would share its number with another clause"
}

test "an added clause can't share its number with another" {
  instructions = each(
    "/ADD/2. X",
    "/ADD/2) X",
    "/ADD/+2. X",
    "/ADD/2. X\n/DELETE/B\n/ADD/C",
    "/DELETE/A\n/DELETE/B\n/ADD/2. Y\n/ADD/2. X",
    "/REPALL/2. Y\n/ADD/2. X",
  )
  _ = held(instructions, :unclear, "1. A\n2. B")
}

test "a number is free once its clause goes, and the credit's own repeats hold nothing back" {
  expect applied("/ADD/1. X\n/DELETE/A", "1. A\n2. B") == ["2. B", "1. X"]
  expect applied("/REPALL/1. X", "1. A\n2. B") == ["1. X"]
  expect applied("/ADD/+X\n+Y", "+1. A\n+1. B") == ["+1. A", "+1. B", "+X", "+Y"]
}

test "a clause isn't added with the label of one that's hidden inside another" {
  // Beside a gap, only the next number may be added. So the second removal leaves none.
  (documents, hidden, removed) = each(
    ("1. INVOICE\n2. VISA\n  4. WEIGHT NOTE\n3. PERMIT", "4. WEIGHT NOTE", "4. WEIGHT NOTE"),
    ("(1) GRADE TWO\n(2) WEIGHT NOTE\n(3) PERMIT", "(2) WEIGHT NOTE", "GRADE TWO (2) WEIGHT NOTE"),
  )
  added = hidden.replace("WEIGHT NOTE", "PACKING LIST")
  expect held("/ADD/{added}", :unclear, documents)
    == "field 46B adds \"{added}\", which would share its number with \"{hidden}\""
  expect applied("/ADD/{added}\n/DELETE/{removed}", documents).last() == added
  expect applied("/REPALL/{added}", documents) == [added]
}

test "a clause may be added with the number of a figure, or of an item in another style" {
  documents = "1. NOTE OF MOISTURE UNDER\n2.5 PCT, AND:\n1) GROSS\n2) NET"
  added = each("2. VISA", "2) VISA")
  expect applied("/ADD/{added}", documents) == [documents, added]
}

test "in whatever order a field is numbered, no label is added twice" (numbers: Numbers) {
  style = each("#. ", "#) ", "(#) ", "+#. ")
  all = [1, 2] + numbers.map(number => Int(number))
  documents = all.map(number => style.replace("#", "{number}") + "PAPER").join("\n")
  number = each(1..=8)
  added = style.replace("#", "{number}") + "VISA"
  if all.has(number) {
    _ = held("/ADD/{added}", :unclear, documents)
  } else {
    expect applied("/ADD/{added}", documents).last() == added
  }
}
