// A change that isn't in one of the forms mustn't be added as a clause, beside the old term.

import ./amending { applied, fumigation, held, invoice, weight }
import ./drawing { Spelling, spelled }

test "an unnumbered addition that reads like a change is held back" {
  wording = each(
    "FREIGHT PREPAID INSTEAD OF FREIGHT COLLECT",
    "2 ORIGINALS INSTEAD OF 3 ORIGINALS",
    "+2 ORIGINALS I/O 3 ORIGINALS",
    "DOCUMENT NO. 3 TO READ: WEIGHT NOTE IN 2 ORIGINALS",
    "ITEM (3) NOW READS: WEIGHT NOTE",
  )
  expect held("/ADD/{wording}", :unclear)
    == "field 46B adds \"{wording}\", which reads like a change to another clause"
}

test "a form, a replacement, a numbered clause and a whole field may have those words" {
  expect applied("/ADD/READ 2 ORIGINALS INSTEAD OF 3 ORIGINALS")
    == ["1. COMMERCIAL INVOICE IN 2 ORIGINALS", fumigation, weight]

  wording = "PHOTOCOPY INSTEAD OF COPY IS ACCEPTABLE"
  expect applied("/ADD/4. {wording}") == [invoice, fumigation, weight, "4. {wording}"]
  expect applied("/DELETE/ITEM 2\n/ADD/{wording}") == [invoice, "2. {wording}", weight]
  expect applied("/REPALL/+VISA\n+{wording}") == ["+VISA", "+{wording}"]
}

test "a longer word isn't taken for one of those" {
  wording = each("CERTIFICATE THAT THE GOODS ARE READY", "THREAD SAMPLE", "GUJI/OROMIA", "I/OUR")
  expect applied("/ADD/{wording}") == [invoice, fumigation, weight, wording]
}

test "however it's spelled or reaches the end, a change never becomes a clause" (
  spellings: [Spelling; 10],
) {
  phrase = spelled(each("INSTEAD OF", "I/O", "READ", "READS"), spellings)
  wording = each("# VISA", "PERMIT #: VISA", "THE LAST OF THEM (#)").replace("#", phrase)
  above = each(
    "/ADD/",
    "/ADD/+",
    "/ADD/+NOTE\n+",
    "/REPALL/+NOTE\n/ADD/",
    "/DELETE/BILL\n/DELETE/INVOICE IN 3 ORIGINALS\n/ADD/",
    "/DELETE/3 ORIGINALS\n/ADD/+",
    "/DELETE/3 ORIGINALS\n/ADD/2 ORIGINALS\n+",
  )
  expect held(above + wording, :unclear, "+INVOICE IN 3 ORIGINALS\n+BILL")
    .ends_with("reads like a change to another clause")
}
