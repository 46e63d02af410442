// Follows amendments that name a clause by its number, from their messages to the terms.

import random
import time { Date }
import ../credit { terms_json, terms_sheet }
import ../src/clause { Revision, Source }
import ../src/hold { HoldKind }
import ../src/terms { Quotation, Terms }
import ./amending {
  amended, amendment, applied, bills_2, clauses_in, credit_with, four_documents, fumigation_3, held,
  invoice_1, removed_in, terms_after, terms_of, texts_in, weight_4,
}

const numbered_credit = credit_with(four_documents)

test "a clause that's deleted by name is gone, and is listed as if it were quoted" {
  wording = each("ITEM 3", "+item\nno. 3.", "\n+ PARA 3", fumigation_3)
  fields = ":44C:270409\n:46B:/DELETE/{wording}"
  terms = amended(numbered_credit, fields)
  expect texts_in(terms) == [invoice_1, bills_2, weight_4]
  expect terms.key_terms.latest_shipment == Date.of(2027, 4, 9)
  expect terms.amendments[0].removed == [Quotation { tag: "46A", text: fumigation_3 }]

  messages = [numbered_credit, amendment(1, fields)]
  expect terms_json(messages).contains(`"removed":[{"tag":"46A","text":"` + fumigation_3 + `"}]`)
  expect terms_sheet(messages)
    .contains("Amendment 1: applied\n    > removed from 46A: \"{fumigation_3}\"\n")
}

test "a list of names is several removals" {
  terms = amended(numbered_credit, ":46B:/DELETE/CLAUSES NO. 4, 1 AND 3.")
  expect texts_in(terms) == [bills_2] and removed_in(terms) == [invoice_1, fumigation_3, weight_4]
  expect applied("/DELETE/ITEMS 1 AND 3\n/ADD/VISA", four_documents) == [bills_2, weight_4, "VISA"]
  expect held("/DELETE/ITEMS 3 AND 9", :wording_not_found, four_documents)
    == `field 46B has "/DELETE/ITEMS 3 AND 9", but no clause has the number 9`
  expect held("/DELETE/ITEMS 3 AND 3", :unclear, four_documents).contains("overlaps")
}

test "a name means a label's number, and never a position" {
  plus = "+INVOICE IN 3 ORIGINALS\n+PACKING LIST IN 2 ORIGINALS"
  _ = held("/DELETE/ITEM 2", :wording_not_found, plus)
  _ = held("/ADD/5. VISA\n/DELETE/ITEM 5", :wording_not_found, four_documents)
  expect applied("/DELETE/ITEM 2", "2) A\n5) B") == ["5) B"]
  expect held("/DELETE/ITEM 1", :wording_ambiguous, "+1. A\n+2. B\n+1. C")
    == `field 46B has "/DELETE/ITEM 1", but more than one clause has the number 1`
}

test "a name that's also wording in the field is ambiguous" {
  five = "{four_documents}\n5. COPY OF ITEM 3"
  instruction = "/DELETE/" + each("ITEM 3", "+ITEM 3", "ITEM 3.")
  expect held(instruction, :wording_ambiguous, five).contains(instruction)
  expect removed_in(amended(credit_with(five), ":46B:/DELETE/CLAUSE 3")) == [fumigation_3]
}

test "a name that means no clause is looked for as wording" {
  issued = credit_with(goods: "ITEM 1: 320 BAGS")
  expect texts_in(amended(issued, ":45B:/DELETE/ITEM 1\n/ADD/LOT 7"), "45A") == ["LOT 7: 320 BAGS"]
}

test "a clause may be named in every field of clauses" {
  (tag, amending_tag) = each(("45A", "45B"), ("47A", "47B"), ("49G", "49M"), ("49H", "49N"))
  (named, other) = ("1. A\n2. B", "1. X")
  issued = if tag == "45A" {
    credit_with(other, named)
  } else {
    credit_with(other, other_fields: ":{tag}:{named}")
  }

  terms = amended(issued, ":{amending_tag}:/DELETE/ITEM 1")
  expect texts_in(terms, tag) == ["2. B"] and texts_in(terms) == ["1. X"]
  expect terms.amendments[0].removed == [Quotation { tag, text: "1. A" }]
}

test "deleting a clause by name comes to the same as quoting it, whatever follows" {
  label = each("#. ", "#.", "#) ", "(#) ", "#- ", "+#. ", "#.\n")
  (first, second) = (label.replace("#", "1"), label.replace("#", "2"))
  issued = credit_with("{first}INVOICE IN\n2 COPIES.\n{second}VISA")
  added = each("X", "+X", "{first}X", "{second}X", "1) X", "(3) X", "3. X", "X:\n1/ Y\n2/ Z", "")
  rest = if added.is_empty() { "" } else { "\n/ADD/{added}" }
  named = terms_after(issued, [":46B:/DELETE/POINT 1{rest}"])
  quoted = terms_after(issued, [":46B:/DELETE/{first}INVOICE IN 2 COPIES.{rest}"])
  expect named.fields == quoted.fields and removed_in(named) == removed_in(quoted)
  expect named.amendments[0].hold == quoted.amendments[0].hold
}

fn originals(terms: Terms) -> List<Int?> {
  clauses_in(terms).map(clause => clause.counts?.originals)
}

test "wording is looked for only in the clause that's named" {
  _ = held("/DELETE/1 ORIGINAL\n/ADD/2 ORIGINALS", :wording_ambiguous, four_documents)
  head = each("IN ITEM 4: ", "+in clause no. 4 :\n", "IN\nPARA\n4:")
  terms = amended(numbered_credit, ":46B:/DELETE/{head}1 ORIGINAL\n/ADD/2 ORIGINALS")
  expect texts_in(terms)
    == [invoice_1, bills_2, fumigation_3, "4. WEIGHT CERTIFICATE IN 2 ORIGINALS"]
  expect originals(terms) == [3, none, 1, 2]
  expect removed_in(amended(numbered_credit, ":46B:/DELETE/{head}{weight_4}")) == [weight_4]
}

test "the wording has to be in exactly one place in the clause that's named" {
  expect held("/DELETE/IN ITEM 1: FREIGHT COLLECT", :wording_not_found, four_documents)
    == `field 46B has "/DELETE/IN ITEM 1: FREIGHT COLLECT", whose wording isn't in clause 1`
  (instruction, kind) = each(
    ("/DELETE/IN ITEM 9: FREIGHT COLLECT", HoldKind.wording_not_found),
    ("/DELETE/IN ITEM 2: OF", HoldKind.wording_ambiguous),
    ("/DELETE/IN ITEM 2:", HoldKind.unclear),
    ("/DELETE/IN ITEM 2: 2.", HoldKind.unclear),
    ("/DELETE/IN ITEM 2: 3. FUMIGATION", HoldKind.unclear),
    ("/DELETE/IN ITEM 2: COLLECT\n3. FUMIGATION", HoldKind.unclear),
  )
  expect held(instruction, kind, four_documents).contains("\"{instruction.replace("\n", " ")}\"")
}

test "a removal from a named clause is ambiguous if the field has its very words" {
  _ = held("/DELETE/IN ITEM 1: VISA", :wording_ambiguous, "1. VISA\n2. AS IN ITEM 1: VISA")
  _ = held("/DELETE/IN ITEM 1: VISA", :wording_not_found, "AS IN ITEM 1: VISA")
}

test "a removal from a named clause may overlap another" {
  expect held("/DELETE/IN ITEM 4: 1 ORIGINAL\n/DELETE/ITEM 4", :unclear, four_documents)
    == `field 46B has "/DELETE/ITEM 4", whose wording overlaps other wording that it removes`
}

test "a clause that's given anew keeps its place, its label and its source" {
  wording = "PHYTOSANITARY CERTIFICATE IN 2 ORIGINALS"
  instructions = each(
    "/ADD/ITEM 3 TO READ AS FOLLOWS:\n3. {wording}",
    "/ADD/clause no.3 should\nread as :3){wording}",
    "/DELETE/POINT 3\n/ADD/{wording}",
    "/DELETE/ITEM 3\n/ADD/+ITEM 3 NOW READS: {wording}",
  )
  terms = amended(numbered_credit, ":46B:{instructions}")
  expect texts_in(terms) == [invoice_1, bills_2, "3. {wording}", weight_4]
    and removed_in(terms).is_empty()

  clause = clauses_in(terms)[2]
  expect clause.counts?.originals == 2 and clause.counts?.copies == 0
  expect clause.source == Source { amendment: none, tag: "46A", pages: [1] }
  source = Source { amendment: 1, tag: "46B", pages: [1] }
  expect clause.revisions == [Revision { source, removed: fumigation_3[3..], added: wording }]
}

test "a clause's new wording is kept word for word, whatever it looks like" {
  wording = each("+10 CENTS", "1-KG BAGS", "(2) COPIES", "1) GROSS\n2) NET", "SEE ITEM 2", "A:\n+B")
  expect applied("/ADD/ITEM 1 TO READ: {wording}", four_documents)
    == ["1. {wording}", bills_2, fumigation_3, weight_4]
}

test "a clause that's given anew isn't another removal's replacement" {
  instructions = """
    /DELETE/IN ITEM 1: AND 2 COPIES
    /ADD/ITEM 4 TO READ: WEIGHT NOTE IN 2 ORIGINALS
    /ADD/5. COPY OF ITEM 4
    """
  expect applied(instructions, four_documents) == [
    "1. COMMERCIAL INVOICE IN 3 ORIGINALS",
    bills_2,
    fumigation_3,
    "4. WEIGHT NOTE IN 2 ORIGINALS",
    "5. COPY OF ITEM 4",
  ]

  terms = amended(numbered_credit, ":46B:/DELETE/ITEM 3\n/ADD/ITEM 4 TO READ: VISA\n/ADD/PERMIT")
  expect texts_in(terms) == [invoice_1, bills_2, "4. VISA", "PERMIT"]
    and removed_in(terms) == [fumigation_3]
}

test "a clause that's given anew overlaps any other change to it" {
  other =
    each("/ADD/ITEM 4 TO READ: X", "/DELETE/WEIGHT", "/DELETE/ITEM 4\n/ADD/X", "/DELETE/ITEMS 4, 2")
  expect held("{other}\n/ADD/ITEM 4 TO READ: VISA", :unclear, four_documents).contains("overlaps")
}

test "a revision has each page of its instructions once" {
  (first, second) = each(
    ("/ADD/ITEM 3 TO READ: A", "B"),
    ("/DELETE/ITEM 3", "/ADD/ITEM 3 TO READ: A"),
    ("/ADD/READ PEST", "I/O FUMIGATION"),
  )
  pages = [amendment(1, ":27:1/2\n:46B:{first}"), amendment(1, ":27:2/2\n:46B:{second}")]
  expect clauses_in(terms_of(numbered_credit, pages))[2].revisions[0].source.pages == [1, 2]
}

test "new wording is held back if it's empty, or may be for another clause" {
  instruction = each(
    "/REPALL/ITEM 3 TO READ: PACKING LIST",
    "/ADD/ITEM 3 TO READ:",
    "/ADD/ITEM 3 TO READ: 3.",
    "/ADD/ITEM 3 TO READ: -",
    "/ADD/ITEM 3 TO READ: 2. PACKING LIST",
    "/ADD/ITEM 3 TO READ: PACKING LIST\nITEM 4 TO READ: WEIGHT NOTE",
    "/ADD/ITEM 3 TO READ: PACKING LIST\n5. WEIGHT NOTE",
    "/ADD/5. A VISA FOR THE DRIVER, AND PARA 9 NOW\nREADS AS FOLLOWS: WEIGHT NOTE",
  )
  before = if instruction.starts_with("/ADD/") { each("", "/DELETE/COLLECT\n") } else { "" }
  expect held(before + instruction, :unclear, four_documents)
    .contains("\"{instruction.replace("\n", " ")}\"")
  expect held("/REPALL/1. VISA\n/ADD/ITEM 1 TO READ: PERMIT", :unclear, four_documents)
    .contains("/ADD/ITEM 1 TO READ: PERMIT")
}

test "a clause can't be given anew if no label has its number" {
  plus = "+INVOICE IN 3 ORIGINALS\n+PACKING LIST IN 2 ORIGINALS"
  instruction = "/ADD/ITEM 2 TO READ: WEIGHT NOTE"
  expect held(instruction, :wording_not_found, plus).contains(instruction)
}

test "numbers keep their meaning from one amendment to the next, in any order of arrival" {
  amendments = [
    amendment(1, ":46B:/DELETE/ITEM 2"),
    amendment(2, ":46B:/ADD/ITEM 3 TO READ: PACKING LIST IN 2 ORIGINALS"),
    amendment(3, ":46B:/DELETE/ITEM 2"),
  ]
  order = each([0, 1, 2], [0, 2, 1], [1, 0, 2], [1, 2, 0], [2, 0, 1], [2, 1, 0])
  terms = Terms.read(order.map(at => amendments[at]) + [numbered_credit])
  expect terms.amendments.map(outcome => outcome.hold?.kind) == [none, none, :wording_not_found]
  expect texts_in(terms) == [invoice_1, "3. PACKING LIST IN 2 ORIGINALS", weight_4]
}

test "READ and INSTEAD OF come to the same as a removal and its replacement" {
  instruction = each(
    "/ADD/IN ITEM 4 PLS READ 2 ORIGINALS I/O 1 ORIGINAL",
    "/ADD/+in point no. 4 read\n2 ORIGINALS\ninstead\nof 1\noriginal",
    "/ADD/IN ITEM 4 PLEASE READ 2 ORIGINALS I/\nO 1 ORIGINAL",
  )
  expect amended(numbered_credit, ":46B:{instruction}").fields
    == amended(numbered_credit, ":46B:/DELETE/IN ITEM 4: 1 ORIGINAL\n/ADD/2 ORIGINALS").fields
}

test "READ and INSTEAD OF look in the whole field if they name no clause" {
  fields = ":45B:/ADD/READ 360 BAGS INSTEAD OF 320 BAGS"
  expect texts_in(amended(numbered_credit, fields), "45A") == ["360 BAGS OF ARABICA"]
  expect held("/ADD/READ THE CONTRACT", :unclear, four_documents).contains("reads like a change")
}

test "the new wording of READ and INSTEAD OF never becomes a clause" {
  (instruction, text) = each(
    ("READ + 1 COPY I/O AND 2 COPIES", "1. COMMERCIAL INVOICE IN 3 ORIGINALS + 1 COPY"),
    ("READ 1. TAX I/O COMMERCIAL", "1. TAX INVOICE IN 3 ORIGINALS AND 2 COPIES"),
    ("IN ITEM 1 READ 1. TAX I/O 1. COMMERCIAL", "1. TAX INVOICE IN 3 ORIGINALS AND 2 COPIES"),
  )
  expect applied("/ADD/{instruction}", four_documents) == [text, bills_2, fumigation_3, weight_4]

  plus = "+A B\n+C"
  expect applied("/ADD/READ +X I/O +A", plus) == ["+X B", "+C"]
  _ = held(each("/ADD/READ +X I/O B", "/ADD/READ X\n+Y I/O B"), :unclear, plus)
}

test "READ and INSTEAD OF don't replace what an earlier instruction removes" {
  terms = amended(numbered_credit, ":46B:/DELETE/ITEM 3\n/ADD/READ PREPAID I/O COLLECT")
  expect texts_in(terms) == [invoice_1, bills_2.replace("COLLECT", "PREPAID"), weight_4]
}

test "READ and INSTEAD OF need one old wording and one new" {
  (instruction, kind) = each(
    ("/ADD/READ 2 ORIGINALS I/O 1 ORIGINAL", HoldKind.wording_ambiguous),
    ("/ADD/IN ITEM 1 READ PREPAID I/O COLLECT", HoldKind.wording_not_found),
    ("/ADD/IN ITEM 9 READ PREPAID I/O COLLECT", HoldKind.wording_not_found),
    ("/ADD/READ INSTEAD OF COLLECT", HoldKind.unclear),
    ("/ADD/IN ITEM 2 READ PREPAID I/O", HoldKind.unclear),
    ("/ADD/READ PREPAID I/O COLLECT AND TAX INSTEAD OF COMMERCIAL", HoldKind.unclear),
    ("/ADD/READ 3. PREPAID I/O COLLECT", HoldKind.unclear),
    ("/ADD/READ 5. PEST I/O 3. FUMIGATION", HoldKind.unclear),
    ("/ADD/READ ITEM 3 TO READ: VISA I/O COLLECT", HoldKind.unclear),
  )
  expect held(instruction, kind, four_documents).contains("\"{instruction}\"")
}

test "wording for the end of a field is held back if it opens with a clause's name" {
  wording = each(
    "ITEM 3 IS CANCELLED",
    "PLS DELETE ITEM 3",
    "+ - pls, delete\nclause no. 3",
    "AMEND B/L (ITEM 2)",
    "PLS AMEND B/L,ITEM 2",
    "ITEMS 9 AND 3 ARE CANCELLED",
    "ITEM 3 TO READ PACKING LIST",
    "IN ITEM 2 READ PREPAID",
  )
  code = each("/ADD/", "/REPALL/", "/ADD/5. VISA\n/ADD/", "/DELETE/ITEMS 3 AND 4\n/ADD/")
  expect held(code + wording, :unclear, four_documents).contains("\"{wording.replace("\n", " ")}\"")
}

test "other wording may have a name in it" {
  wording = each("PLS SEND COPY ITEM 3", "ITEM 9 IS OPTIONAL", "5. ITEM 3 IN ENGLISH")
  expect applied("/ADD/{wording}", four_documents)
    == [invoice_1, bills_2, fumigation_3, weight_4, wording]
  expect applied("/DELETE/COLLECT\n/ADD/AS IN ITEM 1", four_documents)[1]
    == bills_2.replace("COLLECT", "AS IN ITEM 1")
  expect texts_in(
    amended(credit_with(four_documents, "ITEM 1: 320 BAGS"), ":45B:/ADD/ITEM 2: 40 BAGS"),
    "45A",
  ) == ["ITEM 1: 320 BAGS", "ITEM 2: 40 BAGS"]
}

const scraps =
  "A|é|ቡና|+|\n|\n+|\n2.|\n3)|\n(5)|\n5.|2.|4|-|:|.|,|OF|SET|1 ORIGINAL|ITEM 3|I/O|TO READ:"

fn odd_wording(edit rng: random.Rng) -> Text {
  choices = scraps.split('|').list()
  var text = ""
  for _ in 0..rng.below(5) {
    text += [" ", ""][rng.below(2)] + choices[rng.below(choices.size)]
  }

  text
}

test "whatever its wording, an instruction that names a clause leaves the others alone" {
  form = each("/DELETE/IN ITEM 2: @", "/ADD/ITEM 2 TO READ: #", "/ADD/IN ITEM 2 READ # I/O @")
  var rng = random.new(1), applied_count = 0
  issued = clauses_in(terms_of(numbered_credit))
  for _ in 0..1000 {
    removed = if rng.below(2) == 0 { odd_wording(edit rng) } else { "FULL SET" }
    instruction = form.replace("@", removed).replace("#", odd_wording(edit rng))
    terms = terms_after(numbered_credit, [":46B:{instruction}"])
    clauses = clauses_in(terms)
    expect clauses.map(clause => clause.number) == [1, 2, 3, 4]
    expect clauses[0] == issued[0] and clauses[2..] == issued[2..]
    expect (clauses[1] == issued[1]) == (terms.amendments[0].hold is not none)
    if terms.amendments[0].hold is none { applied_count += 1 }
  }

  expect applied_count > 100
}
