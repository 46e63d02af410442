// Follows amendments that name a clause by its number, from their messages to the terms.

import random
import time { Date }
import ../credit { terms_json, terms_sheet }
import ../src/clause { Revision, Source }
import ../src/hold { HoldKind }
import ../src/terms { CurrentClause, Quotation, Terms }

const invoice = "1. COMMERCIAL INVOICE IN 3 ORIGINALS AND 2 COPIES"
const bills = "2. FULL SET OF BILLS OF LADING MARKED FREIGHT COLLECT"
const fumigation = "3. FUMIGATION CERTIFICATE IN 1 ORIGINAL"
const weight = "4. WEIGHT CERTIFICATE IN 1 ORIGINAL"
const four_documents = "{invoice}\n{bills}\n{fumigation}\n{weight}"

fn credit_with(documents: Str = four_documents, goods: Str = "320 BAGS OF ARABICA") -> Text {
  ":20:LC1\n:31D:270430ADDIS\n:32B:USD100,\n:44C:270325\n:45A:{goods}\n:46A:{documents}"
}

fn amendment(fields: Str, number: Int = 1) -> Text { ":20:LC1\n:26E:{number}\n{fields}" }

fn Terms.clauses(self, tag: Str = "46A") -> List<CurrentClause> {
  @fields.filter(field => field.tag == tag).flat_map(field => field.clauses)
}

fn Terms.texts(self, tag: Str = "46A") -> List<Text> { @clauses(tag).map(clause => clause.text) }

fn Terms.removed(self) -> List<Text> { @amendments[0].removed.map(clause => clause.text) }

// Expects one amendment to apply.
fn amended(fields: Str, credit: Str = credit_with()) -> Terms {
  terms = Terms.read([credit, amendment(fields)])
  expect terms.amendments[0].hold is none
  terms
}

// Expects instructions for the documents to change nothing, and returns why.
fn hold_of(instructions: Str, kind: HoldKind, documents: Str = four_documents) -> Text {
  credit = credit_with(documents)
  terms = Terms.read([credit, amendment(":44C:270409\n:46B:{instructions}")])
  expect terms.fields == Terms.read([credit]).fields and terms.removed().is_empty()
  hold = terms.amendments[0].hold else panic("the amendment was applied")
  expect hold.kind == kind
  hold.reason
}

test "a clause that's deleted by name is gone, and is listed as if it were quoted" {
  wording = each("ITEM 3", "+item\nno. 3.", "\n+ PARA 3", fumigation)
  fields = ":44C:270409\n:46B:/DELETE/{wording}"
  terms = amended(fields)
  expect terms.texts() == [invoice, bills, weight]
  expect terms.key_terms.latest_shipment == Date.of(2027, 4, 9)
  expect terms.amendments[0].removed == [Quotation { tag: "46A", text: fumigation }]

  messages = [credit_with(), amendment(fields)]
  expect terms_json(messages).contains(`"removed":[{"tag":"46A","text":"` + fumigation + `"}]`)
  expect terms_sheet(messages)
    .contains("Amendment 1: applied\n    > removed from 46A: \"{fumigation}\"\n")
}

test "a list of names is several removals" {
  terms = amended(":46B:/DELETE/CLAUSES NO. 4, 1 AND 3.")
  expect terms.texts() == [bills] and terms.removed() == [invoice, fumigation, weight]
  expect amended(":46B:/DELETE/ITEMS 1 AND 3\n/ADD/VISA").texts() == [bills, weight, "VISA"]
  expect hold_of("/DELETE/ITEMS 3 AND 9", :wording_not_found)
    == `field 46B has "/DELETE/ITEMS 3 AND 9", but no clause has the number 9`
  expect hold_of("/DELETE/ITEMS 3 AND 3", :unclear).contains("overlaps")
}

test "a name means a label's number, and never a position" {
  plus = "+INVOICE IN 3 ORIGINALS\n+PACKING LIST IN 2 ORIGINALS"
  _ = hold_of("/DELETE/ITEM 2", :wording_not_found, plus)
  _ = hold_of("/ADD/5. VISA\n/DELETE/ITEM 5", :wording_not_found)
  expect amended(":46B:/DELETE/ITEM 2", credit_with("2) A\n5) B")).texts() == ["5) B"]
  expect hold_of("/DELETE/ITEM 1", :wording_ambiguous, "+1. A\n+2. B\n+1. C")
    == `field 46B has "/DELETE/ITEM 1", but more than one clause has the number 1`
}

test "a name that's also wording in the field is ambiguous" {
  five = "{four_documents}\n5. COPY OF ITEM 3"
  instruction = "/DELETE/" + each("ITEM 3", "+ITEM 3", "ITEM 3.")
  expect hold_of(instruction, :wording_ambiguous, five).contains(instruction)
  expect amended(":46B:/DELETE/CLAUSE 3", credit_with(five)).removed() == [fumigation]
}

test "a name that means no clause is looked for as wording" {
  credit = credit_with(goods: "ITEM 1: 320 BAGS")
  expect amended(":45B:/DELETE/ITEM 1\n/ADD/LOT 7", credit).texts("45A") == ["LOT 7: 320 BAGS"]
}

test "a clause may be named in every field of clauses" {
  (tag, amending) = each(("45A", "45B"), ("47A", "47B"), ("49G", "49M"), ("49H", "49N"))
  credit = ":20:LC1\n:31D:270430\n:32B:USD1,\n:46A:1. X\n:{tag}:1. A\n2. B"
  terms = amended(":{amending}:/DELETE/ITEM 1", credit)
  expect terms.texts(tag) == ["2. B"] and terms.texts() == ["1. X"]
  expect terms.amendments[0].removed == [Quotation { tag, text: "1. A" }]
}

test "deleting a clause by name comes to the same as quoting it, whatever follows" {
  label = each("#. ", "#.", "#) ", "(#) ", "#- ", "+#. ", "#.\n")
  (first, second) = (label.replace("#", "1"), label.replace("#", "2"))
  credit = credit_with("{first}INVOICE IN\n2 COPIES.\n{second}VISA")
  added = each("X", "+X", "{first}X", "{second}X", "1) X", "(3) X", "3. X", "X:\n1/ Y\n2/ Z", "")
  rest = if added.is_empty() { "" } else { "\n/ADD/{added}" }
  named = Terms.read([credit, amendment(":46B:/DELETE/POINT 1{rest}")])
  quoted = Terms.read([credit, amendment(":46B:/DELETE/{first}INVOICE IN 2 COPIES.{rest}")])
  expect named.fields == quoted.fields and named.removed() == quoted.removed()
  expect named.amendments[0].hold == quoted.amendments[0].hold
}

// Returns the terms after these messages of amendment 1, and then an amendment 2.
fn after_first(first: [Text], second: Str, credit: Str = credit_with()) -> Terms {
  Terms.read([Text(credit), amendment(second, 2)] + first.map(fields => amendment(fields)))
}

test "a name is held back while an earlier amendment that may have changed its field is left out" {
  first: List<Text> = each(
    [],
    [":46B:/DELETE/CERTIFICATE"],
    [":46A:/ADD/VISA\n:32B:EUR1,"],
    [":27:1/2\n:44C:270409"],
    [":44C:270409", ":44C:270410"],
    [":79:DOCUMENTS ARE RENUMBERED"],
  )

  // The earlier amendment may have added a clause 5.
  instruction = each(
    "/DELETE/ITEM 3",
    "/DELETE/ITEM 5",
    "/DELETE/IN ITEM 3: 1 ORIGINAL",
    "/ADD/ITEM 3 TO READ: VISA",
    "/ADD/IN ITEM 3 READ 2 I/O 1",
  )
  terms = after_first(first, ":46B:{instruction}")
  expect terms.texts() == [invoice, bills, fumigation, weight]
  expect terms.amendments[1].hold?.kind == :earlier_left_out
  expect terms.amendments[1].hold?.reason
    == "field 46B has \"{instruction}\", which names a clause while amendment 1 is left out"
  expect after_first(first, ":46B:/DELETE/{fumigation}").texts() == [invoice, bills, weight]
}

test "an earlier amendment that's held back over other fields is no obstacle" {
  first = each(":45B:/DELETE/ROBUSTA", ":33B:EUR1,\n:22A:ISSU\n:72Z:THANKS", ":23S:CANCEL")
  terms = after_first([first], ":45B:/ADD/IN JUTE\n:46B:/DELETE/" + each("ITEM 3", fumigation))
  expect terms.amendments[0].hold is not none and terms.texts() == [invoice, bills, weight]
}

test "wording that only looks like a name doesn't wait for an earlier amendment" {
  terms = after_first([], ":45B:/DELETE/ITEM 1\n/ADD/LOT 7", credit_with(goods: "ITEM 1: 320 BAGS"))
  expect terms.texts("45A") == ["LOT 7: 320 BAGS"]
}

test "the reason gives the first amendment that's in the way, in any of the named fields" {
  terms = Terms.read([
    credit_with(goods: "1. ARABICA"),
    amendment(":47B:/DELETE/NOTHING", 1),
    amendment(":46B:/DELETE/NOTHING", 2),
    amendment(":45B:/DELETE/ITEM 1\n:46B:/DELETE/ITEM 3", 4),
  ])
  expect terms.amendments[3].hold?.reason.ends_with("amendment 2 is left out") == true
}

fn originals(terms: Terms) -> List<Int?> { terms.clauses().map(clause => clause.counts?.originals) }

test "wording is looked for only in the clause that's named" {
  _ = hold_of("/DELETE/1 ORIGINAL\n/ADD/2 ORIGINALS", :wording_ambiguous)
  head = each("IN ITEM 4: ", "+in clause no. 4 :\n", "IN\nPARA\n4:")
  terms = amended(":46B:/DELETE/{head}1 ORIGINAL\n/ADD/2 ORIGINALS")
  expect terms.texts() == [invoice, bills, fumigation, "4. WEIGHT CERTIFICATE IN 2 ORIGINALS"]
  expect originals(terms) == [3, none, 1, 2]
  expect amended(":46B:/DELETE/{head}{weight}").removed() == [weight]
}

test "the wording has to be in exactly one place in the clause that's named" {
  expect hold_of("/DELETE/IN ITEM 1: FREIGHT COLLECT", :wording_not_found)
    == `field 46B has "/DELETE/IN ITEM 1: FREIGHT COLLECT", whose wording isn't in clause 1`
  (instruction, kind) = each(
    ("/DELETE/IN ITEM 9: FREIGHT COLLECT", HoldKind.wording_not_found),
    ("/DELETE/IN ITEM 2: OF", HoldKind.wording_ambiguous),
    ("/DELETE/IN ITEM 2:", HoldKind.unclear),
    ("/DELETE/IN ITEM 2: 2.", HoldKind.unclear),
    ("/DELETE/IN ITEM 2: 3. FUMIGATION", HoldKind.unclear),
    ("/DELETE/IN ITEM 2: COLLECT\n3. FUMIGATION", HoldKind.unclear),
  )
  expect hold_of(instruction, kind).contains("\"{instruction.replace("\n", " ")}\"")
}

test "a removal from a named clause is ambiguous if the field has its very words" {
  _ = hold_of("/DELETE/IN ITEM 1: VISA", :wording_ambiguous, "1. VISA\n2. AS IN ITEM 1: VISA")
  _ = hold_of("/DELETE/IN ITEM 1: VISA", :wording_not_found, "AS IN ITEM 1: VISA")
}

test "a removal from a named clause may leave a gap, or overlap another" {
  expect hold_of("/DELETE/IN ITEM 1: AND 2 COPIES\n/ADD/30. APRIL", :unclear)
    .contains(`"30. APRIL", which isn't plainly a new clause`)
  expect hold_of("/DELETE/IN ITEM 4: 1 ORIGINAL\n/DELETE/ITEM 4", :unclear)
    == `field 46B has "/DELETE/ITEM 4", whose wording overlaps other wording that it removes`
}

test "a clause that's given anew keeps its place, its label and its source" {
  wording = "PHYTOSANITARY CERTIFICATE IN 2 ORIGINALS"
  instructions = each(
    "/ADD/ITEM 3 TO READ AS FOLLOWS:\n3. {wording}",
    "/ADD/clause no.3 should\nread as :3){wording}",
    "/DELETE/POINT 3\n/ADD/{wording}",
    "/DELETE/ITEM 3\n/ADD/+ITEM 3 NOW READS: {wording}",
  )
  terms = amended(":46B:{instructions}")
  expect terms.texts() == [invoice, bills, "3. {wording}", weight] and terms.removed().is_empty()

  clause = terms.clauses()[2]
  expect clause.counts?.originals == 2 and clause.counts?.copies == 0
  expect clause.source == Source { amendment: none, tag: "46A", pages: [1] }
  source = Source { amendment: 1, tag: "46B", pages: [1] }
  expect clause.revisions == [Revision { source, removed: fumigation[3..], added: wording }]
}

test "a clause's new wording is kept word for word, whatever it looks like" {
  wording = each("+10 CENTS", "1-KG BAGS", "(2) COPIES", "1) GROSS\n2) NET", "SEE ITEM 2", "A:\n+B")
  expect amended(":46B:/ADD/ITEM 1 TO READ: {wording}").texts()
    == ["1. {wording}", bills, fumigation, weight]
}

test "a clause that's given anew isn't another removal's replacement" {
  instructions = """
    /DELETE/IN ITEM 1: AND 2 COPIES
    /ADD/ITEM 4 TO READ: WEIGHT NOTE IN 2 ORIGINALS
    /ADD/5. COPY OF ITEM 4
    """
  expect amended(":46B:{instructions}").texts() == [
    "1. COMMERCIAL INVOICE IN 3 ORIGINALS",
    bills,
    fumigation,
    "4. WEIGHT NOTE IN 2 ORIGINALS",
    "5. COPY OF ITEM 4",
  ]

  terms = amended(":46B:/DELETE/ITEM 3\n/ADD/ITEM 4 TO READ: VISA\n/ADD/PERMIT")
  expect terms.texts() == [invoice, bills, "4. VISA", "PERMIT"] and terms.removed() == [fumigation]
}

test "a clause that's given anew overlaps any other change to it" {
  other =
    each("/ADD/ITEM 4 TO READ: X", "/DELETE/WEIGHT", "/DELETE/ITEM 4\n/ADD/X", "/DELETE/ITEMS 4, 2")
  expect hold_of("{other}\n/ADD/ITEM 4 TO READ: VISA", :unclear).contains("overlaps")
}

test "a revision has each page of its instructions once" {
  (first, second) = each(
    ("/ADD/ITEM 3 TO READ: A", "B"),
    ("/DELETE/ITEM 3", "/ADD/ITEM 3 TO READ: A"),
    ("/ADD/READ PEST", "I/O FUMIGATION"),
  )
  pages = [amendment(":27:1/2\n:46B:{first}"), amendment(":27:2/2\n:46B:{second}")]
  expect Terms.read([credit_with()] + pages).clauses()[2].revisions[0].source.pages == [1, 2]
}

test "new wording is held back if it's empty, or may be for another clause" {
  instruction = each(
    "/REPALL/ITEM 3 TO READ: PACKING LIST",
    "/ADD/ITEM 3 TO READ:",
    "/ADD/ITEM 3 TO READ: 3.",
    "/ADD/ITEM 3 TO READ: -",
    "/ADD/ITEM 3 TO READ: 2. PACKING LIST",
    "/ADD/ITEM 3 TO READ: PACKING LIST\nITEM 4 TO READ: WEIGHT NOTE",
    "/ADD/ITEM 3 TO READ: PACKING LIST\n5. WEIGHT NOTE",
    "/ADD/5. A VISA FOR THE DRIVER, AND PARA 9 NOW\nREADS AS FOLLOWS: WEIGHT NOTE",
  )
  before = if instruction.starts_with("/ADD/") { each("", "/DELETE/COLLECT\n") } else { "" }
  expect hold_of(before + instruction, :unclear).contains("\"{instruction.replace("\n", " ")}\"")
  expect hold_of("/REPALL/1. VISA\n/ADD/ITEM 1 TO READ: PERMIT", :unclear)
    .contains("/ADD/ITEM 1 TO READ: PERMIT")
}

test "a clause can't be given anew if no label has its number" {
  plus = "+INVOICE IN 3 ORIGINALS\n+PACKING LIST IN 2 ORIGINALS"
  instruction = "/ADD/ITEM 2 TO READ: WEIGHT NOTE"
  expect hold_of(instruction, :wording_not_found, plus).contains(instruction)
}

test "numbers keep their meaning from one amendment to the next, in any order of arrival" {
  amendments = [
    amendment(":46B:/DELETE/ITEM 2", 1),
    amendment(":46B:/ADD/ITEM 3 TO READ: PACKING LIST IN 2 ORIGINALS", 2),
    amendment(":46B:/DELETE/ITEM 2", 3),
  ]
  order = each([0, 1, 2], [0, 2, 1], [1, 0, 2], [1, 2, 0], [2, 0, 1], [2, 1, 0])
  terms = Terms.read(order.map(at => amendments[at]) + [credit_with()])
  expect terms.amendments.map(outcome => outcome.hold?.kind) == [none, none, :wording_not_found]
  expect terms.texts() == [invoice, "3. PACKING LIST IN 2 ORIGINALS", weight]
}

test "READ and INSTEAD OF come to the same as a removal and its replacement" {
  instruction = each(
    "/ADD/IN ITEM 4 PLS READ 2 ORIGINALS I/O 1 ORIGINAL",
    "/ADD/+in point no. 4 read\n2 ORIGINALS\ninstead\nof 1\noriginal",
    "/ADD/IN ITEM 4 PLEASE READ 2 ORIGINALS I/\nO 1 ORIGINAL",
  )
  expect amended(":46B:{instruction}").fields
    == amended(":46B:/DELETE/IN ITEM 4: 1 ORIGINAL\n/ADD/2 ORIGINALS").fields
}

test "READ and INSTEAD OF look in the whole field if they name no clause" {
  fields = ":45B:/ADD/READ 360 BAGS INSTEAD OF 320 BAGS"
  expect amended(fields).texts("45A") == ["360 BAGS OF ARABICA"]
  expect after_first([], fields).texts("45A") == ["360 BAGS OF ARABICA"]
  expect hold_of("/ADD/READ THE CONTRACT", :unclear).contains("reads like a change")
}

test "the new wording of READ and INSTEAD OF never becomes a clause" {
  (instruction, text) = each(
    ("READ + 1 COPY I/O AND 2 COPIES", "1. COMMERCIAL INVOICE IN 3 ORIGINALS + 1 COPY"),
    ("READ 1. TAX I/O COMMERCIAL", "1. TAX INVOICE IN 3 ORIGINALS AND 2 COPIES"),
    ("IN ITEM 1 READ 1. TAX I/O 1. COMMERCIAL", "1. TAX INVOICE IN 3 ORIGINALS AND 2 COPIES"),
  )
  expect amended(":46B:/ADD/{instruction}").texts() == [text, bills, fumigation, weight]

  plus = "+A B\n+C"
  expect amended(":46B:/ADD/READ +X I/O +A", credit_with(plus)).texts() == ["+X B", "+C"]
  _ = hold_of(each("/ADD/READ +X I/O B", "/ADD/READ X\n+Y I/O B"), :unclear, plus)
}

test "READ and INSTEAD OF don't replace what an earlier instruction removes" {
  terms = amended(":46B:/DELETE/ITEM 3\n/ADD/READ PREPAID I/O COLLECT")
  expect terms.texts() == [invoice, bills.replace("COLLECT", "PREPAID"), weight]
}

test "READ and INSTEAD OF need one old wording and one new" {
  (instruction, kind) = each(
    ("/ADD/READ 2 ORIGINALS I/O 1 ORIGINAL", HoldKind.wording_ambiguous),
    ("/ADD/IN ITEM 1 READ PREPAID I/O COLLECT", HoldKind.wording_not_found),
    ("/ADD/IN ITEM 9 READ PREPAID I/O COLLECT", HoldKind.wording_not_found),
    ("/ADD/READ INSTEAD OF COLLECT", HoldKind.unclear),
    ("/ADD/IN ITEM 2 READ PREPAID I/O", HoldKind.unclear),
    ("/ADD/READ PREPAID I/O COLLECT AND TAX INSTEAD OF COMMERCIAL", HoldKind.unclear),
    ("/ADD/READ 3. PREPAID I/O COLLECT", HoldKind.unclear),
    ("/ADD/READ 5. PEST I/O 3. FUMIGATION", HoldKind.unclear),
    ("/ADD/READ ITEM 3 TO READ: VISA I/O COLLECT", HoldKind.unclear),
  )
  expect hold_of(instruction, kind).contains("\"{instruction}\"")
}

test "wording for the end of a field is held back if it opens with a clause's name" {
  wording = each(
    "ITEM 3 IS CANCELLED",
    "PLS DELETE ITEM 3",
    "+ - pls, delete\nclause no. 3",
    "AMEND B/L (ITEM 2)",
    "PLS AMEND B/L,ITEM 2",
    "ITEMS 9 AND 3 ARE CANCELLED",
    "ITEM 3 TO READ PACKING LIST",
    "IN ITEM 2 READ PREPAID",
  )
  code = each("/ADD/", "/REPALL/", "/ADD/5. VISA\n/ADD/", "/DELETE/ITEMS 3 AND 4\n/ADD/")
  expect hold_of(code + wording, :unclear).contains("\"{wording.replace("\n", " ")}\"")
}

test "other wording may have a name in it" {
  wording = each("PLS SEND COPY ITEM 3", "ITEM 9 IS OPTIONAL", "5. ITEM 3 IN ENGLISH")
  expect amended(":46B:/ADD/{wording}").texts() == [invoice, bills, fumigation, weight, wording]
  expect amended(":46B:/DELETE/COLLECT\n/ADD/AS IN ITEM 1").texts()[1]
    == bills.replace("COLLECT", "AS IN ITEM 1")
  expect amended(":45B:/ADD/ITEM 2: 40 BAGS", credit_with(goods: "ITEM 1: 320 BAGS")).texts("45A")
    == ["ITEM 1: 320 BAGS", "ITEM 2: 40 BAGS"]
}

test "a clause that's added again doesn't stand beside the old one" {
  wording = "4. WEIGHT CERTIFICATE IN 2 ORIGINALS"
  expect hold_of("/ADD/{wording}", :unclear)
    == "field 46B adds \"{wording}\", which would share its number with another clause"
}

const scraps =
  "A|é|ቡና|+|\n|\n+|\n2.|\n3)|\n(5)|\n5.|2.|4|-|:|.|,|OF|SET|1 ORIGINAL|ITEM 3|I/O|TO READ:"

fn odd_wording(edit rng: random.Rng) -> Text {
  choices = scraps.split('|').list()
  var text = ""
  for _ in 0..rng.below(5) {
    text += [" ", ""][rng.below(2)] + choices[rng.below(choices.size)]
  }

  text
}

test "whatever its wording, an instruction that names a clause leaves the others alone" {
  form = each("/DELETE/IN ITEM 2: @", "/ADD/ITEM 2 TO READ: #", "/ADD/IN ITEM 2 READ # I/O @")
  var rng = random.new(1), applied = 0
  issued = Terms.read([credit_with()]).clauses()
  for _ in 0..1000 {
    removed = if rng.below(2) == 0 { odd_wording(edit rng) } else { "FULL SET" }
    instruction = form.replace("@", removed).replace("#", odd_wording(edit rng))
    terms = Terms.read([credit_with(), amendment(":46B:{instruction}")])
    clauses = terms.clauses()
    expect clauses.map(clause => clause.number) == [1, 2, 3, 4]
    expect clauses[0] == issued[0] and clauses[2..] == issued[2..]
    expect (clauses[1] == issued[1]) == (terms.amendments[0].hold is not none)
    if terms.amendments[0].hold is none { applied += 1 }
  }

  expect applied > 100
}
