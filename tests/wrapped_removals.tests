// A "+" line that's only a count may be a wrap, so a removal has to hold up if it's read as one.

import ./amending { applied, credit_with, held, terms_after, texts_in }

const wrapped_invoice = "+INVOICE IN 1 ORIGINAL\n+ 2 COPIES"

test "wording that's also in a wrapped clause is in two places" {
  documents = "{wrapped_invoice}\n+PACKING LIST IN 1 ORIGINAL + 2 COPIES"
  expect held("/DELETE/1 ORIGINAL + 2 COPIES\n/ADD/3 ORIGINALS", :wording_ambiguous, documents)
    == `field 46B removes "1 ORIGINAL + 2 COPIES", which is in more than one place, `
      + "if a line that's only a count is a wrap"
  instruction = "/ADD/READ 3 ORIGINALS I/O 1 ORIGINAL + 2 COPIES"
  expect held(instruction, :wording_ambiguous, documents).contains("\"{instruction}\"")
}

test "a wrapped removal doesn't take another document's copies" {
  documents = "+INVOICE IN 1 ORIGINAL + 2 COPIES\n+WEIGHT NOTE IN 1 ORIGINAL"
  expect held("/DELETE/+WEIGHT NOTE IN 1 ORIGINAL\n+ 2 COPIES", :wording_not_found, documents)
    == `field 46B removes "+WEIGHT NOTE IN 1 ORIGINAL + 2 COPIES", which isn't in the terms in `
      + "force, if a line that's only a count is a wrap"
  expect applied("/DELETE/+WEIGHT NOTE IN 1 ORIGINAL\n/DELETE/+ 2 COPIES", documents)
    == ["+INVOICE IN 1 ORIGINAL"]
}

test "a wrapped clause may be removed as it's wrapped" {
  documents = "{wrapped_invoice}\n+PACKING LIST IN 1 ORIGINAL"
  expect applied("/DELETE/{wrapped_invoice}", documents) == ["+PACKING LIST IN 1 ORIGINAL"]
  _ = held("/DELETE/+INVOICE IN 1 ORIGINAL + 2 COPIES", :wording_not_found, documents)
}

test "a plus line that names a document isn't a wrap" {
  documents = "+INVOICE IN 1 ORIGINAL\n+2 COPIES OF PERMIT\n+NOTE IN 1 ORIGINAL + 2 COPIES"
  expect applied("/DELETE/1 ORIGINAL + 2 COPIES\n/ADD/3 FOLD", documents)[2] == "+NOTE IN 3 FOLD"
  next = each("+2 COPIES OF PERMIT", "+3. 1 ORIGINAL SIGNED INVOICE")
  expect applied("/DELETE/ITEM 2", "+1. VISA\n+2. NOTE\n{next}") == ["+1. VISA", next]
}

test "the clause just above a wrapped count isn't changed by name" {
  documents = "+1. PACKING LIST\n+2. INVOICE IN 1 ORIGINAL\n+ 2 COPIES"
  instruction = each(
    "/DELETE/ITEM 2",
    "/ADD/ITEM 2 TO READ: VISA",
    "/DELETE/IN ITEM 2: INVOICE",
    "/ADD/IN ITEM 2 READ VISA I/O INVOICE",
  )
  expect held(instruction, :wording_ambiguous, documents)
    == "field 46B has \"{instruction}\", but \"+ 2 COPIES\" may be the rest of clause 2"
  expect applied("/DELETE/ITEM 1", documents) == ["+2. INVOICE IN 1 ORIGINAL", "+ 2 COPIES"]
}

table Rest | text: Str {
  nothing  | ""
  copies   | " + 2 COPIES"
  in_words | " +TWO COPIES SIGNED"
  two_more | " + 2 COPIES + 1 PHOTOCOPY"
}

// The counts that follow a document's one original, and whether they're wrapped before each plus.
data Counted { rest: Rest, is_wrapped: Bool }

fn Counted.text(self, may_wrap: Bool) -> Text {
  "1 ORIGINAL" + @rest.text.replace(" +", if may_wrap and @is_wrapped { "\n+" } else { " +" })
}

// Returns the field's words, or none if the amendment is held back.
fn words_after(documents: [Counted], form: Str, quoted: Counted, may_wrap: Bool) -> List<Text>? {
  lines = List.filled_by(documents.size, at => {
    "+{at + 1}. PAPER{at + 1} IN {documents[at].text(may_wrap)}"
  })

  credit = credit_with(lines.join("\n"))
  terms = terms_after(credit, [":46B:" + form.replace("#", quoted.text(may_wrap))])
  if terms.amendments[0].hold is not none { return none }

  // If only the words above a wrap are quoted, their label goes with them, and otherwise stays.
  text = texts_in(terms).join(" ").replace("+2. ", "").replace("+", " ")
  text.words().map(word => Text(word))
}

test "a wrap before a plus may hold an amendment back, but never changes what it does" (
  documents: [Counted; 3],
  quoted: Counted,
) {
  form = each(
    "/DELETE/#",
    "/DELETE/+2. PAPER2 IN #",
    "/DELETE/#\n/ADD/3 FOLD",
    "/ADD/READ 3 FOLD I/O #",
    "/DELETE/IN ITEM 2: #",
    "/DELETE/ITEM 2",
    "/ADD/ITEM 2 TO READ: VISA",
  )
  wrapped = words_after(documents, form, quoted, true) else return
  expect words_after(documents, form, quoted, false) == wrapped
}
