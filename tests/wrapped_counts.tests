// A bank may wrap "1 ORIGINAL + 2 COPIES" before the plus, which then looks like a clause's label.

import ../src/counts { Counts }
import ./amending { clauses_in, counted, credit_with, terms_after, terms_of, texts_in }

type Count = Int where 1 <= it <= 9

fn counts_in(documents: Str, amendments: [Text] = []) -> List<Counts?> {
  clauses_in(terms_after(credit_with(documents), amendments)).map(clause => clause.counts)
}

fn originals(count: Int) -> Counts? { Counts { originals: count, copies: 0 } }

test "a document isn't counted without the copies on its next line" {
  documents = """
    +COMMERCIAL INVOICE IN 1 ORIGINAL
    + 2 COPIES
    +PACKING LIST IN 2 ORIGINALS
    +3 ORIGINALS OF WEIGHT NOTE
    """
  terms = terms_of(credit_with(documents))
  expect counted(terms) == ["+: no counts", "+: no counts", "+: 2 and 0", "+: 3 and 0"]
  expect texts_in(terms).join("\n") == documents
}

test "wrapping a clause before a plus never gives it some of its counts" (count: Count) {
  first = each("+INVOICE IN 1 ORIGINAL", "+FULL SET OF B/L", "3 COPIES OF INVOICE")
  rest = each(
    " # COPIES",
    "# Photocopies",
    " TWO (2) NON-NEGOTIABLE\nCOPIES",
    " # SIGNED COPIES",
    " 1 ORIGINAL AND # COPIES",
    " 1 SET OF # COPIES",
    " COPY",
    " # CPS",
    " # N/N",
  ).replace("#", "{count}")
  ending = each("", ".", " ISSUED BY THE SELLER", ", ALL DULY SIGNED", " STATING THAT 2 LOTS WENT")
  expect counts_in("{first}\n+{rest}{ending}\n+PERMIT IN 2 ORIGINALS") == [none, none, originals(2)]
}

test "a clause that names its document leaves the one before it counted" (count: Count) {
  next = each(
    "# ORIGINALS OF WEIGHT NOTE",
    "# ORIGINALS WEIGHT NOTE ISSUED BY ECX",
    "# SIGNED COPIES OF INVOICE",
    "# COPIES OF SIGNED INVOICE",
    "1 ORIGINAL WITH # COPIES OF PERMIT",
    "SIGNED INVOICE IN # ORIGINALS",
    "FULL SET OF ORIGINAL SIGNED B/L",
  ).replace("#", "{count}")
  counts = counts_in("+PERMIT IN 2 ORIGINALS\n+{next}")
  expect counts[0] == originals(2) and counts[1] is not none
}

test "only a count after a plus puts another clause in doubt" {
  documents = each(
    "1. PERMIT IN 2 ORIGINALS\n2. 3 COPIES",
    "+PERMIT IN 2 ORIGINALS\n+PHOTO SHOWING THE BAGS",
    "+PERMIT IN 2 ORIGINALS\n+320 SIGNED TAGS",
  )
  expect counts_in(documents) == [originals(2), none]
}

test "the doubt comes and goes with an amendment" {
  expect counts_in("+PERMIT IN 2 ORIGINALS", [":46B:/ADD/+ 2 COPIES"]) == [none, none]
  expect counts_in("+PERMIT IN 2 ORIGINALS\n+ 2 COPIES", [":46B:/DELETE/2 COPIES"])
    == [originals(2)]
}
