# Export Credit Messages

A library for Go that reads a bank's letter of credit and its amendments (SWIFT MT700, 701, 707, 708, 710 and 711), and gives the terms now in force with each clause's source. It rejoins pages, separates clauses, reads their counts of originals and copies, and applies /ADD/, /DELETE/ and /REPALL/. An amendment whose removed wording isn't in exactly one place is held back whole, and so is one that leaves a gap in a clause and adds what may have been meant for it. So is one whose lines may have been meant another way, as "Limits" describes. An amendment may also name a clause by its number. One that the exporter has refused is left out. What it can't interpret, it keeps word for word.

It stores nothing: the office passes all of a credit's messages, and any refusals, on each call. NOTES.md has the detailed rules.

## Try it
You need Go 1.22 or later, with cgo.

```sh
stet release credit.stet --lib c -o go/credit/lib
cd go
go build -o ../tmp/terms ./cmd/terms
../tmp/terms ../samples/*.txt
```

That prints [samples/terms.out](samples/terms.out), and exits with 3, because the second amendment is held back. The samples are made up, and no real bank's messages have been tried. Here's a part:

```text
Amendment 1: applied
    > removed from 46A: "5. FUMIGATION CERTIFICATE IN 1 ORIGINAL"
…
Amendment 2: HELD BACK, as field 46B removes "CERTIFICATE IN", which is in more than one place
…
45A Description of goods
  360 BAGS OF WASHED ARABICA COFFEE, SIDAMO GRADE 2, FOB DJIBOUTI
    > from the credit (45A, page 1)
    > amendment 1 (45B, page 1) replaced "320 BAGS" with "360 BAGS"
```

## Refusing an amendment
An amendment doesn't bind the exporter who refuses it (UCP 600 article 10). Pass its messages as usual, and give its number before the files. Several numbers go between commas, as in `--refused 1,3`.

```sh
../tmp/terms --refused 2 ../samples/*.txt
```

That exits with 0, since a refused amendment needs no more attention. It changes no term, and stays on record:

```text
Amendment 2: REFUSED by the exporter
  :31C:270104
  :22A:ISSU
  :44C:270409
  :46B:/DELETE/CERTIFICATE IN
  /ADD/CERTIFICATE, LEGALIZED, IN
```

In Go, the numbers follow the messages, as in `credit.ReadTerms(messages, 1, 3)` and `credit.WriteSheet(messages, refused...)`. Each amendment's `Status` is `Applied`, `HeldBack` or `Refused`. A refused one has no `Hold` and isn't in `Held()`, so go by `Status` to tell whether one applied.

If no page of a refused amendment is among the messages, no terms are given. The error's kind is `RefusedNotReceived`, and the command exits with 1.

Later amendments are judged against the terms without the refused one. But one that names a clause by its number is held back if the refused one may have changed that field, since the bank's numbers may count on it.

## Naming a clause
ITEM, CLAUSE, POINT or PARA, perhaps NO., and a number name the clause whose label has that number. There are four forms:

| Form | Example | What it does |
|-|-|-|
| 1 | `/DELETE/ITEM 5`, `/DELETE/ITEMS 5, 2 AND 3` | Removes the clauses. A replacement may follow a single one. |
| 2 | `/ADD/ITEM 4 TO READ: WEIGHT NOTE` | Replaces all of the clause's words. So do "SHOULD READ" and "NOW READS". |
| 3 | `/DELETE/IN ITEM 2: FREIGHT COLLECT` | Removes wording from that clause. A replacement may follow. |
| 4 | `/ADD/IN ITEM 2 READ PREPAID INSTEAD OF COLLECT` | Replaces wording in that clause, or anywhere in the field without "IN ITEM 2". "I/O" means "INSTEAD OF". |

The amendment is held back if no clause has the number or two have, if a line inside that clause looks like another clause or a line elsewhere has its label, if a wrapped count may follow it, if it opens an unnumbered addition with a name in some other way, as in "/ADD/ITEM 3 IS CANCELLED", or while an earlier amendment that may have changed the field is missing, held back or refused. So is one that adds a clause whose number another has. Each applied amendment lists the clauses that it deleted, named or quoted.

## Call it from Go
Import `exportcredit/credit`. From another module, point to the go/ folder with a `replace` line.

```go
terms, err := credit.ReadTerms(messages) // One string for each page, in any order.
if err != nil {
	return err // A *credit.Refusal says why, and which message is at fault.
}
for _, amendment := range terms.Held() {
	fmt.Println("held back:", amendment.Number, amendment.Hold.Reason)
}
for _, amendment := range terms.Amendments {
	for _, clause := range amendment.Removed {
		fmt.Println("removed from", clause.Tag, clause.Text)
	}
}
for _, clause := range terms.Documents() {
	fmt.Println(clause.Text, clause.Source) // clause.Counts is nil if it wasn't interpreted.
}
```

`WriteSheet` gives the same terms as text, and `ReadHeading` says which credit a message belongs to. Amounts are decimal strings. Any number of goroutines may call at once.

The longest credit that SWIFT allows, with 999 mostly short amendments, takes under 2 seconds. Time grows with the number of amendments times the size of the field, so 999 that each add eight full pages take 100 seconds and 1 GB.

## Limits
Some good amendments are held back, since they can't be told from ones that would give wrong terms. Someone then has to read them. That happens if an amendment:

- names a clause with a later line that looks labeled, even "2.5 PCT" or "60-KG BAGS", unless that's in a list of another style that counts from 1
- names a clause whose label also opens a line inside another, or that's just above a "+" line which is only a count, such as "+ 2 COPIES" or "+1 ORIGINAL SIGNED INVOICE"
- has /ADD/, /DELETE/, /REPALL/ or /REPLACE/ in a field that doesn't hold clauses, even in "NAME/ADD/TEL". Fields that change no term, such as 72Z, may have them
- adds a later line in the field's style of label that would end up inside a clause, or that's below a replacement and isn't plainly a new clause, as "15. MARCH" and "+2 COPIES OF PERMIT" aren't
- removes wording that's in several places or none if a "+" line which is only a count is read as a wrap
- adds an unnumbered clause with "INSTEAD OF", "I/O", READ or READS in it, even "/ADD/PHOTOCOPY INSTEAD OF COPY IS ACCEPTABLE"

### What to check by eye
These give wrong terms with no warning. So read each applied amendment beside the sheet, and each count beside its clause.

**A name takes too much, or is missed.**
- A name takes any other numbered clauses on its clause's line, a following "2 PACKING LIST" with no mark after its number, and a note below the last clause, such as "ALL DOCUMENTS MUST SHOW THE CREDIT NUMBER".
- If no clause has the number, "/DELETE/CLAUSE 2" cuts those words out of "AS PER CLAUSE 2 OF THE CONTRACT".

**An instruction becomes wording, and the old term stands.**
- Only the four forms are read. "/ADD/PARAGRAPH 3 IS CANCELLED" and "/ADD/4. ITEM (3) TO READ: …" go at the end of the field. "ITEM 3 IS CANCELLED" is just wording if it's a replacement, or a later line of another clause.
- Form 2 keeps an "INSTEAD OF" and the old wording after it, and any instruction on a later line that has no code. Form 4 keeps all that follows READ, such as a colon or "QUANTITY AS".
- An /ADD/ with no space before it is wording, as in "2 ORIGINALS./ADD/4. PACKING LIST". So is a mistyped tag, and ":44c:270301" leaves the old date for shipment.

**Added wording lands in the wrong place.**
- The /ADD/ after a lone /DELETE/ is taken for its replacement, even if it's "ALL OTHER TERMS UNCHANGED". If a bank puts each addition before its removal, they're paired wrongly.
- A replacement goes at the end of the field if it looks just like a new clause, as "+FREIGHT PREPAID" does among "+" clauses. So does the second half of one, if that has its own /ADD/.

**A label is misread.**
- A wrapped "2026/" and then "27. ISSUED BY" can begin a clause 27. "15. MARCH" is clause 15 if it opens a field, so the "15." stays when the date is replaced.
- A "+" that opens a line stays when its words are replaced, so changing the price "+20 USC/LB" to "-5 USC/LB" gives "+-5 USC/LB". Removing "+INVOICE IN 1 ORIGINAL" leaves a wrapped "+ 2 COPIES" behind.
- "1.320 BAGS" is read as a number, and not as clause 1. A clause may be added with the number of such a line, or of one that's inside a clause in another style, such as "3)" among "1." and "2.".

**Removed wording matches the wrong place.**
- It can match part of a word or a number: "WASHED" where "UN" ends the line before, "320 BAGS" in "1'320 BAGS" or "1 320 BAGS", and "5 PCT" in ".5 PCT".
- A second place can be missed, so that the first is changed. "320 BAGS" isn't found in "1.320 BAGS" or with a no-break space, and "3.50" isn't found in "USD3.50".

**A count is wrong.**
- After "+INVOICE IN 1 ORIGINAL", the line "+ 2 COPIES THEREOF" is taken for another document, so the invoice is shown with 0 copies.
- One original is asked for by each of "ORIGINAL CLEAN ON BOARD OCEAN BILLS", "1 ORIGINAL WEIGHT NOTE/CONTAINER", "ORIGINAL CERTIFICATE OF ORIGIN IS WAIVED", "1/3 ORIGINAL B/L TO ACCOMPANY THE GOODS" and "2 CERTIFIED COPIES OF EXPORT PERMIT".

**A message isn't what it seems.**
- One with no envelope may have been cut short. A replacement that has lost its /ADD/ line then applies as a deletion.
- Only the credit's number ties an amendment to it. One with another issuing bank or date of issue applies, and the sheet shows neither.
- A training message ({TNG:}) applies. So does an MT708 without its MT707, if field 27 is "1/1" or absent. A pre-advice with no envelope is taken for the credit.

**A field that's given anew leaves no trace of the old one.** A new 44C takes away a 44D's schedule of shipments, and a new 44D takes away the sheet's "Ship by" line.

## What's proved
The proofs start from a message that has been read into fields and lines, and end at the terms, before those go to Go or onto the sheet. They're about calls that return. Two jobs in between are only tested, and the rules below on clauses rely on both:

- **Finding the clauses.** That's where each begins, and its label's number and style. A line that isn't taken for a new clause is part of the one above, and among "+" clauses, a wrapped "+ 2 COPIES" is one of its own. The proved rules on names, numbers and places go by the clauses as they're found. Holding back an amendment because such a line leaves a doubt is only tested.
- **Reading an amendment's instructions.** That's whether they can be read at all or are in a field that takes none, the wording that each removes or adds, the clause that it names, and which addition replaces which removal.

These rules are proved:

- **The credit.** No message is passed over, and none is about another credit. Neither a credit nor an amendment is used if it lacks a page that its headings announce, and an amendment isn't if its pages have different dates. Each line of the credit below its headings goes into one clause of its field, word for word and in page order.
- **The terms.** They're the credit with just the amendments that are reported as applied, taken in the order of their numbers. Every amendment that has arrived is reported, and one that's held back changes nothing. The reason for holding it is only tested.
- **Refusals.** An amendment is reported as refused just when the office gives its number. It's then neither applied nor held back, changes no term, lists no removed clause, and is quoted if its pages can be joined. If all are refused, the terms are the credit as it was issued. A refusal stops the terms from being given just when no page of that amendment is there. Which error is then given is only tested.
- **When an amendment applies.** One that can be read, and isn't refused, applies just when all of these hold:
  - Each wording that it removes is in exactly one place, is more than a label, and overlaps no other. A place has whole words, and the same numbers as the wording.
  - Any change of amount is in the credit's currency, and leaves an amount that's neither negative nor too large.
  - No replacement begins like the field's next clause. Spotting one that does is only tested.
  - No doubt is found about a line inside a clause, a later line that it adds, a wrapped count, or an addition that reads like a change. Finding those is only tested.
  - It keeps the next four rules.
- **Gaps.** If an amendment takes some of a clause's words, keeps others and puts nothing in their place, all that it adds at the end of that field has to be plainly a new clause. Such a clause is labeled in the style of one in force. It has the next number, the number of a clause that's removed whole, or a bare "+" with no figure next.
- **Names.** A name has to be the number of exactly one clause, and what it removes is all of that clause or one place in it. If all of a field's removals name their clauses, the others are left as they were. The new wording of form 2 or 4 takes the old wording's place, and never becomes a clause. It may begin with a label in the field's style only to restate that clause's start. No unnumbered clause is added that opens with the name of one in force, but spotting such an opening is only tested.
- **Earlier amendments.** An amendment that names a clause doesn't apply while an earlier one is left out that may have changed that field. That's one which hasn't arrived, whose pages can't be joined, or which is held back or refused and has that field or an unknown one. Which fields are unknown is only tested.
- **Numbers.** A clause that an amendment adds never has the number of another that's then in its field.
- **A reworded field.** Each clause keeps its label, and all its words and marks in order, except that removed wording gives way to its replacement. No two words run together, though the spaces in a changed clause may differ. A clause goes only if it has no word left, or under /REPALL/. Added clauses follow at the end, word for word.
- **Other fields.** They stay as they were, unless the amendment gives them anew or gives one that takes their place, as 44D does for 44C. No other field takes the place of the expiry, the amount or a field of clauses. Which of the rest take each other's place is only tested.
- **The amount.** If the issued amount can be interpreted, the one that's shown is exactly that, with the increases and decreases of the applied amendments. The range that's shown has just the drawings that the tolerance in force allows. That covers reading and writing the figures, apart from the two percentages that are shown.
- **Sources.** Each clause names its message and field. When a clause or the amount is changed, it keeps its earlier revisions and gets a new one, which names the amendment and has the wording before and after. The page numbers are proved too, except for wording from /ADD/, /DELETE/ or /REPALL/.

## What's only tested
Everything else, including reading messages and their acknowledgements, counts, dates, the lists of removed clauses, the JSON, the sheet, the Go package, the command, and that order and duplicates don't matter.

- Generated credits are compared with a plain model, in tests/. They have "+" and numbered clauses, all three instructions, additions of several lines, the four forms, increases, decreases and tolerances in three currencies, and pages and amendments that are lost, repeated, sent through two banks or in conflict. Any amendment that has arrived may be refused. The comparison covers each clause, source and revision, the removed clauses, each amendment's status, and the kind of each hold.
- Replacements are compared with replacing the text by hand, for wording that looks like a label and wherever it's wrapped. Other tests give the instructions in any order, and look for a replacement that became a clause, or a new clause that landed inside another.
- Deleting a clause by name is compared with quoting it, and odd wording in the other forms has to leave the other clauses alone.
- In fields with slips in their labels, a name has to change just one document or be held back, and no label may be added twice. Each numbered line that's added has to become a clause of its own or be held back.
- An amendment that applies with its counts or the field's wrapped before a plus has to leave the same words as it does unwrapped.
- Each code is tried in every known field, and the words of a change in each kind of addition, in any case of letters and wrapped anywhere.
- Odd wording is followed from a message to the sheet. Damaged messages are tested not to cause a panic, and a stray line in one not to vanish.
- Counts in many forms are wrapped before a plus, and neither half may keep any. An unknown word after the second count, as in "+ 2 COPIES THEREOF", is taken for another document.
- An unknown word straight after a count leaves it in doubt, unless the count opens the clause. Elsewhere, doubts are found from lists of words, so wording that those don't foresee could still get a wrong count.

Indexes and arithmetic that aren't proved are checked at run time, and a failed check reaches Go as an error.
