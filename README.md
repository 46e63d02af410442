# Export Credit Messages

A coffee exporter is paid under a letter of credit, which is a bank's promise to pay if the right documents are presented on time. The bank sends the credit as tagged text, and later sends amendments that change it. This library for Go reads those messages, and gives the terms now in force: the amount, the deadlines, and each clause with the message that it came from. For each document, it also says how many originals and copies to present, if it can tell.

If an amendment leaves a doubt, the library holds all of it back and says why, so that someone can take it up with the bank. Wording that it can't interpret is kept word for word.

Below, *the exporter* is the seller who is to be paid, and *the office* is the exporter's Go service, which keeps the messages and calls the library. The library stores nothing, so the office passes all of a credit's messages on each call.

## Try it
You need Stet, and Go 1.22 or later with cgo. From the project's top folder, build the library and the `terms` command, and run that on the sample messages:

```sh
stet release credit.stet --lib c -o go/credit/lib
go -C go build -o ../tmp/terms ./cmd/terms
tmp/terms samples/*.txt
```

That prints *the sheet*, which is the terms written out for a person to read. It exits with 3, because the second amendment is held back. Here's a part of [samples/terms.out](samples/terms.out), which has it all:

```text
Amendment 1: applied
    > removed from 46A: "5. FUMIGATION CERTIFICATE IN 1 ORIGINAL"
…
Amendment 2: HELD BACK, as field 46B removes "CERTIFICATE IN", which is in more than one place
…
45A Description of goods
  360 BAGS OF WASHED ARABICA COFFEE, SIDAMO GRADE 2, FOB DJIBOUTI
    > from the credit (45A, page 1)
    > amendment 1 (45B, page 1) replaced "320 BAGS" with "360 BAGS"
```

The command exits with 0 if no amendment is held back, with 1 if it can give no terms, and with 2 if it's used wrongly. The samples are made up, and no real bank's messages have been tried.

## Call it from Go
Once the library is built, save this as tmp/example.go, and run `go -C go run ../tmp/example.go`.

```go
package main

import (
	"fmt"
	"log"

	"exportcredit/credit"
)

func main() {
	// There's one string for each page, in any order.
	terms, err := credit.ReadTerms([]string{
		":20:LC1\n:31D:270430ADDIS\n:32B:USD9000,\n:46A:1. INVOICE IN 3 ORIGINALS\n2. EXPORT PERMIT",
		":20:LC1\n:26E:1\n:46B:/DELETE/3 ORIGINALS\n/ADD/2 ORIGINALS",
		":20:LC1\n:26E:2\n:46B:/DELETE/PACKING LIST",
	})
	if err != nil {
		log.Fatal(err)
	}
	for _, amendment := range terms.Held() {
		fmt.Println("Amendment", amendment.Number, "is held back, as", amendment.Hold.Reason)
	}
	for _, clause := range terms.Documents() {
		fmt.Println(clause.Text)
		if clause.Counts != nil { // It's nil if the counts couldn't be interpreted.
			fmt.Println("  copies:", clause.Counts.Copies)
		}
	}
}
```

It prints:

```text
Amendment 2 is held back, as field 46B removes "PACKING LIST", which isn't in the terms in force
1. INVOICE IN 2 ORIGINALS
  copies: 0
2. EXPORT PERMIT
```

`WriteSheet` gives the same terms as the sheet, and `ReadHeading` says which credit a message belongs to. Amounts are decimal strings. Any number of goroutines may call at once. To import the package from another module, point to the go/ folder with a `replace` line.

If the messages give no terms at all, as when a page of the credit is missing, the error is a `*credit.Refusal`. It says why, and which message is at fault.

The longest credit that the banks' format allows, with 999 mostly short amendments, takes under 2 seconds. Time grows with the number of amendments times the size of the field, so 999 that each add eight full pages take 100 seconds and 1 GB.

## How a credit is written
The messages are in the format that SWIFT, the banks' network, has used since 2018. A credit is an MT700 or MT710, an amendment is an MT707, and their further pages are MT701, MT711 and MT708. A message may have SWIFT's *envelope* of `{1:…}` blocks around it. It's made of *fields*, each of which begins with a tag such as `:46A:`.

- The fields for the goods (45), the documents (46) and the conditions (47, and 49G, H, M and N) hold *clauses*.
- A *label* is the mark that begins a clause, such as "+", "3." or "(3)".
- A *style* is what the labels of one list have in common. "1." and "2." are in one style, "1)" is in another, and all that begin with "+" are in a third.
- A *wrap* is a line break in the middle of a sentence, which a bank makes when a line is full. It can make wording look like a label, as when "1 ORIGINAL + 2 COPIES" is wrapped before the plus. That's a *wrapped count*.

An amendment changes clauses by *instructions*, each of which begins with a code. /ADD/ adds wording at the end of the field, /DELETE/ removes the wording that it quotes, and /REPALL/ replaces the whole field. An /ADD/ straight after a lone /DELETE/ is its *replacement*, and takes the removed wording's place. A removal that takes some of a clause's words, keeps others and puts nothing in their place leaves a *gap*.

### Naming a clause
An instruction may use a clause's *name*, which is ITEM, CLAUSE, POINT or PARA, perhaps NO., and the number in its label. There are four forms:

| Form | Example | What it does |
|-|-|-|
| 1 | `/DELETE/ITEM 5`, `/DELETE/ITEMS 5, 2 AND 3` | Removes the clauses. A replacement may follow a single one. |
| 2 | `/ADD/ITEM 4 TO READ: WEIGHT NOTE` | Replaces all of the clause's words. So do "SHOULD READ" and "NOW READS". |
| 3 | `/DELETE/IN ITEM 2: FREIGHT COLLECT` | Removes wording from that clause. A replacement may follow. |
| 4 | `/ADD/IN ITEM 2 READ PREPAID INSTEAD OF COLLECT` | Replaces wording in that clause, or anywhere in the field without "IN ITEM 2". "I/O" means "INSTEAD OF". |

The amendment is held back if no clause has the number, or if two have. It's also held back while an earlier amendment that may have changed that field is missing, held back or refused, since the bank's numbers may count on that one.

## When the exporter refuses an amendment
An amendment doesn't bind an exporter who refuses it (UCP 600 article 10). No message says so, and every amendment counts until the office does. Pass its messages as usual, and give its number before the files. Several numbers go between commas, as in `--refused 1,3`.

```sh
tmp/terms --refused 2 samples/*.txt
```

That exits with 0, since a refused amendment needs no more attention. It changes no term, and later amendments are judged against the terms without it. It stays on record:

```text
Amendment 2: REFUSED by the exporter
  :31C:270104
  :22A:ISSU
  :44C:270409
  :46B:/DELETE/CERTIFICATE IN
  /ADD/CERTIFICATE, LEGALIZED, IN
```

In Go, the numbers follow the messages, as in `credit.ReadTerms(messages, 1, 3)`, and their order and any repeats don't matter. Each amendment's `Status` is `Applied`, `HeldBack` or `Refused`. A refused one has no `Hold` and isn't in `Held()`, so go by `Status` to tell whether one applied.

Two of Go's names are easy to confuse. `Refused` is the status of an amendment that the exporter has turned down, and the terms are still given. `Refusal` is the library's error when it can give no terms. They meet only if no page of a refused amendment is among the messages, which is an error of the kind `RefusedNotReceived`.

## Limits
### Good amendments that are held back
Some good amendments can't be told from ones that would give wrong terms, so someone has to read them. An amendment is held back if it does any of these, and NOTES.md has the exact rules:

- It leaves a gap, and adds wording at the end of that field that isn't plainly a new clause.
- It names a clause with a later line that looks labeled, even "2.5 PCT" or "60-KG BAGS", or one whose label also opens a line inside another.
- It names the clause just above what may be a wrapped count, even "+1 ORIGINAL SIGNED INVOICE", or removes wording that's in several places or none if that line is a wrap.
- It adds a later line in the field's style that would end up inside a clause, or that's below a replacement and isn't plainly a new clause, as "15. MARCH" and "+ TWO COPIES" aren't.
- It adds an unnumbered clause that opens with a name or reads like a change, even "/ADD/PHOTOCOPY INSTEAD OF COPY IS ACCEPTABLE".
- It has a code in a field that doesn't hold clauses, even in "NAME/ADD/TEL".

### What to check by eye
These give wrong terms with no warning. So read each applied amendment beside the sheet, and each count beside its clause.

**A name takes too much, or is missed.**
- A name takes any other numbered clauses on its clause's line, a following "2 PACKING LIST" with no mark after its number, and a note below the last clause, such as "ALL DOCUMENTS MUST SHOW THE CREDIT NUMBER".
- If no clause has the number, "/DELETE/CLAUSE 2" cuts those words out of "AS PER CLAUSE 2 OF THE CONTRACT".

**An instruction becomes wording, and the old term stands.**
- Only the four forms are read. "/ADD/PARAGRAPH 3 IS CANCELLED" and "/ADD/4. ITEM (3) TO READ: …" go at the end of the field. "ITEM 3 IS CANCELLED" is just wording if it's a replacement, or a later line of another clause.
- Form 2 keeps an "INSTEAD OF" and the old wording after it, and any instruction on a later line that has no code. Form 4 keeps all that follows READ, such as a colon or "QUANTITY AS".
- An /ADD/ with no space before it is wording, as in "2 ORIGINALS./ADD/4. PACKING LIST". So is a mistyped tag, and ":44c:270301" leaves the old date for shipment.

**Added wording lands in the wrong place.**
- The /ADD/ after a lone /DELETE/ is taken for its replacement, even if it's "ALL OTHER TERMS UNCHANGED". If a bank puts each addition before its removal, they're paired wrongly.
- A replacement goes at the end of the field if it looks just like a new clause, as "+FREIGHT PREPAID" does among "+" clauses. So does the second half of one, if that has its own /ADD/.

**A label is misread.**
- A wrapped "2026/" and then "27. ISSUED BY" can begin a clause 27. "15. MARCH" is clause 15 if it opens a field, so the "15." stays when the date is replaced.
- A "+" that opens a line stays when its words are replaced, so changing the price "+20 USC/LB" to "-5 USC/LB" gives "+-5 USC/LB". Removing "+INVOICE IN 1 ORIGINAL" leaves a wrapped "+ 2 COPIES" behind.
- "1.320 BAGS" is read as a number, and not as clause 1. A clause may be added with the number of such a line, or of one that's inside a clause in another style, such as "3)" among "1." and "2.".

**Removed wording matches the wrong place.**
- It can match part of a word or a number: "WASHED" where "UN" ends the line before, "320 BAGS" in "1'320 BAGS" or "1 320 BAGS", and "5 PCT" in ".5 PCT".
- A second place can be missed, so that the first is changed. "320 BAGS" isn't found in "1.320 BAGS" or with a no-break space, and "3.50" isn't found in "USD3.50".

**A count is wrong.**
- After "+INVOICE IN 1 ORIGINAL", the line "+ 2 COPIES THEREOF" is taken for another document, so the invoice is shown with 0 copies.
- Each of these is wrongly shown as asking for one original: "ORIGINAL CLEAN ON BOARD OCEAN BILLS MADE OUT TO ORDER", "1 ORIGINAL WEIGHT NOTE/CONTAINER", "ORIGINAL CERTIFICATE OF ORIGIN IS WAIVED", "1/3 ORIGINAL B/L TO ACCOMPANY THE GOODS" and "2 CERTIFIED COPIES OF EXPORT PERMIT".

**A message isn't what it seems.**
- One with no envelope may have been cut short. A replacement that has lost its /ADD/ line then applies as a deletion.
- Only the credit's number ties an amendment to it. One with another issuing bank or date of issue applies, and the sheet shows neither.
- A training message ({TNG:}) applies. So does an MT708 without its MT707, if field 27 is "1/1" or absent. A pre-advice with no envelope is taken for the credit.

**A field that's given anew leaves no trace of the old one.** A new 44C takes away a 44D's schedule of shipments, and a new 44D takes away the sheet's "Ship by" line.

## What's proved
A rule that's proved has been checked by Stet's prover for every input, while a test tries only some inputs.

The proofs start from a message that has been read into fields and lines, and end at the terms, before those go to Go or onto the sheet. They're about calls that return. Two jobs in between are only tested, and the rules below on clauses rely on both:

- **Finding the clauses.** That's where each begins, and its label's number and style. A line that isn't taken for a new clause is part of the one above, and among "+" clauses, a wrapped "+ 2 COPIES" is one of its own. The proved rules on names, numbers and places go by the clauses as they're found. Holding back an amendment because such a line leaves a doubt is only tested.
- **Reading an amendment's instructions.** That's whether they can be read at all or are in a field that takes none, the wording that each removes or adds, the clause that it names, and which addition replaces which removal.

These rules are proved:

- **The credit.** No message is passed over, and none is about another credit. Neither a credit nor an amendment is used if it lacks a page that its headings announce, and an amendment isn't if its pages have different dates. Each line of the credit below its headings goes into one clause of its field, word for word and in page order.
- **The terms.** They're the credit with just the amendments that are reported as applied, taken in the order of their numbers. Every amendment that has arrived is reported, and one that's held back changes nothing. The reason for holding it is only tested.
- **Refused amendments.** An amendment is reported as refused just when the office gives its number. It's then neither applied nor held back, changes no term, lists no removed clause, and is quoted if its pages can be joined. If all are refused, the terms are the credit as it was issued. Refusing one stops the terms from being given just when no page of it is there. Which error is then given is only tested.
- **When an amendment applies.** One that can be read, and isn't refused, applies just when all of these hold:
  - Each wording that it removes is in exactly one place, is more than a label, and overlaps no other. A place has whole words, and the same numbers as the wording.
  - Any change of amount is in the credit's currency, and leaves an amount that's neither negative nor too large.
  - No replacement begins like the field's next clause. Spotting one that does is only tested.
  - No doubt is found about a line inside a clause, a later line that it adds, a wrapped count, or an addition that reads like a change. Finding those is only tested.
  - It keeps the next four rules.
- **Gaps.** If an amendment takes some of a clause's words, keeps others and puts nothing in their place, all that it adds at the end of that field has to be plainly a new clause. Such a clause is labeled in the style of one in force. It has the next number, the number of a clause that's removed whole, or a bare "+" with no figure next.
- **Names.** A name has to be the number of exactly one clause, and what it removes is all of that clause or one place in it. If all of a field's removals name their clauses, the others are left as they were. The new wording of form 2 or 4 takes the old wording's place, and never becomes a clause. It may begin with a label in the field's style only to restate that clause's start. No unnumbered clause is added that opens with the name of one in force, but spotting such an opening is only tested.
- **Earlier amendments.** An amendment that names a clause doesn't apply while an earlier one is left out that may have changed that field. That's one which hasn't arrived, whose pages can't be joined, or which is held back or refused and has that field or an unknown one. Which fields are unknown is only tested.
- **Numbers.** A clause that an amendment adds never has the number of another that's then in its field.
- **A reworded field.** Each clause keeps its label, and all its words and marks in order, except that removed wording gives way to its replacement. No two words run together, though the spaces in a changed clause may differ. A clause goes only if it has no word left, or under /REPALL/. Added clauses follow at the end, word for word.
- **Other fields.** They stay as they were, unless the amendment gives them anew or gives one that takes their place, as 44D does for 44C. No other field takes the place of the expiry, the amount or a field of clauses. Which of the rest take each other's place is only tested.
- **The amount.** If the issued amount can be interpreted, the one that's shown is exactly that, with the increases and decreases of the applied amendments. The range that's shown has just the drawings that the tolerance in force allows. That covers reading and writing the figures, apart from the two percentages that are shown.
- **Sources.** Each clause names its message and field. When a clause or the amount is changed, it keeps its earlier revisions and gets a new one, which names the amendment and has the wording before and after. The page numbers are proved too, except for wording from /ADD/, /DELETE/ or /REPALL/.

## What's only tested
Everything else is only tested. That includes reading messages and their acknowledgements, counts, dates, the lists of removed clauses, the JSON, the sheet, the Go package, the command, and that order and duplicates don't matter. The same goes for which reason is given when an amendment has several faults.

- Generated credits are compared with a plain model, in tests/. They have "+" and numbered clauses, all three instructions, additions of several lines, the four forms, increases, decreases and tolerances in three currencies, and pages and amendments that are lost, repeated, sent through two banks or in conflict. Any amendment that has arrived may be refused. The comparison covers each clause, source and revision, the removed clauses, each amendment's status, and the kind of each hold.
- Replacements are compared with replacing the text by hand, for wording that looks like a label and wherever it's wrapped. Other tests give the instructions in any order, and look for a replacement that became a clause, or a new clause that landed inside another.
- Deleting a clause by name is compared with quoting it, and odd wording in the other forms has to leave the other clauses alone.
- In fields with slips in their labels, a name has to change just one document or be held back, and no label may be added twice. Each numbered line that's added has to become a clause of its own or be held back.
- An amendment that applies with its counts or the field's wrapped before a plus has to leave the same words as it does unwrapped.
- Each code is tried in every known field, and the words of a change in each kind of addition, in any case of letters and wrapped anywhere.
- Odd wording is followed from a message to the sheet. Damaged messages are tested not to cause a panic, and a stray line in one not to vanish.
- Counts in many forms are wrapped before a plus, and neither half may keep any. An unknown word after the second count, as in "+ 2 COPIES THEREOF", is taken for another document.
- An unknown word straight after a count leaves it in doubt, unless the count opens the clause. Elsewhere, doubts are found from lists of words, so wording that those don't foresee could still get a wrong count.

Indexes and arithmetic that aren't proved are checked at run time, and a failed check reaches Go as an error.

To run the proofs and the tests, use `stet prove` and then `stet test --scripts`.
