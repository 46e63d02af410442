# Notes

## Rules that must always hold
These are in the exporter's words.

1. An amendment applies only if each wording that it removes is in exactly one place: in the clause that it names, or else in the field. That holds even where a count is wrapped.
2. An amendment that's held back changes nothing, and I'm told that it was held, and why.
3. No word of the bank's is lost or changed unless an amendment says so, even if the library can't interpret it.
4. Amounts are exact, and the range that I'm shown has just the drawings that the tolerance allows.
5. I'm never shown terms from a credit or an amendment that lacks a page.
6. Each clause names the message and pages that it came from, and each amendment that changed it.
7. The order in which messages arrive doesn't matter, and one that arrives twice counts once.
8. An amendment that leaves a gap in a clause never applies with an addition at the end of that field that isn't plainly a new clause.
9. An instruction that names a clause changes only the one clause with that number, or its amendment is held back.
10. No clause is changed by name while an earlier amendment that may have changed its field is left out.
11. An amendment never adds a clause whose number another in that field keeps.
12. An amendment is shown as refused just when the office says so. It then changes no term, and is never shown as applied.

## Other rules
These add to SPEC.md and README.md, and use README.md's words. A hold is `unclear` unless its kind is given.

### Messages
- No terms are given if any message is unreadable or about another credit, or if the credit lacks a page, has pages that disagree, or lacks field 31D or 32B.
- A SWIFT acknowledgement ({1:F21…}) in front of a message is passed over if it has {451:0}. With any other, the message is unreadable, since SWIFT may have rejected it.
- A message without an envelope is an amendment if it has field 26E. Without field 27, it's page 1 of 1. The credit's number is field 21 of a credit or field 23 of an amendment, or else field 20.
- Heading fields (20, 21, 23, 26E, 27 and 30), blank lines and spaces at the end of a line aren't kept. So a message is unreadable if a heading field comes twice or has several lines, or if field 30 has letters.
- A line that begins with a tag begins a field, even if it's indented. Only the fields that hold clauses continue over pages.
- An amendment has two versions if two copies of a page differ in more than fields 20 and 21, or if its pages give different dates in field 30. A page with no date agrees with the others. Copies of a page of the credit itself have to agree in every field.

### Labels
- A label is "+", or a number such as "1.", "1)", "(1)", "1-" or "1/". A field's first label sets its style. Labels in another style or out of sequence, and letters, stay inside their clause. Clauses are never renumbered.
- The number in "(320) BAGS", "60-KG" or "30/APR" is a label only if the field is numbered that way. Two successive numbers show that, and so do the clauses in force. So does a "(1)" or "+(1)" that opens the credit's field, a /REPALL/, or an /ADD/ to an empty field, but a lone "1-" or "1/" with no space after it doesn't.
- A number after "+", as in "+15. MARCH", is a label only if it's 1 or the field is numbered that way. A list inside a clause doesn't show that, and nor do the clauses that a /REPALL/ replaces.

### Counts, amounts and dates
- A document gets no counts if it states none, or if they may be conditional, alternative or about another document. So it gets none if it says "EACH", "PER" (but not "AS PER") or "IF" anywhere, or has another number under 100 that isn't plainly something else, such as "GRADE 2" or "60 KG". It also gets none if it has a list inside it, or if a count that follows its name is followed by anything but a known description, such as "ISSUED" or "SHOWING".
- "IN 3 COPIES", "IN TRIPLICATE" and "3 COPIES OF" are one original and two copies, marked as split from a total. That's UCP 600 article 17(e), and holds whatever field 40E says. One original is never assumed for a bill of lading or a "TRANSPORT DOCUMENT".
- A clause has at most one set of counts, even if it names two documents, as "COPY OF PERMIT AND PACKING LIST" does.
- A "+" line *may be a wrapped count* if it, or its whole clause, is only a count, or a count and then a known description, as "+1 ORIGINAL SIGNED INVOICE" is. If the whole clause is, neither it nor the one before it gets counts.
- An amount has a decimal comma and at most its currency's places, and is under 10^18 of the smallest unit. A tolerance is under 100%, with at most two places.
- Years are 2000 to 2099. No tolerance or presentation period is assumed, and "ABOUT" isn't read as one. In field 48, "21/" is the same as "21".

### An amendment's fields
- Field 32B increases the amount, and 33B decreases it. The tolerance then applies to the new amount.
- Any other known field that doesn't hold clauses replaces the one in force, and those that can't stand beside it. That holds even if its date or tolerance can't be interpreted, and the result then says so.
- Such a field, or 32B or 33B, holds its amendment back if it has /ADD/, /DELETE/, /REPALL/ or /REPLACE/ anywhere, in any case of letters, and even over a line break.
- Fields 71N, 72 and 72Z change no term, and are shown with their amendment. Nor do 22A, 31C, 50B, 52A and 52D, which the sheet shows if they have several lines. All of these may have codes.
- An amendment is held back if a field is empty or unknown, like the old 31E, 34B and 79. It's also held back, with a kind of its own, if it asks to cancel the credit or has two versions, or if its amount is unreadable, in another currency, both up and down, or too much to take off.
- It's held back if an instruction is missing or unknown, or if added wording has a stray or unfinished /DELETE/, /REPALL/ or /REPLACE/ in it. /REPALL/ has to come first, and only /ADD/ may follow it, in neither form 2 nor form 4.

### Removals
- Removed wording is looked for inside the field's clauses, as they stood before the amendment. Case, spaces and line breaks are ignored, but a match can't begin or end inside a word or a number. A line break always ends one, so "40 BAGS" can be removed where "2" ends the line before.
- The numbers in a match have to be the same, so "2 40" isn't "240". If they only match by joining figures across a line break, the amendment is held back, even if the wording is also plainly somewhere else.
- Each labeled clause under one /DELETE/ is a removal of its own, unless the whole wording is found only inside one clause. Removals may not overlap, or take only a label.
- Wording is also looked for with each line that may be a wrapped count joined to the one above it, in the field and under one /DELETE/. It has to be in exactly one place both ways, or the hold is `wording_ambiguous` or `wording_not_found`.
- A space is put in where a cut would run two words together, or a label into a number, so "1.THREE BAGS" becomes "1. 3 BAGS".
- A clause that removals leave with no words is gone. Its amendment lists it, with its field and its earlier text, in the credit's order. One that /REPALL/ replaces isn't listed.

### Replacements and additions
- An /ADD/ after several removals isn't a replacement. One with a label is only if it restates the clause's start, which is when the removal takes the first words of the clause with that number, or quotes the same "+". One with no label keeps any list inside it that isn't in the field's style.
- A replacement is held back if it begins with the field's next number in another style, as "(4)" or "4-KG" does after "3.". So is one that begins "4.", if the removed wording begins with another kind of label, such as "+ 2 COPIES".
- An addition is *plainly a new clause* if it's labeled in the field's style, and has the number after the field's highest (then the next, and so on), the number of a clause that the amendment removes whole, or a bare "+" with no figure next, even in brackets.
- Beside a gap, each addition at the end of that field has to be plainly a new clause, and the reason quotes the first that isn't. Marks alone aren't words, so they make no gap. A number can't count on a line below a replacement, unless that would have begun a clause in any /ADD/. So "/ADD/2 ORIGINALS", "4. VISA" doesn't make a later "/ADD/5. PERMIT" the next.
- A later line of an /ADD/ or /REPALL/ that's labeled in the field's style, with no number over 99, has to become a clause of its own, or the amendment is held back. A repeated or lower number doesn't become one. Below a replacement, it also has to be plainly a new clause, and not what may be a wrapped count, such as "+ TWO COPIES". Forms 2 and 4 have their own rule.
  - The field's style is that of any clause in force. Under /REPALL/, or if no clause has a label, it's that of the first label that's added.
  - "11.5 PCT" isn't labeled, and nor is "(2) COPIES" after "TWO". Any other "(2)" after "TWO" is held back, and so is a label alone on its line with no wording on the next.
- An added clause may not share its number with one that stays or another that's added, in any style, even under /REPALL/. A line that stays inside a clause has its number too, if it's labeled in the field's style.
- An unnumbered clause for the end of a field is held back in two cases. A "+" alone isn't a number.
  - It has "INSTEAD OF", "I/O", READ or READS, as whole words in any case of letters, and isn't the wording of /REPALL/ itself.
  - It names a clause in force, beginning within its first three words, even under /REPALL/. Words are counted between spaces, so "B/L" is one, and a mark alone is none.

### Names and forms
- A name's number is in figures, and means a clause as the field stood before the amendment. NO may lack its full stop. A list needs the plural, and is several removals.
- A form is a whole instruction, and may have "+" after its code. Case and line breaks don't matter, except that a line break ends a number. A full stop may end form 1, "AS" or "AS FOLLOWS" may precede form 2's colon, and PLS or PLEASE may precede form 4's READ.
- Form 1 removes a clause as if it were quoted whole. If it names no clause in force, it's looked for as wording.
- In form 2, the clause keeps its position and its label, which isn't doubled if the wording repeats it. It may directly follow a form 1 that ends with the same number. Any other removal from that clause overlaps it.
- Form 4 without "IN ITEM 2" names no clause. Forms 2 and 4 never supply another removal's replacement. A label in another style than the field's is part of their wording, unless it just repeats the clause's number.
- A form is held back if its wording is empty, as form 2's is if it's only a label or marks, or has a line with a label in the field's style that lacks the clause's own number. So is form 4 if it has "INSTEAD OF" twice, or if its new wording has the clause's label but doesn't replace its start. So is any added wording with form 2 inside it.
- A name is `wording_not_found` if no clause has its number. It's `wording_ambiguous` if two have, and in these cases, where the reason quotes the instruction and any line at fault:
  - It's in a /DELETE/ whose very words, apart from a first "+" and form 1's full stop, are also in the field.
  - A later line of its clause looks labeled, and isn't in a list of another style that counts from 1, even with one item. A line looks labeled if it opens with "+", or with a number under 100 and a label's marks, whatever follows.
  - Any other line of the field opens with its clause's label, which is the same number and marks, and "+" if it has one.
  - Its clause is just above a line that may be a wrapped count.

### Amendments that are left out
- One that's missing, held back or refused stops only those later ones that name a clause in a field that it may have changed, even after a later /REPALL/. The hold is `earlier_left_out`, and gives the first such amendment. It comes before `wording_not_found`, since that amendment may have added the clause.
- A refused amendment is refused even if it would otherwise be held back, and the sheet's ATTENTION line doesn't count it.
- `refused_not_received` gives the lowest refused number that has no page. Every other error in the messages comes first.
- The command takes "--refused" once, before its files, and then whole numbers between commas, in figures with no sign or space. Otherwise it prints its usage.
