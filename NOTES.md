# Notes

## Rules that must always hold
1. An amendment applies only if each wording that it removes is in exactly one place: in the clause that it names, or else in the field. That holds even where a count is wrapped.
2. An amendment that's held back changes nothing, and I'm told that it was held, and why.
3. No word of the bank's is lost or changed unless an amendment says so, even if the library can't interpret it.
4. Amounts are exact, and the range that I'm shown has just the drawings that the tolerance allows.
5. I'm never shown terms from a credit or an amendment that lacks a page.
6. Each clause names the message and pages that it came from, and each amendment that changed it.
7. The order in which messages arrive doesn't matter, and one that arrives twice counts once.
8. An amendment that leaves a gap in a clause never applies with an addition at the end of that field that isn't plainly a new clause.
9. An instruction that names a clause changes only the one clause with that number, or its amendment is held back.
10. No clause is changed by name while an earlier amendment that may have changed its field is left out.
11. An amendment never adds a clause whose number another in that field keeps.
12. A refused amendment changes no term, and is never shown as applied.
13. An amendment is shown as refused just when the office says so.

## Other rules
Messages
- Messages are in SWIFT's format since 2018: MT700/701 (or MT710/711) for the credit, and MT707/708 for amendments.
- No terms are given if any message is unreadable or about another credit, or if the credit lacks a page, has pages that disagree, or lacks field 31D or 32B.
- A SWIFT acknowledgement ({1:F21…}) in front of a message is passed over if it has {451:0}. With any other, the message is unreadable, since SWIFT may have rejected it.
- A message without an envelope is accepted, though nothing shows whether it was cut short. It's an amendment if it has field 26E. Without field 27, it's page 1 of 1.
- The credit's number is field 21 of a credit or field 23 of an amendment, or else field 20.
- Heading fields (20, 21, 23, 26E, 27 and 30), blank lines and spaces at the end of a line aren't kept. So a message is unreadable if a heading field comes twice or has several lines, or if field 30 has letters.
- A line that begins with a tag begins a field, even if it's indented. A mistyped tag, such as ":31d:", is wording of the field above it.
- Only the fields that hold clauses (45, 46, 47, and 49G, H, M and N) continue over pages.

Clauses
- A clause begins at a line with "+" or a number such as "1.", "1)", "(1)", "1-" or "1/". A field's first label sets its style. Labels in another style or out of sequence, and letters, stay inside their clause.
- The number in "(320) BAGS", "60-KG" or "30/APR" is a label only if the field is numbered that way, as shown by two successive numbers or by the clauses in force. Otherwise it's wording.
- A field that opens with "(1)" is numbered that way. That's the first line of the credit's field, of a /REPALL/, or of an /ADD/ to an empty field. An opening "+(1)" is a label too, but a lone "1-" or "1/" with no space after it is wording.
- A number after "+", as in "+15. MARCH", is a label only if it's 1 or the field is numbered that way. A list inside a clause doesn't show that, and nor do the clauses that a /REPALL/ replaces.
- A document clause gets no counts if it states none, or if they may be conditional, alternative or about another document. So it gets none if it says "EACH", "PER" (but not "AS PER") or "IF" anywhere, or has another number under 100 that isn't plainly something else, such as "GRADE 2" or "60 KG". It also gets none if it has a list inside it, or if a count that follows the document's name is followed by anything but a known description, such as "ISSUED" or "SHOWING". One original is never assumed for a bill of lading or a "TRANSPORT DOCUMENT".
- Where a "+" clause is only a count, or a count and then a known description, neither it nor the clause before it gets counts, since it may be a wrapped "1 ORIGINAL + 2 COPIES". That goes for "+1 ORIGINAL SIGNED INVOICE" too. Both keep their words.
- "IN 3 COPIES", "IN TRIPLICATE" and "3 COPIES OF" are one original and two copies, marked as split from a total. That's UCP 600 article 17(e), and holds whatever field 40E says.
- A clause has at most one set of counts, even if it names two documents, as "COPY OF PERMIT AND PACKING LIST" does.
- Years are 2000 to 2099. No tolerance or presentation period is assumed, and "ABOUT" isn't read as one. In field 48, "21/" is the same as "21".
- An amount has a decimal comma and at most its currency's places, and is under 10^18 of the smallest unit. A tolerance is under 100%, with at most two places.

Amendments
- Every amendment that the office passes counts, unless the office says that the exporter has refused it (UCP 600 article 10). No message says so.
- A held, missing or refused amendment doesn't stop later ones, unless they name a clause. Each is judged against the terms then in force, and the result says of each whether it's applied, held back or refused.
- An amendment has two versions if two copies of a page differ in more than fields 20 and 21, or if its pages give different dates in field 30. A page with no date agrees with the other pages. Copies of a page of the credit itself have to agree in every field.
- Removed wording is looked for inside the clauses of the field that's amended, as they stood before the amendment. Case, spaces and line breaks are ignored, but a match can't begin or end inside a word or a number.
- A line break always ends a word or a number. So "40 BAGS" can be removed where "2" ends the line before, and "WASHED" where "UN" does.
- The numbers in a match have to be the same, so "2 40" isn't "240". If they only match by joining figures across a line break, the amendment is held back, even if the wording is also plainly somewhere else.
- Each labeled clause under one /DELETE/ is a removal of its own, unless the whole wording is found only inside one clause.
- A "+" line may be a wrapped count if it, or its whole clause, is only a count, or a count and a known description. Removed wording is also looked for with each such line joined to the one above it, in the field and under one /DELETE/. It has to be in exactly one place both ways, or the amendment is held back as ambiguous or not found.
- An /ADD/ straight after a lone /DELETE/ is its replacement. So an unrelated clause with no label lands inside the clause that was cut. The sheet shows each replacement.
- A replacement with no label keeps any list that's inside it, unless that has the field's own style of label.
- Below a replacement, each later line of its /ADD/ that's labeled in the field's style, with no number over 99, goes at the end of the field if it's plainly a new clause and can't be a wrapped count. Otherwise the amendment is held back as unclear, even for "+ TWO COPIES" or "+ORIGINAL SIGNED INVOICE". That leaves out forms 2 and 4.
- Elsewhere in an /ADD/ or /REPALL/, such a line holds the amendment back as unclear if it would end up inside a clause, as a repeated or lower number does.
- For those two rules, the field's style is that of any clause in force. Under /REPALL/, or if no clause has a label, it's that of the first label that's added. "11.5 PCT" isn't labeled, and nor is "(2) COPIES" after "TWO". Any other "(2)" after "TWO" is held back, and so is a label alone on its line with no wording on the next.
- A clause that's left with no words is gone. Clauses are never renumbered.
- A space is put in where a cut would run two words together, or a label into a number: "1.THREE BAGS" becomes "1. 3 BAGS".
- An /ADD/ that isn't a replacement goes at the end of its field, word for word, unless it's form 2 or 4 below. Beside a gap, it has to be plainly a new clause.
- An amendment is held back as unclear if an /ADD/ would put an unnumbered clause at the end of a field with "INSTEAD OF", "I/O", READ or READS in it, as whole words in any case of letters. A "+" alone isn't a number. A replacement, or the wording of /REPALL/ itself, may have them.
- An amendment is held back as unclear if a clause that it adds would share its number with one that stays, or with another that it adds. The style of label doesn't matter, and that goes for /REPALL/ too. A line that stays inside a clause has its number too, if it's labeled in the field's style.
- An applied amendment lists each clause that its removals leave with no words, with the field and the text that the clause had before it. They're in the credit's order. A clause that's reworded, or that /REPALL/ replaces, isn't listed.
- An /ADD/ that follows several removals isn't a replacement. One with a label is only if it restates the clause's start: the removal takes the first words of the clause with that number, or quotes the same "+".
- An amendment is held back if a replacement begins with the field's next clause number in another style of label, as "(4)" or "4-KG" does after "3.". A replacement that begins "4." is held too, if the removed wording begins with another kind of label, such as "+ 2 COPIES".
- An amendment leaves a gap when it takes some of a clause's words, keeps others, and puts nothing in their place. Marks alone aren't words. It's then held back unless each addition at the end of that field is plainly a new clause, and the reason quotes the first that isn't.
- A plainly new clause is labeled in the style of a clause in force in that field. Either its number is one more than the field's highest (then the next, and so on), or is that of a clause which the amendment removes whole; or its label is a bare "+" with no figure next after it, even in brackets.
- Beside a gap, an addition's number can't count on a line below a replacement, unless that line would have begun a clause in any /ADD/. So "/ADD/2 ORIGINALS", "4. VISA" doesn't make a later "/ADD/5. PERMIT" the next.
- /REPALL/ replaces the whole field. It has to come first, and only /ADD/ may follow it, in neither form 2 nor form 4.
- Field 32B increases the amount, and 33B decreases it. The tolerance then applies to the new amount.
- Any other known field replaces the one in force, and those that can't stand beside it, such as 44D for 44C. That holds even if its date or tolerance can't be interpreted, and the result then says so.
- But an amendment is held back as unclear if a field that doesn't hold clauses has /ADD/, /DELETE/, /REPALL/ or /REPLACE/ anywhere, in any case of letters, and even over a line break. So "NAME/ADD/TEL" is held back too. Fields that change no term may have them.
- Fields 71N, 72 and 72Z are shown with their amendment, and change no term. Nor do 22A, 31C, 50B, 52A and 52D, which the sheet shows if they have several lines.
- An amendment is also held back if: its removals overlap or name only a label; an instruction is missing or unknown; the wording that it adds has a stray or unfinished /DELETE/, /REPALL/ or /REPLACE/ in it; a field is empty or unknown, like the old 31E, 34B and 79; its amount is unreadable, in another currency, both up and down, or too much to take off; it asks to cancel the credit; or it has two different versions.

Naming a clause
- A name is ITEM, CLAUSE, POINT or PARA, perhaps NO or NO., and a number in figures. It means the clause whose label has that number, in the field as it stood before the amendment. A list of numbers needs the plural, as in "ITEMS 5, 2 AND 3".
- Each of the four forms is a whole instruction, and may have "+" after its code. Case and line breaks don't matter, except that a line break ends a number.
- Form 1, "/DELETE/ITEM 5", removes that clause as if it were quoted whole, so a replacement may follow. A full stop may end it. A list is several removals. If it names no clause in force, it's looked for as wording.
- Form 2, "/ADD/ITEM 4 TO READ: wording", replaces all of that clause's words. So do "SHOULD READ" and "NOW READS", and "AS" or "AS FOLLOWS" may precede the colon. The clause keeps its position and label, which isn't doubled if the wording repeats it. It may directly follow "/DELETE/ITEM 4", or a list that ends with 4. Any other removal from that clause overlaps it.
- Form 3, "/DELETE/IN ITEM 2: wording", looks only in that clause. A replacement may follow.
- Form 4, "/ADD/IN ITEM 2 READ new INSTEAD OF old", is form 3 with its replacement. "I/O" means "INSTEAD OF", and PLS or PLEASE may precede READ. Without "IN ITEM 2", it looks in the whole field, and names no clause.
- Forms 2 and 4 never supply another removal's replacement, and never add a clause. A label in another style than the field's is part of their wording, unless it just repeats the clause's number.
- An amendment is held back as not found if no clause has a number that it names. It's ambiguous if two have, or if a /DELETE/ names a clause in force and its very words, apart from a first "+" and form 1's full stop, are also in the field.
- A name is also ambiguous if a later line of its clause looks labeled, unless that's in a list of another style that counts from 1, even with one item. A line looks labeled if it opens with "+", or with a number under 100 and a label's marks, whatever follows. So "2.5 PCT" does.
- It's ambiguous too if any other line of the field opens with the named clause's label, which is the same number and marks, and "+" if it has one. So is the name of the clause just above a line that may be a wrapped count. The reason quotes the instruction and the line.
- It's unclear if a form's wording is empty, or has a line with another clause's label in the field's style, which is any label in that style without the clause's own number; if form 4's new wording has that clause's label but doesn't replace its start; if form 4 has "INSTEAD OF" twice; or if form 2 appears inside any added wording. Form 2's wording is empty if it's only a label or marks.
- It's also unclear if unnumbered wording for the end of a field, or for /REPALL/, names a clause in force, beginning within its first three words. Those are counted between spaces, so "B/L" is one, and a mark alone is none.
- An amendment that names a clause is held back, as `earlier_left_out`, while an earlier one is held back or refused that has that field or an unknown one, or whose pages are missing or disagree, or that hasn't arrived. An unknown field, such as the free text of an old 79, stops names in every field. The reason gives the first such amendment. This comes before "not found", since the earlier one may have added the clause.

Refusing an amendment
- The office gives the refused numbers on each call. Their order and any repeats don't matter.
- A refused amendment is left out whole, and lists no removed clause. It's refused even if it would otherwise be held back, so it has no hold, the ATTENTION line doesn't count it, and it doesn't make the command exit with 3.
- It stops later amendments from naming a clause in a field that it may have changed, since the bank may number the clauses as if it stood. That holds even after a later /REPALL/. Wording that's quoted still applies.
- Its fields are quoted if its pages can be joined. On the sheet they follow "Amendment 1: REFUSED by the exporter".
- No terms are given if a number is refused and no page of that amendment is among the messages. The kind is `refused_not_received`, the reason gives the lowest such number, and the command exits with 1. Every other error in the messages comes first.
- The command takes "--refused" once, before its files, and then whole numbers between commas, in figures with no sign or space. Otherwise it prints its usage and exits with 2.
