# Reviews

## 2027-01-09, of 0bfc643
Four bugs were found, all on numbered clauses. In each, the amendment is shown as applied, there's no ATTENTION line, and the command exits with 0. None was found in refusing an amendment.

### What was tried
- **Through the command:** repeated, restarted and mixed clause numbers; the four forms; 84 ways to write counts; the edges of amounts and tolerances; messages that are cut short, run together or repeated; and five messages in every order.
- **Refusals:** odd numbers after "--refused", and refusing a cancellation, a lone page, two versions, and an increase that a later decrease counts on.
- **Through Go:** 320,000 random credits with three amendments each, some refused, from eight goroutines. Nothing panicked, and no held or refused amendment changed a field.
- **Size:** eight full pages with 999 amendments took under a second, with or without half of them refused.

Below, each quoted instruction or clause has a line of its own. Unless another is given, the credit has this field 46A, and the instructions are in 46B:

    1. COMMERCIAL INVOICE IN 3 ORIGINALS
    2. FUMIGATION CERTIFICATE IN 1 ORIGINAL
    3. WEIGHT CERTIFICATE IN 1 ORIGINAL

### Bugs, worst first
**1. Naming a number that two clauses have removes both.**
- Input: field 46A is "1. INVOICE", "2. FUMIGATION CERTIFICATE", "2. WEIGHT CERTIFICATE", "3. PACKING LIST". Amendment 1 is "/DELETE/ITEM 2".
- Right answer: held back as ambiguous, as it is when each label has a "+" in front. README.md and NOTES.md both say so of a number that two clauses have, and rule 9 lets a name change only one. NOTES.md also keeps a label that's out of sequence inside its clause, but no owner would want a required document lost by that.
- What it did: only clauses 1 and 3 are left, and "2. FUMIGATION CERTIFICATE 2. WEIGHT CERTIFICATE" is listed as one removed clause. "/ADD/ITEM 2 TO READ: HEALTH CERTIFICATE" replaces both.
- Also: with "FOR LOT A:", "1. INVOICE", "2. FUMIGATION CERTIFICATE", "FOR LOT B:", "1. PACKING LIST", "2. WEIGHT CERTIFICATE", "/DELETE/ITEM 2" removes all of lot B too.

**2. A clause that begins with a figure straight after its label is lost with the one before it.**
- Input: field 46A is "1.FUMIGATION CERTIFICATE", "2.3 SIGNED INVOICES", "3.PACKING LIST". Amendment 1 is "/DELETE/ITEM 1".
- Right answer: clauses 2 and 3 stay, or the amendment is held back (rules 3 and 9). The line is between clauses 1 and 3, in their style, and "2.3 ORIGINALS OF B/L" is read as clause 2.
- What it did: the invoices are removed too, and only "3.PACKING LIST" is left. The same happens to "2.2 PHOTOCOPIES OF PERMIT", and in 47A to "2.3RD PARTY DOCUMENTS ACCEPTABLE".
- Also: field 45A is "1.320 BAGS SIDAMO", "2.GUJI, 320 BAGS", and 45B is "/DELETE/320 BAGS", "/ADD/400 BAGS". That's in two places, and is held back if each label has a space after it (rule 1). Without the spaces, it changes the Guji to 400 bags.

**3. A new numbered clause after a replacement lands inside the clause that was changed.**
- Input: amendment 1 is "/DELETE/3 ORIGINALS", "/ADD/2 ORIGINALS", "4. PACKING LIST IN 1 ORIGINAL".
- Right answer: four clauses, with the packing list as clause 4 from amendment 1, as when that line has its own /ADD/. Or else held back. NOTES.md says that a replacement doesn't keep a list in the field's own style of label.
- What it did: there are three clauses. Clause 1 is "1. COMMERCIAL INVOICE IN 2 ORIGINALS", "4. PACKING LIST IN 1 ORIGINAL", with no counts. If amendment 2 is "/DELETE/ITEM 1", it applies and removes the packing list too. "/DELETE/ITEM 4" isn't found.
- Also: "/DELETE/ITEM 2", "/ADD/PHYTO CERTIFICATE IN 1 ORIGINAL", "4. PACKING LIST" puts the packing list inside clause 2.

**4. An amendment can add a clause whose number another has.**
- Input: amendment 1 is "/ADD/4. PACKING LIST", "2. HEALTH CERTIFICATE".
- Right answer: held back as unclear (rule 11), as it is when the second line has its own /ADD/.
- What it did: it applies, with "2. HEALTH CERTIFICATE" inside clause 4, and the old clause 2 still standing. A later "/DELETE/ITEM 2" removes the fumigation certificate, and "/DELETE/ITEM 4" removes both new documents.
- Also: "/ADD/4. PACKING LIST", "4. QUALITY CERTIFICATE" applies, and so do "/REPALL/1. A LIST", "2. B LIST", "2. C LIST" and "/ADD/AS FOLLOWS:", "2. PHYTO CERTIFICATE IN 1 ORIGINAL".

### For the owner to decide
README.md or NOTES.md allows each of these, but it could hurt the exporter. Each was seen, and all but the last exit with 0.

- **A name takes the lines below its clause that are labeled another way or out of order.** With "2. FUMIGATION CERTIFICATE", "3) WEIGHT CERTIFICATE", "4. PACKING LIST", giving ITEM 2 anew also drops the weight certificate. "/DELETE/ITEM 2" likewise takes a following "+PACKING LIST", or a clause 4 that comes before 3. Should those be held back?
- **Whatever follows a lone /DELETE/ is its replacement.** "/DELETE/ITEM 2", "/ADD/ITEM 3 IS CANCELLED" gives "2. ITEM 3 IS CANCELLED", and clause 3 stands. "/ADD/ALL OTHER TERMS UNCHANGED" becomes clause 2 in the same way.
- **A replacement can be stranded.** "/DELETE/COLLECT", "/ADD/PREPAID AND SHOWING", "/ADD/THE NAME OF THE CARRIER" puts the second half at the end of the field. Among "+" clauses, "/DELETE/FREIGHT COLLECT", "/ADD/+FREIGHT PREPAID" leaves "+B/L MARKED".
- **An instruction in an unknown form is added as wording.** After "/ADD/ITEM (3) TO READ: WEIGHT NOTE IN 2 ORIGINALS" or "/ADD/PARAGRAPH 3 IS CANCELLED", the old clause 3 stands with its counts.
- **Form 4 takes all that follows READ for the new wording.** "READ: 4 ORIGINALS INSTEAD OF 3 ORIGINALS" gives "INVOICE IN : 4 ORIGINALS". "PLEASE READ QUANTITY AS 400 BAGS INSTEAD OF 320 BAGS" gives "QUANTITY AS 400 BAGS OF ARABICA".
- **A mistyped tag leaves the old deadline.** ":44c:270301" below an /ADD/ becomes wording, and the sheet still says to ship by 2027-03-25.
- **A message with no envelope can be cut short.** One that ends after "/DELETE/320 BAGS" leaves the goods as "OF ARABICA".
- **Some counts are wrong.** "+INVOICE IN 1 ORIGINAL", "+ 2 COPIES THEREOF" gives the invoice 0 copies. Each of these gets 1 original and 0 copies: "ORIGINAL CLEAN ON BOARD OCEAN BILLS MADE OUT TO ORDER", "1 ORIGINAL WEIGHT NOTE/CONTAINER", "ORIGINAL CERTIFICATE OF ORIGIN IS WAIVED" and "1/3 ORIGINAL B/L TO ACCOMPANY THE GOODS". "2 CERTIFIED COPIES OF EXPORT PERMIT" asks for an original.
- **Wording can match the wrong place.** Replacing "WASHED" in "UN", "WASHED ARABICA" gives "UN", "NATURAL ARABICA". Replacing an opening "15. MARCH" with "APRIL 20" gives "15. APRIL 20". If one of two "320 BAGS" has a no-break space, the other is taken for the only one.
- **A refusal stops names in its field for good** (the open question in NOTES.md). That holds even after a later /REPALL/ has applied and numbered the field afresh.

## 2027-01-09, second review, of 60f5afa
Six more bugs were found, four of them from where the bank wraps a line. In each, the amendment is shown as applied, there's no ATTENTION line, and the command exits with 0. The code is the same as in the review above, so its four bugs are still open.

### What was tried
- **Wrapping:** 100,000 random credits with one amendment, each unwrapped and then wrapped at 40 to 65 characters, in six styles of label. Wrapping changed the applied wording in 103, and got the amendment held back in 354.
- **Other fields:** instructions in fields that don't hold clauses, fields that take each other's place, 49M and 49N, odd dates and periods, and 21 currencies.
- **Files and pages:** 14 changes of line ending, encoding and envelope, an instruction that runs over two pages, and continuation pages by themselves.
- **Through Go:** no messages, empty ones, control characters, and 500 goroutines at once. Memory stayed at 10 MB over 120,000 calls. No bug was found there.
- **Size:** eight pages of repeated wording. The slowest took 15 seconds, for one clause that says "AND 1 COPY" 4,000 times, which no bank would send.

As above, each quoted instruction or clause has a line of its own.

### Bugs, worst first
**1. A replacement that's wrapped before a plus loses its copies, and a wrong count is shown.**
- Input: field 46A is "+INVOICE IN 3 ORIGINALS", "+WEIGHT NOTE IN 1 ORIGINAL". Field 46B is "/DELETE/3 ORIGINALS", "/ADD/1 ORIGINAL", "+ 2 COPIES".
- Right answer: the invoice has 1 original and 2 copies, as it does without the wrap, or else the amendment is held back. README.md says of counts that are wrapped before a plus that "neither half may keep any". NOTES.md lets a label in the field's style end a replacement, but the exporter who goes by this count presents too few.
- What it did: the invoice shows "1 original, 0 copies". "+ 2 COPIES" goes at the end of the field, below the weight note, which loses its counts instead. The same happens if the whole clause is quoted and given anew.
- Also: with "1. INVOICE", "2. PACKING LIST", the 46B "/DELETE/1. INVOICE", "/ADD/1. WEIGHT NOTE IN 1 ORIGINAL DATED", "15. MARCH PLUS 2 COPIES" gives the weight note 0 copies, and adds a clause 15.

**2. A wrap before a plus lets a removal apply when its wording is in two places, or in none.**
- Input: field 46A is "+INVOICE IN 1 ORIGINAL", "+ 2 COPIES", "+PACKING LIST IN 1 ORIGINAL + 2 COPIES". Field 46B is "/DELETE/1 ORIGINAL + 2 COPIES", "/ADD/3 ORIGINALS".
- Right answer: held back as ambiguous, as it is when the invoice is on one line (SPEC.md and rule 1). NOTES.md looks only inside clauses, but it also says that line breaks are ignored, and that this very line may be a wrap.
- What it did: the packing list becomes 3 originals and 0 copies, though the bank may have meant the invoice.
- Also: field 46A is "+INVOICE IN 1 ORIGINAL + 2 COPIES", "+WEIGHT NOTE IN 1 ORIGINAL", and 46B is "/DELETE/+WEIGHT NOTE IN 1 ORIGINAL", "+ 2 COPIES". On one line, that's held back as not found. Wrapped, it removes the weight note and takes the invoice's 2 copies too.

**3. An /ADD/ or /DELETE/ in a field that doesn't hold clauses wipes the field.**
- Input: the credit has 71D "ALL CHARGES FOR APPLICANT", 78 "WE PAY WITHIN 5 DAYS" and 44F "HAMBURG". Amendment 1 has 71D "/ADD/AMENDMENT FEE FOR BENEFICIARY", 78 "/DELETE/5 DAYS", "/ADD/10 DAYS", and 44F "/DELETE/ROTTERDAM".
- Right answer: held back, since "ROTTERDAM" is nowhere (rule 1), and nothing says to remove the other words (rule 3). SWIFT doesn't provide for the codes in these fields, and NOTES.md says that such a field replaces the one in force. But no owner would want an /ADD/ to delete a term.
- What it did: each field is now just the instruction, so the port of discharge is "/DELETE/ROTTERDAM". "HAMBURG", "ALL CHARGES FOR APPLICANT" and the promise to pay are nowhere on the sheet, and aren't listed as removed.

**4. A clause that ends with a number in words swallows the next one.**
- Input: field 46A is "(1) QUALITY CERTIFICATE SHOWING GRADE TWO", "(2) WEIGHT NOTE", "(3) PACKING LIST". Field 46B is "/DELETE/ITEM 1".
- Right answer: clauses 2 and 3 stay, as they do with "GRADE 2" (rules 3 and 9). Unlike those in the first review, this label is in the field's style, in sequence, and followed by a word.
- What it did: the weight note is removed too, and only "(3) PACKING LIST" is left.
- Also: deleting ITEM 1 takes "+2026-2027 CROP ONLY" from below "+1. SAMPLE TO BE APPROVED" in 47A. In 46A, it takes "2.", "(3) ORIGINAL INVOICES" from between clauses "1." and "3.".

**5. A price's plus sign stays when the amendment removes it.**
- Input: field 45A is "320 BAGS AT ICE MARCH", "+20 USC/LB". Field 45B is "/DELETE/+20 USC/LB", "/ADD/-5 USC/LB".
- Right answer: "-5 USC/LB", as when the goods are on one line, or else held back. The bank quoted the plus, and didn't give it back.
- What it did: the price is "+-5 USC/LB", and the revision says that "20 USC/LB" was replaced. "/ADD/READ -5 USC/LB INSTEAD OF +20 USC/LB" does the same, and "/ADD/5 USC/LB UNDER" gives "+5 USC/LB UNDER".

**6. Naming a wrapped clause changes only its first half.**
- Input: field 46A is "+1. PACKING LIST", "+2. INVOICE IN 1 ORIGINAL", "+ 2 COPIES". Field 46B is "/DELETE/ITEM 2".
- Right answer: the copies go with the invoice, since form 1 removes the whole clause, or else it's held back.
- What it did: the field reads "+1. PACKING LIST", "+ 2 COPIES". Giving ITEM 2 anew also leaves the old copies below the new wording. The clause above them gets no counts, but its words are wrong.

### For the owner to decide
README.md or NOTES.md allows each of these, or has no rule against it, but it could hurt the exporter. Each was seen, and exits with 0.

- **A replaced field leaves no trace.** A 44D of "160 BAGS BY 270215", "160 BAGS BY 270325" is gone from the sheet once an amendment gives 44C. After two new 44Cs, the sheet doesn't say what the first amendment changed. A new 44D takes away the "Ship by" line, with no ATTENTION line.
- **Only the number ties an amendment to its credit.** One with another issuing bank in 52A and another date of issue in 31C halved the amount, and the sheet showed neither field of it.
- **Some messages pass for what they aren't.** An MT708 applies without its MT707 if field 27 is "1/1" or absent. So does an amendment with SWIFT's training trailer, {TNG:}. A pre-advice with no envelope, which says "DETAILS TO FOLLOW", is taken for the credit.
- **A name with no such clause cuts a cross-reference.** Among "+" clauses, "/DELETE/CLAUSE 2" leaves the second standing, and turns "AS PER CLAUSE 2 OF THE CONTRACT" into "AS PER OF THE CONTRACT".
- **A note below the last clause goes with it.** "/DELETE/ITEM 3" also removes "ALL DOCUMENTS MUST SHOW THE CREDIT NUMBER", even after a blank line.
- **A second instruction becomes wording.** Below "/ADD/ITEM 2 TO READ: …", the line "IN ITEM 1 READ 2 ORIGINALS INSTEAD OF 3 ORIGINALS" goes into clause 2, and the invoice still shows 3 originals. "/ADD/2 ORIGINALS./ADD/4. PACKING LIST", as a replacement, puts the packing list and its code inside the changed clause.
- **Additions that come before their removals are paired wrongly.** "/ADD/FREIGHT PREPAID", "/DELETE/FREIGHT COLLECT", "/ADD/PHYTO CERTIFICATE", "/DELETE/FUMIGATION CERTIFICATE" gives "B/L MARKED PHYTO CERTIFICATE", if the last removes a whole clause.
- **Part of a number can be replaced.** "320 BAGS" matches in "1'320 BAGS" and "1 320 BAGS", and "5 PCT" in ".5 PCT". With "USD3.50" and "USD 3.50" in one field, "3.50" is taken to be in just the second.
