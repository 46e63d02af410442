# Reviews

## 2027-01-09, of 0bfc643
Four bugs were found, all on numbered clauses. In each, the amendment is shown as applied, there's no ATTENTION line, and the command exits with 0. None was found in refusing an amendment.

### What was tried
- **Through the command:** repeated, restarted and mixed clause numbers; the four forms; 84 ways to write counts; the edges of amounts and tolerances; messages that are cut short, run together or repeated; and five messages in every order.
- **Refusals:** odd numbers after "--refused", and refusing a cancellation, a lone page, two versions, and an increase that a later decrease counts on.
- **Through Go:** 320,000 random credits with three amendments each, some refused, from eight goroutines. Nothing panicked, and no held or refused amendment changed a field.
- **Size:** eight full pages with 999 amendments took under a second, with or without half of them refused.

Below, each quoted instruction or clause has a line of its own. Unless another is given, the credit has this field 46A, and the instructions are in 46B:

    1. COMMERCIAL INVOICE IN 3 ORIGINALS
    2. FUMIGATION CERTIFICATE IN 1 ORIGINAL
    3. WEIGHT CERTIFICATE IN 1 ORIGINAL

### Bugs, worst first
**1. Naming a number that two clauses have removes both.**
- Input: field 46A is "1. INVOICE", "2. FUMIGATION CERTIFICATE", "2. WEIGHT CERTIFICATE", "3. PACKING LIST". Amendment 1 is "/DELETE/ITEM 2".
- Right answer: held back as ambiguous, as it is when each label has a "+" in front. README.md and NOTES.md both say so of a number that two clauses have, and rule 9 lets a name change only one. NOTES.md also keeps a label that's out of sequence inside its clause, but no owner would want a required document lost by that.
- What it did: only clauses 1 and 3 are left, and "2. FUMIGATION CERTIFICATE 2. WEIGHT CERTIFICATE" is listed as one removed clause. "/ADD/ITEM 2 TO READ: HEALTH CERTIFICATE" replaces both.
- Also: with "FOR LOT A:", "1. INVOICE", "2. FUMIGATION CERTIFICATE", "FOR LOT B:", "1. PACKING LIST", "2. WEIGHT CERTIFICATE", "/DELETE/ITEM 2" removes all of lot B too.

**2. A clause that begins with a figure straight after its label is lost with the one before it.**
- Input: field 46A is "1.FUMIGATION CERTIFICATE", "2.3 SIGNED INVOICES", "3.PACKING LIST". Amendment 1 is "/DELETE/ITEM 1".
- Right answer: clauses 2 and 3 stay, or the amendment is held back (rules 3 and 9). The line is between clauses 1 and 3, in their style, and "2.3 ORIGINALS OF B/L" is read as clause 2.
- What it did: the invoices are removed too, and only "3.PACKING LIST" is left. The same happens to "2.2 PHOTOCOPIES OF PERMIT", and in 47A to "2.3RD PARTY DOCUMENTS ACCEPTABLE".
- Also: field 45A is "1.320 BAGS SIDAMO", "2.GUJI, 320 BAGS", and 45B is "/DELETE/320 BAGS", "/ADD/400 BAGS". That's in two places, and is held back if each label has a space after it (rule 1). Without the spaces, it changes the Guji to 400 bags.

**3. A new numbered clause after a replacement lands inside the clause that was changed.**
- Input: amendment 1 is "/DELETE/3 ORIGINALS", "/ADD/2 ORIGINALS", "4. PACKING LIST IN 1 ORIGINAL".
- Right answer: four clauses, with the packing list as clause 4 from amendment 1, as when that line has its own /ADD/. Or else held back. NOTES.md says that a replacement doesn't keep a list in the field's own style of label.
- What it did: there are three clauses. Clause 1 is "1. COMMERCIAL INVOICE IN 2 ORIGINALS", "4. PACKING LIST IN 1 ORIGINAL", with no counts. If amendment 2 is "/DELETE/ITEM 1", it applies and removes the packing list too. "/DELETE/ITEM 4" isn't found.
- Also: "/DELETE/ITEM 2", "/ADD/PHYTO CERTIFICATE IN 1 ORIGINAL", "4. PACKING LIST" puts the packing list inside clause 2.

**4. An amendment can add a clause whose number another has.**
- Input: amendment 1 is "/ADD/4. PACKING LIST", "2. HEALTH CERTIFICATE".
- Right answer: held back as unclear (rule 11), as it is when the second line has its own /ADD/.
- What it did: it applies, with "2. HEALTH CERTIFICATE" inside clause 4, and the old clause 2 still standing. A later "/DELETE/ITEM 2" removes the fumigation certificate, and "/DELETE/ITEM 4" removes both new documents.
- Also: "/ADD/4. PACKING LIST", "4. QUALITY CERTIFICATE" applies, and so do "/REPALL/1. A LIST", "2. B LIST", "2. C LIST" and "/ADD/AS FOLLOWS:", "2. PHYTO CERTIFICATE IN 1 ORIGINAL".

### For the owner to decide
README.md or NOTES.md allows each of these, but it could hurt the exporter. Each was seen, and all but the last exit with 0.

- **A name takes the lines below its clause that are labeled another way or out of order.** With "2. FUMIGATION CERTIFICATE", "3) WEIGHT CERTIFICATE", "4. PACKING LIST", giving ITEM 2 anew also drops the weight certificate. "/DELETE/ITEM 2" likewise takes a following "+PACKING LIST", or a clause 4 that comes before 3. Should those be held back?
- **Whatever follows a lone /DELETE/ is its replacement.** "/DELETE/ITEM 2", "/ADD/ITEM 3 IS CANCELLED" gives "2. ITEM 3 IS CANCELLED", and clause 3 stands. "/ADD/ALL OTHER TERMS UNCHANGED" becomes clause 2 in the same way.
- **A replacement can be stranded.** "/DELETE/COLLECT", "/ADD/PREPAID AND SHOWING", "/ADD/THE NAME OF THE CARRIER" puts the second half at the end of the field. Among "+" clauses, "/DELETE/FREIGHT COLLECT", "/ADD/+FREIGHT PREPAID" leaves "+B/L MARKED".
- **An instruction in an unknown form is added as wording.** After "/ADD/ITEM (3) TO READ: WEIGHT NOTE IN 2 ORIGINALS" or "/ADD/PARAGRAPH 3 IS CANCELLED", the old clause 3 stands with its counts.
- **Form 4 takes all that follows READ for the new wording.** "READ: 4 ORIGINALS INSTEAD OF 3 ORIGINALS" gives "INVOICE IN : 4 ORIGINALS". "PLEASE READ QUANTITY AS 400 BAGS INSTEAD OF 320 BAGS" gives "QUANTITY AS 400 BAGS OF ARABICA".
- **A mistyped tag leaves the old deadline.** ":44c:270301" below an /ADD/ becomes wording, and the sheet still says to ship by 2027-03-25.
- **A message with no envelope can be cut short.** One that ends after "/DELETE/320 BAGS" leaves the goods as "OF ARABICA".
- **Some counts are wrong.** "+INVOICE IN 1 ORIGINAL", "+ 2 COPIES THEREOF" gives the invoice 0 copies. Each of these gets 1 original and 0 copies: "ORIGINAL CLEAN ON BOARD OCEAN BILLS MADE OUT TO ORDER", "1 ORIGINAL WEIGHT NOTE/CONTAINER", "ORIGINAL CERTIFICATE OF ORIGIN IS WAIVED" and "1/3 ORIGINAL B/L TO ACCOMPANY THE GOODS". "2 CERTIFIED COPIES OF EXPORT PERMIT" asks for an original.
- **Wording can match the wrong place.** Replacing "WASHED" in "UN", "WASHED ARABICA" gives "UN", "NATURAL ARABICA". Replacing an opening "15. MARCH" with "APRIL 20" gives "15. APRIL 20". If one of two "320 BAGS" has a no-break space, the other is taken for the only one.
- **A refusal stops names in its field for good** (the open question in NOTES.md). That holds even after a later /REPALL/ has applied and numbered the field afresh.
