// An amendment with several faults is given just one reason, so the order of the checks shows.

import ./amending { held }

test "a shared number comes before a doubtful name, and that comes before a change" {
  documents = "1. INVOICE\n2. FUMIGATION CERTIFICATE\n2. WEIGHT CERTIFICATE\n3. PACKING LIST"
  expect held("/ADD/1. VISA\n/DELETE/ITEM 2", :unclear, documents)
    == `field 46B adds "1. VISA", which would share its number with another clause`
  expect held("/ADD/VISA I/O PERMIT\n/DELETE/ITEM 2", :wording_ambiguous, documents)
    == `field 46B has "/DELETE/ITEM 2", but "2. WEIGHT CERTIFICATE" may be a clause of its own`
}

test "each doubt about an addition comes before the next, whichever instruction is first" {
  faults: List<(Text, Text)> = [
    ("/DELETE/INVOICE\n/ADD/BILL\n9. PERMIT", "isn't plainly a new clause"),
    ("/ADD/4. PERMIT", `would share its number with "4. NOTE"`),
    ("/ADD/7. PERMIT\n6. BILL", "would end up inside another clause"),
    ("/ADD/VISA I/O PERMIT", "reads like a change to another clause"),
  ]
  at = each(0..3)
  (first, second) = (faults[at].0, faults[at + 1].0)
  instructions = each("{first}\n{second}", "{second}\n{first}")
  expect held(instructions, :unclear, "1. INVOICE\n2. VISA\n4. NOTE\n3. LIST")
    .ends_with(faults[at].1)
}

test "a line that would end up inside a clause comes before a change" {
  expect held("/ADD/VISA I/O PERMIT\n/ADD/4. PACKING LIST\n2. HEALTH CERTIFICATE", :unclear)
    == `field 46B adds "2. HEALTH CERTIFICATE", which would end up inside another clause`
}

test "a wrap in the field comes before a line below a replacement" {
  documents = "+INVOICE IN 1 ORIGINAL\n+ 2 COPIES\n+PACKING LIST IN 1 ORIGINAL + 2 COPIES"
  instructions = "/DELETE/1 ORIGINAL + 2 COPIES\n/ADD/2 ORIGINALS\n+ 1 COPY"
  expect held(instructions, :wording_ambiguous, documents)
    == `field 46B removes "1 ORIGINAL + 2 COPIES", which is in more than one place, `
      + "if a line that's only a count is a wrap"
}
