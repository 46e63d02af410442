test "what's missing, deleted or not understood is plain to see" {
  terms = Terms.read([
    ":20:LC1\n:31D:SOON\n:32B:JPY100,\n:46A:+FULL SET OF CLEAN B/L\n:47A:+A\n:48:1/AFTER SIGHT\n:99Z:ODD",
    ":20:LC1\n:26E:2\n:46B:/DELETE/CLEAN\n:47B:/DELETE/+A",
  ])
  expect write_sheet(terms) == """
    Letter of credit LC1: terms in force
    ATTENTION: these terms leave out 1 amendment.

    Amount: JPY 100
    Present within: 1 day (AFTER SIGHT)
    ATTENTION: read field 31D, which wasn't interpreted.

    Amendment 1: HELD BACK, as it hasn't been received
    Amendment 2: applied
        > removed from 47A: "+A"

    31D Date and place of expiry
      SOON
        > from the credit (31D, page 1)

    32B Amount
      JPY100,
        > from the credit (32B, page 1)

    46A Documents required
      +FULL SET OF B/L
        > full set of originals, 0 copies
        > from the credit (46A, page 1)
        > amendment 2 (46B, page 1) deleted "CLEAN"

    47A Additional conditions
        > empty

    48 Period for presentation
      1/AFTER SIGHT
        > from the credit (48, page 1)

    99Z (unknown field)
      ODD
        > from the credit (99Z, page 1)

    """
}
