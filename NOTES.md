# Notes

## Open questions
- **Which messages?** SPEC.md says "tagged". We take that to be SWIFT's format since 2018: MT700/701 (or MT710/711) for the credit, and MT707/708 for amendments. No real bank's messages were at hand.
- **Does a held or missing amendment stop later ones?** We say no. Each is judged against the terms then in force, and the result names those that are held or missing.
- **Has the exporter accepted the amendment?** An amendment binds only once it's accepted (UCP 600 article 10), and no message says so. The office passes the ones that should count.

## Rules that must always hold
1. An amendment applies only if each wording that it removes is in exactly one place.
2. An amendment that's held back changes nothing, and I'm told that it was held, and why.
3. No word of the bank's is lost or changed unless an amendment says so, even if the library can't interpret it.
4. Amounts are exact, and the range that I'm shown has just the drawings that the tolerance allows.
5. I'm never shown terms from a credit or an amendment that lacks a page.
6. Each clause names the message and pages that it came from, and each amendment that changed it.
7. The order in which messages arrive doesn't matter, and one that arrives twice counts once.
