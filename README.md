# Export Credit Messages

A library for Go that reads a bank's letter of credit and its amendments (SWIFT MT700, 701, 707, 708, 710 and 711), and gives the terms now in force with each clause's source. It rejoins pages, separates clauses, reads their counts of originals and copies, and applies /ADD/, /DELETE/ and /REPALL/. An amendment whose removed wording isn't in exactly one place is held back whole. What it can't interpret, it keeps word for word.

It stores nothing: the office passes all of a credit's messages on each call. NOTES.md has the detailed rules and the open questions.

## Try it
You need Go 1.22 or later, with cgo.

```sh
stet release credit.stet --lib c -o go/credit/lib
cd go
go build -o ../tmp/terms ./cmd/terms
../tmp/terms ../samples/*.txt
```

That prints [samples/terms.out](samples/terms.out), and exits with 3, because the second amendment is held back. The samples are made up. Here's a part:

```text
Amendment 2: HELD BACK, as field 46B removes "CERTIFICATE IN", which is in more than one place
…
45A Description of goods
  360 BAGS OF WASHED ARABICA COFFEE, SIDAMO GRADE 2, FOB DJIBOUTI
    > from the credit (45A, page 1)
    > amendment 1 (45B, page 1) replaced "320 BAGS" with "360 BAGS"
```

## Call it from Go
Import `exportcredit/credit`. From another module, point to the go/ folder with a `replace` line.

```go
terms, err := credit.ReadTerms(messages) // One string for each page, in any order.
if err != nil {
	return err // A *credit.Refusal says why, and which message is at fault.
}
for _, amendment := range terms.Held() {
	fmt.Println("left out:", amendment.Number, amendment.Hold.Reason)
}
for _, clause := range terms.Documents() {
	fmt.Println(clause.Text, clause.Source) // clause.Counts is nil if it wasn't interpreted.
}
```

`WriteSheet` gives the same terms as text, and `ReadHeading` says which credit a message belongs to. Amounts are decimal strings. Any number of goroutines may call at once.

The longest credit that SWIFT allows, with 999 mostly short amendments, takes under 2 seconds. Time grows with the number of amendments times the size of the field, so 999 that each add eight full pages take 100 seconds and 1 GB.

## What's proved
- The search for removed wording rightly says whether it's in no place, one or several. Where a word begins and ends is only tested.
- An amendment's changes are applied only if each wording that they remove is in exactly one place in its field. Reading those changes from the message, and making the cuts, are only tested.
- An amendment that's reported as held back leaves the terms exactly as they were.
- An amendment leaves every field as it was, except those that it changes or displaces. Which tags displace which is only tested.
- Neither a credit nor an amendment is used unless every page that its headings announce is there.
- Adding to or taking from an amount is exact, and a tolerance's range has just the drawings that it allows. Reading and writing the figures are only tested.

## What's only tested
Everything else: reading messages, joining pages, separating clauses without losing a word, counts, dates, sources, the sheet and the Go package. That good amendments do apply, and that order and duplicates don't matter, are compared with a plain model on generated credits. Damaged messages are tested not to cause a panic. Indexes and arithmetic that aren't proved are checked at run time, and a failed check reaches Go as an error.
