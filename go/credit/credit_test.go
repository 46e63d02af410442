package credit

import (
	"errors"
	"os"
	"reflect"
	"strings"
	"sync"
	"testing"
)

func expectEqual[T any](t *testing.T, got, want T) {
	t.Helper()
	if !reflect.DeepEqual(got, want) {
		t.Errorf("got %+v, want %+v", got, want)
	}
}

func refusalOf(t *testing.T, err error) Refusal {
	t.Helper()
	var refusal *Refusal
	if !errors.As(err, &refusal) {
		t.Fatalf("got %v, want a refusal", err)
	}
	return *refusal
}

func TestReadHeading(t *testing.T) {
	heading, err := ReadHeading(":27:1/2\n:20:LC1\n:26E:3")
	if err != nil {
		t.Fatal(err)
	}
	expectEqual(t, *heading, Heading{CreditNumber: "LC1", Amendment: 3, Page: 1, PageCount: 2})
}

func TestUnreadableMessage(t *testing.T) {
	_, err := ReadHeading("")
	expectEqual(t, refusalOf(t, err), Refusal{Unreadable, "field 20 is missing", -1})
	_, err = ReadHeading(":20:\xff")
	expectEqual(t, refusalOf(t, err), Refusal{Unreadable, "the message isn't UTF-8 text", 0})
}

func samples(t *testing.T, names ...string) []string {
	t.Helper()
	var messages []string
	for _, name := range names {
		text, err := os.ReadFile("../../samples/" + name + ".txt")
		if err != nil {
			t.Fatal(err)
		}
		messages = append(messages, string(text))
	}
	return messages
}

func TestReadTerms(t *testing.T) {
	terms, err := ReadTerms(samples(t, "amendment-2", "credit-2", "amendment-1", "credit-1"))
	if err != nil {
		t.Fatal(err)
	}
	expectEqual(t, terms.CreditNumber, "HH27-00418")
	expectEqual(t, terms.Key, KeyTerms{
		Amount:         &Amount{"USD", "166665.60", &Tolerance{"5", "5", "158332.32", "174998.88"}},
		Expiry:         &Expiry{"2027-04-30", "ADDIS ABABA"},
		LatestShipment: "2027-03-25", // Amendment 2 would have moved it.
		Presentation:   &Presentation{Days: 21},
		Uninterpreted:  []string{},
	})

	held := terms.Held()
	expectEqual(t, len(held), 1)
	expectEqual(t, held[0].Number, 2)
	expectEqual(t, held[0].Status, HeldBack)
	expectEqual(t, held[0].Hold.Kind, WordingAmbiguous)
	expectEqual(t, terms.Amendments[0].Status, Applied)
	expectEqual(t, terms.Amendments[0].Removed, []Quotation{{"46A", "5. FUMIGATION CERTIFICATE IN 1 ORIGINAL"}})

	var numbers []int
	var counts []*Counts
	for _, clause := range terms.Documents() {
		numbers = append(numbers, *clause.Number)
		counts = append(counts, clause.Counts)
	}
	one, three := 1, 3
	expectEqual(t, numbers, []int{1, 2, 3, 4, 6, 7})
	expectEqual(t, counts, []*Counts{
		{Originals: &three, Copies: 2},
		{Originals: &three, Copies: 2, IsFullSet: true},
		{Originals: &one, Copies: 2},
		{Originals: &one, Copies: 2, IsSplitFromTotal: true},
		nil,
		{Originals: &one, Copies: 1},
	})
	expectEqual(t, terms.Documents()[2].Source, Source{0, "46A", []int{1, 2}})
	expectEqual(t, terms.Clauses("45A")[0].Revisions, []Revision{{Source{1, "45B", []int{1}}, "320 BAGS", "360 BAGS"}})
}

func TestRefusals(t *testing.T) {
	for kind, messages := range map[RefusalKind][]string{
		NoCredit:         nil,
		Unreadable:       {""},
		MissingPage:      samples(t, "credit-1"),
		OtherCredit:      append(samples(t, "credit-1"), ":20:LC2"),
		ConflictingPages: append(samples(t, "credit-1"), ":20:HH27-00418"),
	} {
		_, err := ReadTerms(messages)
		expectEqual(t, refusalOf(t, err).Kind, kind)
	}
	_, err := WriteSheet(append(samples(t, "credit-1"), "HELLO"))
	expectEqual(t, refusalOf(t, err).Message, 1)
}

func TestEachHoldReachesGo(t *testing.T) {
	const first = ":20:LC1\n:26E:1\n"
	for kind, amendment := range map[HoldKind][]string{
		WordingNotFound:        {first + ":45B:/DELETE/240 BAGS"},
		WordingAmbiguous:       {first + ":45B:/DELETE/BAGS"},
		Unclear:                {first + ":79:AS AGREED"},
		BadAmount:              {first + ":33B:USD2,"},
		Cancellation:           {first + ":23S:CANCEL"},
		AmendmentPageMissing:   {first + ":27:1/2"},
		AmendmentPagesConflict: {first + ":32B:USD1,", first + ":32B:USD2,"},
		NotReceived:            {":20:LC1\n:26E:2"},
	} {
		terms, err := ReadTerms(append(amendment, ":20:LC1\n:31D:270430\n:32B:USD1,\n:45A:GRADE 2 40 BAGS, JUTE BAGS"))
		if err != nil {
			t.Fatal(err)
		}
		held := terms.Held()
		expectEqual(t, len(held), 1)
		expectEqual(t, held[0].Hold.Kind, kind)
	}
}

func TestNameAfterMissingAmendment(t *testing.T) {
	terms, err := ReadTerms(append(samples(t, "credit-1", "credit-2"), ":20:HH27-00418\n:26E:2\n:46B:/DELETE/ITEM 3"))
	if err != nil {
		t.Fatal(err)
	}
	expectEqual(t, *terms.Amendments[1].Hold, Hold{
		EarlierLeftOut, `field 46B has "/DELETE/ITEM 3", which names a clause while amendment 1 is left out`,
	})
}

func TestRefusedAmendments(t *testing.T) {
	messages := samples(t, "credit-1", "credit-2", "amendment-1", "amendment-2")
	terms, err := ReadTerms(messages, 2, 1, 2)
	if err != nil {
		t.Fatal(err)
	}
	expectEqual(t, terms.Key.Amount.Value, "148147.20")
	expectEqual(t, len(terms.Held()), 0)
	expectEqual(t, terms.Amendments[0].Status, Refused)
	expectEqual(t, terms.Amendments[1], Amendment{
		Number: 2,
		Status: Refused,
		Fields: []Quotation{
			{"31C", "270104"},
			{"22A", "ISSU"},
			{"44C", "270409"},
			{"46B", "/DELETE/CERTIFICATE IN\n/ADD/CERTIFICATE, LEGALIZED, IN"},
		},
		Removed: []Quotation{},
	})

	sheet, err := WriteSheet(messages, 1)
	if err != nil || !strings.Contains(sheet, "\nAmendment 1: REFUSED by the exporter\n") {
		t.Errorf("got %v, and the sheet:\n%s", err, sheet)
	}

	_, err = ReadTerms(messages, 4, 1, 3)
	expectEqual(t, refusalOf(t, err), Refusal{
		RefusedNotReceived, "amendment 3 is given as refused, but no page of it is among the messages", -1,
	})
}

func TestCallsAtTheSameTime(t *testing.T) {
	all := samples(t, "credit-1", "credit-2", "amendment-1", "amendment-2")
	var group sync.WaitGroup
	for caller := 0; caller < 16; caller++ {
		messages := all[:1+caller%len(all)]
		refused := []int{2, 1}[:caller%3]
		want, wantErr := WriteSheet(messages, refused...)
		group.Add(1)
		go func() {
			defer group.Done()
			for round := 0; round < 100; round++ {
				got, err := WriteSheet(messages, refused...)
				expectEqual(t, got, want)
				expectEqual(t, err, wantErr)
			}
		}()
	}
	group.Wait()
}
