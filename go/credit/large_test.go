package credit

import (
	"fmt"
	"strings"
	"testing"
)

// fullPages writes SWIFT's most for one credit or amendment: 8 pages, each with 100 lines of
// documents. Every clause is different.
func fullPages(amendment int, heading, firstFields, tag, code string) []string {
	var pages []string
	for page := 1; page <= 8; page++ {
		var text strings.Builder
		fmt.Fprintf(&text, ":27:%d/8\n:20:LC1\n%s", page, heading)
		if page == 1 {
			text.WriteString(firstFields)
		}
		text.WriteString(tag + code)
		for line := 0; line < 100; line++ {
			fmt.Fprintf(&text, "+CERTIFICATE A%dP%dL%d IN 2 ORIGINALS AND 3 COPIES, SIGNED\n", amendment, page, line)
		}
		pages = append(pages, text.String())
	}
	return pages
}

// The longest credit, with the most amendments. Each hundredth amendment is the longest too, and
// deletes all 800 clauses one by one, for the next to put back.
func TestLargestCredit(t *testing.T) {
	messages := fullPages(0, "", ":31D:270430ADDIS\n:32B:USD1,\n", ":46A:", "")
	for number := 1; number <= 999; number++ {
		heading := fmt.Sprintf(":26E:%d\n", number)
		switch {
		case number%100 == 50:
			messages = append(messages, fullPages(0, heading, "", ":46B:", "/DELETE/")...)
		case number%100 == 51:
			messages = append(messages, fullPages(0, heading, "", ":46B:", "/ADD/")...)
		default:
			change := ":32B:USD0,01\n:46B:/DELETE/A0P8L99\n/ADD/A0P8L99"
			messages = append(messages, ":20:LC1\n"+heading+change)
		}
	}

	terms, err := ReadTerms(messages)
	if err != nil {
		t.Fatal(err)
	}
	expectEqual(t, len(terms.Amendments), 999)
	expectEqual(t, len(terms.Held()), 0)
	expectEqual(t, len(terms.Amendments[949].Removed), 800)
	expectEqual(t, terms.Key.Amount.Value, "10.79")
	expectEqual(t, len(terms.Documents()), 800)
	expectEqual(t, terms.Documents()[799].Source, Source{951, "46B", []int{8}})
	expectEqual(t, len(terms.Documents()[799].Revisions), 48)

	// With every amendment refused, many times over, the credit stands as it was issued.
	var refused []int
	for count := 0; count < 100*999; count++ {
		refused = append(refused, 999-count%999)
	}
	terms, err = ReadTerms(messages, refused...)
	if err != nil {
		t.Fatal(err)
	}
	issued, err := ReadTerms(messages[:8])
	if err != nil {
		t.Fatal(err)
	}
	expectEqual(t, len(terms.Held()), 0)
	expectEqual(t, terms.Fields, issued.Fields)
}

// The longest credit again, with numbered clauses, and the most amendments that name them. The last
// gives one clause anew, and deletes all the others in one list.
func TestLargestCreditByName(t *testing.T) {
	messages := fullPages(0, "", ":31D:270430ADDIS\n:32B:USD1,\n", ":46A:", "")
	for page := range messages {
		for line := 1; line <= 100; line++ {
			label := fmt.Sprintf("%d. CERTIFICATE", page*100+line)
			messages[page] = strings.Replace(messages[page], "+CERTIFICATE", label, 1)
		}
	}
	for number := 1; number <= 998; number++ {
		messages = append(messages, fmt.Sprintf(":20:LC1\n:26E:%d\n:46B:", number)+
			"/DELETE/ITEM 800\n/ADD/ITEM 800 TO READ: VISA\n/DELETE/IN ITEM 799: SIGNED\n/ADD/SIGNED\n"+
			"/ADD/IN ITEM 798 READ SIGNED I/O SIGNED")
	}
	last := ":20:LC1\n:26E:999\n:46B:/ADD/ITEM 800 TO READ: PERMIT\n/DELETE/ITEMS 799"
	for number := 798; number >= 1; number-- {
		last += fmt.Sprintf(",\n%d", number)
	}

	terms, err := ReadTerms(append(messages, last))
	if err != nil {
		t.Fatal(err)
	}
	expectEqual(t, len(terms.Held()), 0)
	expectEqual(t, len(terms.Amendments[998].Removed), 799)
	expectEqual(t, len(terms.Documents()), 1)
	expectEqual(t, terms.Documents()[0].Text, "800. PERMIT")
	expectEqual(t, len(terms.Documents()[0].Revisions), 999)
}
