package credit

import (
	"errors"
	"reflect"
	"testing"
)

func expectEqual[T any](t *testing.T, got, want T) {
	t.Helper()
	if !reflect.DeepEqual(got, want) {
		t.Errorf("got %+v, want %+v", got, want)
	}
}

func refusalOf(t *testing.T, err error) Refusal {
	t.Helper()
	var refusal *Refusal
	if !errors.As(err, &refusal) {
		t.Fatalf("got %v, want a refusal", err)
	}
	return *refusal
}

func TestReadHeading(t *testing.T) {
	heading, err := ReadHeading(":27:1/2\n:20:LC1\n:26E:3")
	if err != nil {
		t.Fatal(err)
	}
	expectEqual(t, *heading, Heading{CreditNumber: "LC1", Amendment: 3, Page: 1, PageCount: 2})
}

func TestUnreadableMessage(t *testing.T) {
	_, err := ReadHeading("")
	expectEqual(t, refusalOf(t, err), Refusal{Unreadable, "field 20 is missing", -1})
	_, err = ReadHeading(":20:\xff")
	expectEqual(t, refusalOf(t, err), Refusal{Unreadable, "the message isn't UTF-8 text", 0})
}
