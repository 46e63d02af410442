package main

import (
	"fmt"
	"os"
	"path/filepath"
	"strings"
	"testing"
)

const samples = "../../../samples/"
const usage = "usage: terms [--refused NUMBER,...] MESSAGE_FILE...\n"

func runOn(names ...string) (code int, stdout, stderr string) {
	var paths []string
	for _, name := range names {
		paths = append(paths, samples+name)
	}
	var out, errs strings.Builder
	code = run(paths, &out, &errs)
	return code, out.String(), strings.ReplaceAll(errs.String(), samples, "")
}

func TestSampleSheet(t *testing.T) {
	want, err := os.ReadFile(samples + "terms.out")
	if err != nil {
		t.Fatal(err)
	}
	code, got, _ := runOn("credit-1.txt", "credit-2.txt", "amendment-1.txt", "amendment-2.txt")
	if code != 3 || got != string(want) {
		t.Errorf("exited with %d, and printed:\n%s", code, got)
	}
}

func TestExitCodes(t *testing.T) {
	for _, each := range []struct {
		names  []string
		code   int
		stderr string
	}{
		{[]string{"credit-1.txt", "credit-2.txt", "amendment-1.txt"}, 0, ""},
		{[]string{"credit-1.txt"}, 1, "terms: in the credit, page 2 of 2 is missing\n"},
		{[]string{"credit-1.txt", "terms.out"}, 1, "terms: terms.out: there is text before the first tag\n"},
		{[]string{"absent.txt"}, 1, "terms: open absent.txt: no such file or directory\n"},
		{nil, 2, usage},
	} {
		if code, _, stderr := runOn(each.names...); code != each.code || stderr != each.stderr {
			t.Errorf("%v: exited with %d, and said %q", each.names, code, stderr)
		}
	}
}

const issued = ":20:LC1\n:31D:270430\n:32B:USD100000,\n:39A:05/05\n:44C:270325\n:45A:320 BAGS OF ARABICA\n" +
	":46A:1. COMMERCIAL INVOICE IN 3 ORIGINALS\n2. FUMIGATION CERTIFICATE IN 1 ORIGINAL\n" +
	"3. WEIGHT CERTIFICATE IN 1 ORIGINAL"
const first, second = ":20:LC1\n:26E:1\n", ":20:LC1\n:26E:2\n"

// runRefusing gives the command these numbers, and a file for each message.
func runRefusing(t *testing.T, numbers string, messages ...string) (code int, stdout, stderr string) {
	t.Helper()
	return runWith(t, []string{"--refused", numbers}, messages...)
}

// runWith gives the command these arguments, and then a file for each message.
func runWith(t *testing.T, args []string, messages ...string) (code int, stdout, stderr string) {
	t.Helper()
	folder := t.TempDir()
	for i, message := range messages {
		path := filepath.Join(folder, fmt.Sprint(i))
		if err := os.WriteFile(path, []byte(message), 0o600); err != nil {
			t.Fatal(err)
		}
		args = append(args, path)
	}
	var out, errs strings.Builder
	code = run(args, &out, &errs)
	return code, out.String(), errs.String()
}

func TestDoubtfulAmendments(t *testing.T) {
	for _, each := range []struct{ moreDocuments, fields, quoted string }{
		{"\n3. PACKING LIST", ":46B:/DELETE/ITEM 3", "3. PACKING LIST"},
		{"", ":44F:/delete/ROTTERDAM", "/delete/ROTTERDAM"},
		{"", ":46B:/ADD/4. PACKING LIST\n2. HEALTH CERTIFICATE", "2. HEALTH CERTIFICATE"},
		{" + 2 COPIES", ":46B:/DELETE/FUMIGATION\n+ 2 COPIES", "FUMIGATION + 2 COPIES"},
		{"", ":46B:/ADD/+2 ORIGINALS I/O 3 ORIGINALS", "+2 ORIGINALS I/O 3 ORIGINALS"},
	} {
		code, sheet, stderr := runWith(t, nil, issued+each.moreDocuments, first+":44C:270409\n"+each.fields)
		isHeld := strings.Contains(sheet, "ATTENTION") && strings.Contains(sheet, `"`+each.quoted+`"`)
		if code != 3 || stderr != "" || !isHeld || !strings.Contains(sheet, "2027-03-25") {
			t.Errorf("%q: exited with %d, said %q, and printed:\n%s", each.fields, code, stderr, sheet)
		}
	}
}

func TestRefusedAmendments(t *testing.T) {
	const refused = "\nAmendment 1: REFUSED by the exporter\n"
	const attention = "\nATTENTION: these terms leave out 1 amendment.\n"
	for _, each := range []struct {
		numbers    string
		amendments []string
		code       int
		shows      string
	}{
		{"1", []string{first + ":33B:USD20000,\n:44C:270310\n:46B:/DELETE/2. FUMIGATION CERTIFICATE IN 1 ORIGINAL"}, 0, refused},
		{"2,01,2", []string{first + ":33B:USD20000,", second + ":32B:USD5000,50"}, 0, "Amount: USD 100000.00\n"},
		{"1", []string{first + ":45B:/DELETE/320 BAGS\n/ADD/360 BAGS", second + ":45B:/DELETE/360 BAGS\n/ADD/400 BAGS"}, 3, attention},
		{"1", []string{first + ":46B:/DELETE/CERTIFICATE"}, 0, refused + "  :46B:/DELETE/CERTIFICATE\n"},
		{"1", []string{first + ":27:1/2\n:46B:/DELETE/CERTIFICATE"}, 0, refused + "\n"},
		{"2", []string{second + ":44C:270409"}, 3, "Amendment 1: HELD BACK, as it hasn't been received\n"},
	} {
		code, sheet, stderr := runRefusing(t, each.numbers, append(each.amendments, issued)...)
		needsAttention := strings.Contains(sheet, "ATTENTION")
		if code != each.code || stderr != "" || !strings.Contains(sheet, each.shows) || needsAttention != (code == 3) {
			t.Errorf("%q: exited with %d, said %q, and printed:\n%s", each.amendments, code, stderr, sheet)
		}
	}
}

func TestRefusedWithNoPage(t *testing.T) {
	const huge = "99999999999999999999"
	for numbers, lowest := range map[string]string{
		"1": "1", "3,1": "1", "0": "0", "2,1000": "1000", huge + ",3": "3", "1" + huge + ",2," + huge: huge,
	} {
		want := "terms: amendment " + lowest + " is given as refused, but no page of it is among the messages\n"
		code, sheet, stderr := runRefusing(t, numbers, issued, second+":44C:270409")
		if code != 1 || sheet != "" || stderr != want {
			t.Errorf("%s: exited with %d, said %q, and printed %q", numbers, code, stderr, sheet)
		}

		code, _, stderr = runRefusing(t, numbers, second+":44C:270409")
		if code != 1 || stderr != "terms: no message is the credit itself\n" {
			t.Errorf("%s with no credit: exited with %d, and said %q", numbers, code, stderr)
		}
	}
}

func TestRefusedUsage(t *testing.T) {
	const file = samples + "amendment-2.txt"
	misuses := [][]string{
		{"--refused"},
		{"--refused", file},
		{"--refused", "1"},
		{file, "--refused"},
		{file, "--refused", "1"},
		{"--refused", "1", "--refused", "2", file},
	}
	for _, numbers := range []string{"one", "1,,2", "", "1,", ",1", "-1", "+1", "1, 2", "1.0", "1_0"} {
		misuses = append(misuses, []string{"--refused", numbers, file})
	}
	for _, args := range misuses {
		var out, errs strings.Builder
		if code := run(args, &out, &errs); code != 2 || out.Len() > 0 || errs.String() != usage {
			t.Errorf("%q: exited with %d, and said %q", args, code, errs.String())
		}
	}
}
