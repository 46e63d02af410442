package main

import (
	"os"
	"strings"
	"testing"
)

const samples = "../../../samples/"

func runOn(names ...string) (code int, stdout, stderr string) {
	var paths []string
	for _, name := range names {
		paths = append(paths, samples+name)
	}
	var out, errs strings.Builder
	code = run(paths, &out, &errs)
	return code, out.String(), strings.ReplaceAll(errs.String(), samples, "")
}

func TestSampleSheet(t *testing.T) {
	want, err := os.ReadFile(samples + "terms.out")
	if err != nil {
		t.Fatal(err)
	}
	code, got, _ := runOn("credit-1.txt", "credit-2.txt", "amendment-1.txt", "amendment-2.txt")
	if code != 3 || got != string(want) {
		t.Errorf("exited with %d, and printed:\n%s", code, got)
	}
}

func TestExitCodes(t *testing.T) {
	for _, each := range []struct {
		names  []string
		code   int
		stderr string
	}{
		{[]string{"credit-1.txt", "credit-2.txt", "amendment-1.txt"}, 0, ""},
		{[]string{"credit-1.txt"}, 1, "terms: in the credit, page 2 of 2 is missing\n"},
		{[]string{"credit-1.txt", "terms.out"}, 1, "terms: terms.out: there is text before the first tag\n"},
		{[]string{"absent.txt"}, 1, "terms: open absent.txt: no such file or directory\n"},
		{nil, 2, "usage: terms MESSAGE_FILE...\n"},
	} {
		if code, _, stderr := runOn(each.names...); code != each.code || stderr != each.stderr {
			t.Errorf("%v: exited with %d, and said %q", each.names, code, stderr)
		}
	}
}
