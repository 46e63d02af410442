// Terms prints the terms in force under a letter of credit, given a file for each of its messages.
//
// It exits with 0 if every amendment applied, 3 if some were held back, 1 if no terms could be
// given, and 2 if it was given no files.
package main

import (
	"errors"
	"fmt"
	"io"
	"os"

	"exportcredit/credit"
)

func main() { os.Exit(run(os.Args[1:], os.Stdout, os.Stderr)) }

func run(paths []string, stdout, stderr io.Writer) int {
	if len(paths) == 0 {
		fmt.Fprintln(stderr, "usage: terms MESSAGE_FILE...")
		return 2
	}

	held, err := printTerms(paths, stdout)
	var refusal *credit.Refusal
	switch {
	case errors.As(err, &refusal) && refusal.Message >= 0:
		fmt.Fprintf(stderr, "terms: %s: %v\n", paths[refusal.Message], err)
		return 1
	case err != nil:
		fmt.Fprintf(stderr, "terms: %v\n", err)
		return 1
	case len(held) > 0:
		return 3
	}
	return 0
}

// printTerms prints the sheet, and returns the amendments that it leaves out.
func printTerms(paths []string, stdout io.Writer) ([]credit.Amendment, error) {
	var messages []string
	for _, path := range paths {
		text, err := os.ReadFile(path)
		if err != nil {
			return nil, err
		}
		messages = append(messages, string(text))
	}

	terms, err := credit.ReadTerms(messages)
	if err != nil {
		return nil, err
	}
	sheet, err := credit.WriteSheet(messages)
	if err != nil {
		return nil, err
	}
	_, err = io.WriteString(stdout, sheet)
	return terms.Held(), err
}
