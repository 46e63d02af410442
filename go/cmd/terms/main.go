// Terms prints the terms in force under a letter of credit, given a file for each of its messages.
// Before the files, "--refused 1,3" gives the amendments that the exporter has refused.
//
// It exits with 0 if no amendment was held back, 3 if some were, 1 if no terms could be given, and
// 2 if it was given no files, or couldn't read "--refused".
package main

import (
	"errors"
	"fmt"
	"io"
	"math/big"
	"os"
	"slices"
	"strconv"
	"strings"

	"exportcredit/credit"
)

func main() { os.Exit(run(os.Args[1:], os.Stdout, os.Stderr)) }

func run(args []string, stdout, stderr io.Writer) int {
	refused, paths, ok := readArgs(args)
	if !ok {
		fmt.Fprintln(stderr, "usage: terms [--refused NUMBER,...] MESSAGE_FILE...")
		return 2
	}

	held, err := printTerms(paths, refused, stdout)
	var refusal *credit.Refusal
	switch {
	case errors.As(err, &refusal) && refusal.Message >= 0:
		fmt.Fprintf(stderr, "terms: %s: %v\n", paths[refusal.Message], err)
		return 1
	case err != nil:
		fmt.Fprintf(stderr, "terms: %v\n", err)
		return 1
	case len(held) > 0:
		return 3
	}
	return 0
}

// refusedNumbers are the whole numbers after "--refused".
type refusedNumbers struct {
	numbers  []int
	tooLarge []*big.Int // These can't be passed to the library, and no amendment has one.
}

func readArgs(args []string) (refused refusedNumbers, paths []string, ok bool) {
	paths = args
	if len(args) >= 2 && args[0] == "--refused" {
		paths = args[2:]
		for _, figures := range strings.Split(args[1], ",") {
			if figures == "" || strings.Trim(figures, "0123456789") != "" {
				return refusedNumbers{}, nil, false
			}
			if number, err := strconv.Atoi(figures); err == nil {
				refused.numbers = append(refused.numbers, number)
			} else {
				large, _ := new(big.Int).SetString(figures, 10)
				refused.tooLarge = append(refused.tooLarge, large)
			}
		}
	}
	return refused, paths, len(paths) > 0 && !slices.Contains(paths, "--refused")
}

// printTerms prints the sheet, and returns the amendments that are held back.
func printTerms(paths []string, refused refusedNumbers, stdout io.Writer) ([]credit.Amendment, error) {
	var messages []string
	for _, path := range paths {
		text, err := os.ReadFile(path)
		if err != nil {
			return nil, err
		}
		messages = append(messages, string(text))
	}

	terms, err := credit.ReadTerms(messages, refused.numbers...)
	if err != nil {
		return nil, err
	}
	if len(refused.tooLarge) > 0 {
		lowest := slices.MinFunc(refused.tooLarge, (*big.Int).Cmp)
		return nil, fmt.Errorf("amendment %v is given as refused, but no page of it is among the messages", lowest)
	}
	sheet, err := credit.WriteSheet(messages, refused.numbers...)
	if err != nil {
		return nil, err
	}
	_, err = io.WriteString(stdout, sheet)
	return terms.Held(), err
}
