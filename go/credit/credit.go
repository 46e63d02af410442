// Package credit reads a bank's letter of credit and its amendments, and gives the terms now in
// force. It keeps nothing between calls, and any number of goroutines may call it at once.
package credit

import "encoding/json"

// A RefusalKind says why no terms could be given.
type RefusalKind string

const (
	Unreadable       RefusalKind = "unreadable"        // A message isn't a page of a credit or an amendment.
	NoCredit         RefusalKind = "no_credit"         // No message is the credit itself.
	OtherCredit      RefusalKind = "other_credit"      // The messages are about more than one credit.
	MissingPage      RefusalKind = "missing_page"      // A page of the credit hasn't arrived.
	ConflictingPages RefusalKind = "conflicting_pages" // The credit's pages disagree.

	// The exporter is said to have refused an amendment, but no page of it is among the messages.
	RefusedNotReceived RefusalKind = "refused_not_received"
)

// A Refusal is the error for messages from which no terms can be given. It isn't the exporter's
// refusing an amendment: that amendment has the status [Refused], and the terms are still given.
type Refusal struct {
	Kind    RefusalKind
	Reason  string
	Message int // The index of the message at fault, or -1 if no single one is.
}

func (r *Refusal) Error() string { return r.Reason }

// A Heading says where a message belongs.
type Heading struct {
	CreditNumber string `json:"credit_number"`
	Amendment    int    `json:"amendment"` // 0 for a page of the credit itself.
	Page         int    `json:"page"`
	PageCount    int    `json:"page_count"`
}

// ReadHeading says which credit, amendment and page a message is, so that it can be filed.
func ReadHeading(message string) (*Heading, error) {
	return decode[Heading](call(headingJSON, []string{message}, nil))
}

// ReadTerms gives the terms now in force. Each message is one page of the credit or of an
// amendment, and they may be in any order. An amendment that's held back isn't an error, so check
// [Terms.Held].
//
// Any numbers after the messages are those of the amendments that the exporter has refused, which
// are left out. Their order and any repeats don't matter.
func ReadTerms(messages []string, refused ...int) (*Terms, error) {
	return decode[Terms](call(termsJSON, messages, refused))
}

// WriteSheet gives the same terms as text for a person to read.
func WriteSheet(messages []string, refused ...int) (string, error) {
	return call(termsSheet, messages, refused)
}

func decode[T any](text string, err error) (*T, error) {
	if err != nil {
		return nil, err
	}
	var value T
	if err := json.Unmarshal([]byte(text), &value); err != nil {
		return nil, err
	}
	return &value, nil
}
