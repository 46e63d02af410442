package credit

// Terms are a credit's terms now in force.
type Terms struct {
	CreditNumber string      `json:"credit_number"`
	Key          KeyTerms    `json:"key_terms"`
	Fields       []Field     `json:"fields"`
	Amendments   []Amendment `json:"amendments"` // From 1 to the highest number that has arrived.
}

// Held gives the amendments that are held back, and so need attention. A refused one isn't.
func (t *Terms) Held() []Amendment {
	var held []Amendment
	for _, amendment := range t.Amendments {
		if amendment.Hold != nil {
			held = append(held, amendment)
		}
	}
	return held
}

// Clauses gives the clauses of the field with this tag in a credit, such as "47A".
func (t *Terms) Clauses(tag string) []Clause {
	for _, field := range t.Fields {
		if field.Tag == tag {
			return field.Clauses
		}
	}
	return nil
}

// Documents gives the clauses that say which documents to present.
func (t *Terms) Documents() []Clause { return t.Clauses("46A") }

// KeyTerms are the amount and the deadlines. Each is nil or empty if the credit lacks it, or if its
// tag is in Uninterpreted. Dates are written as 2027-04-30, and exact decimals as 166665.60.
type KeyTerms struct {
	Amount         *Amount       `json:"amount"`
	Expiry         *Expiry       `json:"expiry"`
	LatestShipment string        `json:"latest_shipment"`
	Presentation   *Presentation `json:"presentation"`
	Uninterpreted  []string      `json:"uninterpreted"`
}

// An Amount is the credit's value.
type Amount struct {
	Currency  string     `json:"currency"`
	Value     string     `json:"value"`
	Tolerance *Tolerance `json:"tolerance"`
}

// A Tolerance gives the least and the most that may be drawn.
type Tolerance struct {
	PlusPercent  string `json:"plus_percent"`
	MinusPercent string `json:"minus_percent"`
	Lowest       string `json:"lowest"`
	Highest      string `json:"highest"`
}

// An Expiry says when and where the credit expires.
type Expiry struct {
	Date  string `json:"date"`
	Place string `json:"place"`
}

// A Presentation is the period for presenting documents.
type Presentation struct {
	Days  int    `json:"days"`
	Basis string `json:"basis"` // Empty if the days run from shipment.
}

// A Field is one tagged field of the credit.
type Field struct {
	Tag     string   `json:"tag"`
	Name    string   `json:"name"` // Empty if the tag is unknown.
	Clauses []Clause `json:"clauses"`
}

// A Clause is a numbered part of a field, or the whole of a field that has none.
type Clause struct {
	Number    *int       `json:"number"`
	Text      string     `json:"text"`   // The bank's own words.
	Counts    *Counts    `json:"counts"` // Nil unless it's a document clause that was interpreted.
	Source    Source     `json:"source"`
	Revisions []Revision `json:"revisions"`
}

// Counts say how many of a document to present.
type Counts struct {
	Originals *int `json:"originals"` // Nil for a full set whose size the clause doesn't give.
	Copies    int  `json:"copies"`
	IsFullSet bool `json:"is_full_set"`
	// The clause gave only a total, of which at least one has to be an original.
	IsSplitFromTotal bool `json:"is_split_from_total"`
}

// A Source says where wording came from.
type Source struct {
	Amendment int    `json:"amendment"` // 0 for the credit itself.
	Tag       string `json:"tag"`
	Pages     []int  `json:"pages"`
}

// A Revision is a change that an amendment made inside a clause.
type Revision struct {
	Source  Source `json:"source"`
	Removed string `json:"removed"`
	Added   string `json:"added"` // Empty for a deletion.
}

// An Amendment says what became of one amendment.
type Amendment struct {
	Number int         `json:"number"`
	Status Status      `json:"status"`
	Hold   *Hold       `json:"hold"`   // Nil unless it was held back.
	Fields []Quotation `json:"fields"` // Empty if its pages couldn't be joined.
	// The clauses that are gone through its /DELETE/ instructions, in the credit's order.
	Removed []Quotation `json:"removed"`
}

// A Status says whether an amendment is part of the terms. Only one that's Applied is.
type Status string

const (
	Applied  Status = "applied"
	HeldBack Status = "held_back"
	Refused  Status = "refused" // By the exporter, as the caller said. It's no error, unlike a [Refusal].
)

// A Quotation is one field of an amendment, or one clause that it removed, word for word.
type Quotation struct {
	Tag  string `json:"tag"`
	Text string `json:"text"`
}

// A Hold says why an amendment was held back.
type Hold struct {
	Kind   HoldKind `json:"kind"`
	Reason string   `json:"reason"`
}

// A HoldKind is a reason to hold an amendment back.
type HoldKind string

const (
	WordingNotFound        HoldKind = "wording_not_found"
	WordingAmbiguous       HoldKind = "wording_ambiguous"
	Unclear                HoldKind = "unclear"
	BadAmount              HoldKind = "bad_amount"
	Cancellation           HoldKind = "cancellation"
	AmendmentPageMissing   HoldKind = "missing_page"
	AmendmentPagesConflict HoldKind = "conflicting_pages"
	NotReceived            HoldKind = "not_received"
	EarlierLeftOut         HoldKind = "earlier_left_out"
)
