// What the tags of a credit's fields mean.

part proofs/tags

// In the order that a credit has them. A final "a" stands for the options A, B and D, which are
// different ways to name a bank.
const known_tags: List<(Text, Text)> = [
  ("40A", "Form of credit"),
  ("40B", "Form of credit"),
  ("31C", "Date of issue"),
  ("40E", "Applicable rules"),
  ("31D", "Date and place of expiry"),
  ("52a", "Issuing bank"),
  ("50B", "Non-bank issuer"),
  ("51a", "Applicant's bank"),
  ("50", "Applicant"),
  ("59", "Beneficiary"),
  ("32B", "Amount"),
  ("39A", "Tolerance"),
  ("39B", "Maximum amount"),
  ("39C", "Additional amounts covered"),
  ("41a", "Available with"),
  ("42C", "Drafts at"),
  ("42a", "Drawee"),
  ("42M", "Mixed payment details"),
  ("42P", "Negotiation or deferred payment details"),
  ("43P", "Partial shipments"),
  ("43T", "Transhipment"),
  ("44A", "Place of receipt"),
  ("44E", "Port of loading"),
  ("44F", "Port of discharge"),
  ("44B", "Final destination"),
  ("44C", "Latest date of shipment"),
  ("44D", "Shipment period"),
  ("45A", "Description of goods"),
  ("46A", "Documents required"),
  ("47A", "Additional conditions"),
  ("49G", "Payment conditions for the beneficiary"),
  ("49H", "Payment conditions for the bank"),
  ("71B", "Charges"),
  ("71D", "Charges"),
  ("48", "Period for presentation"),
  ("49", "Confirmation instructions"),
  ("58a", "Requested confirmation party"),
  ("53a", "Reimbursing bank"),
  ("78", "Instructions to the paying bank"),
  ("57a", "Advise through"),
  ("72Z", "Sender to receiver information"),
]

// Returns the tag's position in a credit, or none if it's unknown.
pub fn position_of(tag: Str) -> Int? {
  claim if result is some(at) {
    0 <= at < known_tags.size
      and (known_tags[at].0 == tag
        or (known_tags[at].0.ends_with("a")
          and tag.size == 3
          and tag.bytes[..2] == known_tags[at].0.bytes[..2]))
  }

  known_tags.find_where(known => {
    known.0 == tag
      or (known.0.ends_with("a")
        and tag.bytes is [_, _, 'A' | 'B' | 'D']
        and tag[..2] == known.0[..2])
  })
}

pub fn name_of(tag: Str) -> Str? { known_tags[try position_of(tag)].1 }

spec fn stands_alone(tag: Str) -> Bool {
  tag is "31D" | "32B" | "45A" | "46A" | "47A" | "49G" | "49H"
}

// Whether an amendment's field takes the place of one in force. Besides its own tag, that's any
// which SWIFT doesn't allow in a credit beside it.
pub fn displaces(tag: Str, earlier: Str) -> Bool {
  claim if tag == earlier { result }

  // The expiry, the amount and the clauses are never lost to some other field.
  claim if result and stands_alone(earlier) { tag == earlier }

  proof name_is_its_own(tag, earlier)
  if tag == earlier or (name_of(tag) is not none and name_of(tag) == name_of(earlier)) {
    return true
  }

  are_alternatives(tag, earlier) or are_alternatives(earlier, tag)
}

table are_alternatives(first: Str, second: Str) -> Bool {
  "39A"          | "39B"                   => true
  "44C"          | "44D"                   => true
  "42M"          | "42P"                   => true
  "42M" or "42P" | "42A" or "42C" or "42D" => true
  _              | _                       => false
}
