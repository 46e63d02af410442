// The error for messages from which no terms can be given at all. It has the name that Go exports.
//
// A Refusal isn't the exporter's refusing an amendment. That's the status `:refused`, and the terms
// are still given. So are they when an amendment can't be applied, which is a Hold.

pub type RefusalKind =
  | unreadable
  | no_credit
  | other_credit
  | missing_page
  | conflicting_pages
  // The office says that the exporter has refused an amendment, but no page of it has arrived.
  | refused_not_received

pub data Refusal {
  kind: RefusalKind,
  reason: Text,
  // The position of the message at fault in the caller's list, from 0, if one message is.
  message: Int? = none,
}
