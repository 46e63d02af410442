// Why no terms could be given at all. An amendment that can't be applied is held back instead.

pub type RefusalKind =
  | unreadable
  | no_credit
  | other_credit
  | missing_page
  | conflicting_pages
  // The office says that the exporter has refused an amendment, but no page of it has arrived.
  | refused_not_received

pub data Refusal {
  kind: RefusalKind,
  reason: Text,
  // The position of the message at fault in the caller's list, from 0, if one message is.
  message: Int? = none,
}
