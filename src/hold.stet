// Why an amendment is held back.

import json { Json }

pub type HoldKind =
  | wording_not_found
  | wording_ambiguous
  | unclear
  | bad_amount
  | cancellation
  | missing_page
  | conflicting_pages
  // A later amendment has arrived, but no page of this one.
  | not_received
  // It names a clause, and an earlier amendment that may have changed that field is left out.
  | earlier_left_out

pub data Hold { kind: HoldKind, reason: Text }
pub Hold is Json

// Quotes wording on one line, for a reason.
pub fn quoted(wording: Str) -> Text { "\"{wording.words().list().join(" ")}\"" }
