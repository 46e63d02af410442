// Reads a letter of credit and its amendments, and gives the terms now in force.
//
// The library keeps nothing between calls. Results cross to Go as JSON, so that the Go package
// doesn't depend on how nested records are laid out in memory.
//
// A Refusal is the error that gives no terms. An amendment that the exporter has refused isn't one.

import json
import ./src/page { read_page }
import ./src/refusal { Refusal, RefusalKind }
import ./src/sheet { write_sheet }
import ./src/terms { Terms }

// Returns the terms now in force. Each message is one page of the credit or of an amendment, and
// they may be in any order. `refused` has the numbers of the amendments that the exporter has
// refused.
export fn terms_json(messages: [Text], refused: [Int] = []) -> Text fails Refusal {
  json.encode(Terms.read(messages, refused))
}

// Returns the same terms as text for a person to read.
export fn terms_sheet(messages: [Text], refused: [Int] = []) -> Text fails Refusal {
  write_sheet(Terms.read(messages, refused))
}

// Says which credit, amendment and page a message is, so that the office can file it.
export fn heading_json(message: Str) -> Text fails Refusal {
  json.encode(read_page(message).heading)
}

// Returns the name of an error's kind, such as "unreadable".
export fn refusal_name(kind: RefusalKind) -> Str { kind.name }
