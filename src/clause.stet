// Separates a field's text into clauses, each with its source.

import json { Json }
import ./labels { Label, clause_labels }
import ./page { AmendmentNumber, Line, join_lines }

// Where some wording came from. With no amendment number, that's the credit itself.
pub data Source { amendment: AmendmentNumber?, tag: Text, pages: List<Int> }
pub Source is Json

pub fn Source.of(amendment: AmendmentNumber?, tag: Str, lines: [Line]) -> Source {
  var pages = lines.map(line => line.page)
  pages.dedup()
  Source { amendment, tag, pages }
}

// A change that an amendment made inside a clause. `added` is empty for a deletion.
pub data Revision { source: Source, removed: Text, added: Text }
pub Revision is Json

pub data Clause {
  // The label as the bank wrote it, with its spaces. It's empty if the clause has none.
  label: Text = "",
  number: Int? = none,
  body: Text,
  source: Source,
  revisions: List<Revision> = [],
}

pub fn Clause.text(self) -> Text { @label + @body }

// Text that comes before the first label, or has no labels at all, is one clause.
pub fn split_clauses(lines: [Line], amendment: AmendmentNumber?, tag: Str) -> List<Clause> {
  labels = clause_labels(lines.map(line => line.text[..]))
  var clauses = List<Clause>(), start = 0
  for end in 1..=lines.size {
    if end < lines.size and labels[end] is none { continue }
    own = lines[start..end]
    clauses.push(make_clause(join_lines(own), labels[start], Source.of(amendment, tag, own)))
    start = end
  }

  clauses
}

fn make_clause(text: Str, found: Label?, take source: Source) -> Clause {
  label = found else return Clause { body: text, source }
  Clause { label: text[..label.size], number: label.number, body: text[label.size..], source }
}
