// Separates a field's text into clauses, each with its source.

import json { Json }
import ./labels { Label, Numberings, clause_labels, numberings_of, possible_labels }
import ./page { AmendmentNumber, Line, join_lines, text_of }

// Where some wording came from. With no amendment number, that's the credit itself.
pub data Source { amendment: AmendmentNumber?, tag: Text, pages: List<Int> }
pub Source is Json

// Whether the source names this message and field, and just the pages that the lines are on.
pub spec fn Source.names(self, amendment: AmendmentNumber?, tag: Str, lines: [Line]) -> Bool {
  @amendment == amendment
    and @tag == tag
    and (every line in lines { @pages.has(line.page) })
    and every page in @pages {
      any line in lines { line.page == page }
    }
}

pub fn Source.of(amendment: AmendmentNumber?, tag: Str, lines: [Line]) -> Source {
  claim result.names(amendment, tag, lines)

  var pages = lines.map(line => line.page)
  pages.dedup()
  Source { amendment, tag, pages }
}

// A change that an amendment made inside a clause. `added` is empty for a deletion.
pub data Revision { source: Source, removed: Text, added: Text }
pub Revision is Json

pub data Clause {
  // The label as the bank wrote it, with its spaces. It's empty if the clause has none.
  label: Text = "",
  number: Int? = none,
  body: Text,
  source: Source,
  revisions: List<Revision> = [],
}

pub fn Clause.text(self) -> Text { @label + @body }

// Returns the ways that these clauses are numbered.
pub fn numberings_in_force(clauses: [Clause]) -> Numberings {
  numberings_of(clauses.filter_map(clause => clause.number.map(_ => clause.label[..])))
}

// Whether the clause is these lines, word for word, and says where they're from.
pub spec fn Clause.is_from(self, lines: [Line], amendment: AmendmentNumber?, tag: Str) -> Bool {
  @label.bytes + @body.bytes == text_of(lines)
    and @source.names(amendment, tag, lines)
    and @revisions.is_empty()
}

// Whether each line is in one of the clauses, in order, and they have nothing else.
pub spec fn are_from(
  clauses: [Clause],
  lines: [Line],
  amendment: AmendmentNumber?,
  tag: Str,
) -> Bool {
  decreases clauses.size

  last = clauses.last() else return lines.is_empty()
  any start in 0..lines.size {
    last.is_from(lines[start..], amendment, tag)
      and are_from(clauses[..clauses.size - 1], lines[..start], amendment, tag)
  }
}

// Text that comes before the first label, or has no labels at all, is one clause. If the lines are
// only part of a field, `field_numberings` says how the whole of it is numbered.
pub fn split_clauses(
  lines: [Line],
  amendment: AmendmentNumber?,
  tag: Str,
  field_numberings: Numberings? = none,
) -> List<Clause> {
  claim are_from(result, lines, amendment, tag)
  claim every clause in result {
    clause.source.amendment == amendment and clause.source.tag == tag
  }

  labels = clause_labels(possible_labels(lines.map(line => line.text[..]), field_numberings))
  var clauses = List<Clause>(), start = 0
  for at in 0..lines.size {
    invariant 0 <= start <= at and (at < lines.size or start == at)
    invariant are_from(clauses, lines[..start], amendment, tag)

    end = at + 1
    if end < lines.size and labels[end] is none { continue }
    own = lines[start..end]
    clauses.push(make_clause(join_lines(own), labels[start], Source.of(amendment, tag, own)))
    start = end
  }

  clauses
}

pub fn make_clause(text: Str, found: Label?, take source: Source) -> Clause {
  label = found else return Clause { body: text, source }
  Clause { label: text[..label.size], number: label.number, body: text[label.size..], source }
}
