// Writes the terms in force for a person to read. The bank's words stand as they are, and each
// line that the library adds below them begins with ">".

import ./amendment { is_reference_tag, is_remark_tag }
import ./clause { Revision, Source }
import ./counts { Counts }
import ./hold { quoted }
import ./joining { Narrative }
import ./key_terms { KeyTerms }
import ./terms { CurrentField, Outcome, Terms }

pub fn write_sheet(terms: Terms) -> Text {
  var sheet = "Letter of credit {terms.credit_number}: terms in force\n"
  held = terms.amendments.count(outcome => outcome.hold is not none)
  if held > 0 {
    sheet += "ATTENTION: these terms leave out {held.with_noun("amendment", "amendments")}.\n"
  }

  sheet += "\n" + key_terms_text(terms.key_terms)
  if not terms.amendments.is_empty() { sheet += "\n" }
  for outcome in terms.amendments { sheet += outcome_text(outcome) }
  for field in terms.fields { sheet += "\n" + field_text(field) }
  sheet
}

fn key_terms_text(terms: KeyTerms) -> Text {
  var text = ""
  if terms.amount is some(amount) {
    text += "Amount: {amount.currency} {amount.value}\n"
    if amount.tolerance is some(range) {
      text += "Tolerance: +{range.plus_percent}% / -{range.minus_percent}%, "
      text += "so from {range.lowest} to {range.highest}\n"
    }
  }

  if terms.latest_shipment is some(date) { text += "Ship by: {date}\n" }
  if terms.presentation is some(period) {
    text += "Present within: {period.days.with_noun("day", "days")} "
    text += if period.basis is some(basis) { "({basis})\n" } else { "after shipment\n" }
  }

  if terms.expiry is some(expiry) {
    text += "Expires: {expiry.date} {expiry.place}".trim() + "\n"
  }

  for tag in terms.uninterpreted {
    text += "ATTENTION: read field {tag}, which wasn't interpreted.\n"
  }

  text
}

// A held amendment is quoted in full, since someone has to take it up with the bank. So is a
// refused one, for the record.
fn outcome_text(outcome: Outcome) -> Text {
  var text = match outcome.hold {
    none if outcome.status is :refused => "Amendment {outcome.number}: REFUSED by the exporter\n"
    none => "Amendment {outcome.number}: applied\n"
    some(hold) => "Amendment {outcome.number}: HELD BACK, as {hold.reason}\n"
  }

  for clause in outcome.removed {
    text += "    > removed from {clause.tag}: {quoted(clause.text)}\n"
  }

  for field in outcome.fields {
    // A reference's later lines may be a change whose tag was mistyped.
    is_long_reference = is_reference_tag(field.tag) and field.text.contains("\n")
    if outcome.status is not :applied or is_remark_tag(field.tag) or is_long_reference {
      text += indented(":{field.tag}:{field.text}")
    }
  }

  text
}

fn field_text(field: CurrentField) -> Text {
  var text = "{field.tag} {field.name else "(unknown field)"}\n"
  if field.clauses.is_empty() { text += "    > empty\n" }
  for clause in field.clauses {
    text += indented(clause.text)
    if field.tag == Narrative.documents.credit_tag {
      text += "    > {clause.counts.map(counts_text) else "counts not interpreted"}\n"
    }

    text += "    > from {source_text(clause.source)}\n"
    for revision in clause.revisions { text += "    > {revision_text(revision)}\n" }
  }

  text
}

fn indented(text: Str) -> Text { "  {text.replace("\n", "\n  ")}\n" }

fn counts_text(counts: Counts) -> Text {
  originals = counts.originals?.with_noun("original", "originals") else "originals"
  set = if counts.is_full_set { "full set of " } else { "" }
  rule = if counts.is_split_from_total {
    " (at least 1 original, by UCP 600 article 17)"
  } else {
    ""
  }

  "{set}{originals}, {counts.copies.with_noun("copy", "copies")}{rule}"
}

fn source_text(source: Source) -> Text {
  message = if source.amendment is some(number) { "amendment {number}" } else { "the credit" }
  noun = if source.pages.size == 1 { "page" } else { "pages" }
  "{message} ({source.tag}, {noun} {source.pages.map(page => "{page}").join(", ")})"
}

fn revision_text(revision: Revision) -> Text {
  (source, removed) = (source_text(revision.source), quoted(revision.removed))
  if revision.added.is_empty() { return "{source} deleted {removed}" }
  "{source} replaced {removed} with {quoted(revision.added)}"
}
