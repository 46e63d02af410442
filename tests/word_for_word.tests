// Follows odd wording from a message to the terms and the sheet. The proofs begin once a message
// has been read into lines and instructions, and stop before the sheet.

import ../credit { terms_sheet }
import ../src/clause { split_clauses }
import ../src/labels { read_label }
import ../src/page { Field }
import ../src/rewording { Rewording }
import ../src/styles { have_same_style }
import ../src/terms { Terms }
import ./amending { amendment, lines_of, texts_in }

// These look like labels, tags, codes, trailers or the sheet's own lines.
const scraps = "A|é|ቡና|+|1.|2)|(3)|400|2.5|-|:|:4:|AND/OR/|X/ADD/Y|>|\{|,|\"|\\|\t| |  "

type Scrap = Int where 0 <= it < 22
type Scraps = List<Scrap> where it.size <= 4
type Lines = List<Scraps> where it.size <= 8

// Blank lines and spaces at the end of a line aren't kept, so this writes none.
fn wording(lines: [Scraps]) -> Text {
  choices = scraps.split('|').list()
  written = lines.map(line => Text(line.map(scrap => choices[scrap]).join("").trim_end()))
  (["FIRST"] + written.filter(line => not line.is_empty()) + ["LAST"]).join("\n")
}

fn text_in(terms: Terms, tag: Str) -> Text { texts_in(terms, tag).join("\n") }

// Whether adding the wording to a field would give it a second clause with some number, or put a
// line that's labeled in its style inside a clause.
fn is_unclear(field: Str, added: Str) -> Bool {
  kept = split_clauses(lines_of(field), none, "46A")
  steps = Rewording.read(Field { tag: "46B", lines: lines_of("/ADD/{added}") }, 1, kept).steps
  numbers = steps.filter_map(step => step.added?.number)
  hidden = kept.flat_map(clause => clause.text().lines()[1..].filter_map(line => {
    if kept.any(each => have_same_style(each.label, line)) {
      read_label(line)?.number
    } else {
      none
    }
  }))

  all = kept.filter_map(clause => clause.number) + hidden + numbers
  if numbers.any(number => all.count(other => other == number) > 1) { return true }

  var labels = kept.map(clause => clause.label).filter(label => label != "")
  if labels.is_empty() {
    labels =
      copy steps.filter_map(step => step.added?.label).filter(label => label != "").first_items(1)
  }

  steps.filter_map(step => step.added?.text()).any(text => text.lines()[1..].any(line => {
    (read_label(line)?.number else 0) < 100 and labels.any(label => have_same_style(label, line))
  }))
}

test "wording that isn't removed comes through word for word" (first: Lines, second: Lines) {
  (issued, added) = (wording(first), wording(second))
  messages: List<Text> = [
    ":20:LC1\n:31D:270430\n:32B:USD1,\n:45A:{issued}\n:46A:{issued}\n:47A:A\n:99Z:{issued}",
    amendment(1, ":78:{added}"),
    amendment(2, ":79:{added}"),
    amendment(3, ":46B:/ADD/{added}"),
    amendment(4, ":47B:/REPALL/{added}"),
  ]

  terms = Terms.read(messages)
  expect text_in(terms, each("45A", "99Z")) == issued
  expect text_in(terms, "78") == if added.contains("/ADD/") { "" } else { added }
  expect text_in(terms, "47A") == if is_unclear("", added) { "A" } else { added }
  expect text_in(terms, "46A")
    == if is_unclear(issued, added) { issued } else { "{issued}\n{added}" }

  sheet = terms_sheet(messages)
  expect sheet.contains("Amendment 2: HELD BACK, as there's no telling what field 79 changes\n")
  expect sheet.contains("  :79:{added.replace("\n", "\n  ")}\n")
  for field in terms.fields {
    for clause in field.clauses {
      expect sheet.contains("\n  {clause.text.replace("\n", "\n  ")}\n    > ")
    }
  }
}
