// An amendment that quotes part of a clause and gives its replacement has to come to the same as
// replacing that text by hand, whatever the two wordings look like.

import ../src/terms { Terms }
import ./plain { one_line }

type Figure = Int where 1 <= it <= 999

// All but the first two begin like a label.
table Form | pattern: Str {
  words    | "ABOUT # BAGS"
  figures  | "# BAGS"
  brackets | "(#) BAGS"
  hyphen   | "#-KG"
  date     | "#-APR-2027"
  slash    | "#/MONTH"
}

data Wording { form: Form, figure: Figure }

fn Wording.text(self) -> Text { @form.pattern.replace("#", "{@figure}") }

fn label(style: Str, number: Int) -> Text { style.replace("#", "{number}") }

// Returns the clauses of the goods, with each on one line.
fn goods_after(issued: [Text], instructions: Str) -> List<Text> {
  terms = Terms.read([
    ":20:LC1\n:31D:270430\n:32B:USD1,\n:45A:{issued.join("\n")}",
    ":20:LC1\n:26E:1\n:45B:{instructions}",
  ])
  expect terms.amendments[0].hold is none
  goods = terms.fields.filter(field => field.tag == "45A").flat_map(field => field.clauses)
  goods.map(clause => one_line(clause.text))
}

// The text stands in the field's last clause, which is the second unless there are no labels.
fn field_with(style: Str, text: Str) -> List<Text> {
  if style.is_empty() { [text] } else { ["{label(style, 1)}COFFEE", "{label(style, 2)}{text}"] }
}

test "a replacement changes just the wording that it quotes" (removed: Wording, added: Wording) {
  style = each("", "+", "#. ", "#) ", "+#. ")
  clause = each("@ IN JUTE", "PACKED @ IN JUTE", "PACKED @")
  issued = field_with(style, clause.replace("@", removed.text()))
  expect goods_after(issued, "/DELETE/{removed.text()}\n/ADD/{added.text()}")
    == field_with(style, clause.replace("@", added.text()))
  expect goods_after(issued, "/DELETE/{removed.text()}")
    == field_with(style, one_line(clause.replace("@", "")))
}
