// A field that doesn't hold clauses is only ever given anew, so an instruction mustn't become it.

import ../src/joining { Narrative }
import ../src/tags { position_of }
import ./amending { reason_in, terms_after, texts_in, three_documents }

test "an instruction in a field that doesn't hold clauses holds its amendment back" {
  (tag, text) = each(
    ("71D", "/ADD/AMENDMENT FEE FOR BENEFICIARY"),
    ("78", "/DELETE/5 DAYS\n/ADD/10 DAYS"),
    ("44F", "/delete/ROTTERDAM"),
    ("44C", "/REPALL/270409"),
    ("33B", "/ADD/USD5,"),
  )
  expect reason_in(terms_after(three_documents, [":{tag}:{text}"]), :unclear)
    == "field {tag} has \"{text.replace("\n", " ")}\", but only a field of clauses takes instructions"
}

test "a field that changes no term may have an instruction" {
  tag = each("72Z", "72", "71N", "22A", "31C", "50B", "52A", "52D")
  terms = terms_after(three_documents, [":44F:ROTTERDAM\n:{tag}:/ADD/PLEASE ADVISE"])
  expect terms.amendments[0].hold is none and texts_in(terms, "44F") == ["ROTTERDAM"]
}

test "other words between slashes are just wording" {
  text = each("/ACC/123", "ADD/DELETE NOTHING", "NAME/ADDRESS/TEL", "NAME / ADD / TEL")
  expect texts_in(terms_after(three_documents, [":78:{text}"]), "78") == [text]
}

// Each letter of the code is in either case, and a line may be wrapped before it.
data Spelling { is_lower: Bool, is_wrapped: Bool }

test "no instruction ever becomes a term, in any field" (spellings: [Spelling; 8]) {
  var code = "/"
  for at, letter in each("ADD/", "DELETE/", "REPALL/", "REPLACE/").char_list() {
    if spellings[at].is_wrapped { code += "\n" }
    code += "{if spellings[at].is_lower { letter.lower_ascii() } else { letter }}"
  }

  text = each("#X", "X #Y", "X\n#Y", "X#Y", "X#").replace("#", code)
  for number in 31..=79 {
    for option in ["", "A", "B", "C", "D", "E", "F", "M", "P", "T"] {
      tag = "{number}{option}"
      if position_of(tag) is none or Narrative.of_tag(tag) is not none { continue }
      terms = terms_after("A", [":{tag}:{text}"])
      if terms.amendments[0].hold is none {
        expect terms.fields == terms_after("A", []).fields
      } else {
        expect reason_in(terms, :unclear, "A").starts_with("field {tag} has ")
      }
    }
  }
}
