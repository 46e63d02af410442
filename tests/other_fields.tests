// A field that doesn't hold clauses is only ever given anew, so an instruction mustn't become it.

import ../src/joining { Narrative }
import ../src/tags { position_of }
import ./amending { is_as_issued, reason_in, terms_after, texts_in, usual_credit }
import ./drawing { Spelling, spelled }

test "an instruction in a field that doesn't hold clauses holds its amendment back" {
  (tag, text) = each(
    ("71D", "/ADD/AMENDMENT FEE FOR BENEFICIARY"),
    ("78", "/DELETE/5 DAYS\n/ADD/10 DAYS"),
    ("44F", "/delete/ROTTERDAM"),
    ("44C", "/REPALL/270409"),
    ("33B", "/ADD/USD5,"),
  )
  expect reason_in(terms_after(usual_credit, [":{tag}:{text}"]), :unclear)
    == "field {tag} has \"{text.replace("\n", " ")}\", but only a field of clauses takes instructions"
}

test "a field that changes no term may have an instruction" {
  tag = each("72Z", "72", "71N", "22A", "31C", "50B", "52A", "52D")
  terms = terms_after(usual_credit, [":44F:ROTTERDAM\n:{tag}:/ADD/PLEASE ADVISE"])
  expect terms.amendments[0].hold is none and texts_in(terms, "44F") == ["ROTTERDAM"]
}

test "other words between slashes are just wording" {
  text = each("/ACC/123", "ADD/DELETE NOTHING", "NAME/ADDRESS/TEL", "NAME / ADD / TEL")
  expect texts_in(terms_after(usual_credit, [":78:{text}"]), "78") == [text]
}

test "no instruction ever becomes a term, in any field" (spellings: [Spelling; 8]) {
  code = "/" + spelled(each("ADD/", "DELETE/", "REPALL/", "REPLACE/"), spellings)
  text = each("#X", "X #Y", "X\n#Y", "X#Y", "X#").replace("#", code)
  for number in 31..=79 {
    for option in ["", "A", "B", "C", "D", "E", "F", "M", "P", "T"] {
      tag = "{number}{option}"
      if position_of(tag) is none or Narrative.of_tag(tag) is not none { continue }
      terms = terms_after(usual_credit, [":{tag}:{text}"])
      if terms.amendments[0].hold is none {
        expect is_as_issued(terms)
      } else {
        expect reason_in(terms, :unclear).starts_with("field {tag} has ")
      }
    }
  }
}
