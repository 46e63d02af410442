// The helpers that tests share to draw wording.

// A letter is in either case, and a line may be wrapped before it.
pub data Spelling { is_lower: Bool, is_wrapped: Bool }

// There has to be a spelling for each letter.
pub fn spelled(text: Str, spellings: [Spelling]) -> Text {
  var written = ""
  for at, letter in text.char_list() {
    if spellings[at].is_wrapped { written += "\n" }
    written += "{if spellings[at].is_lower { letter.lower_ascii() } else { letter }}"
  }

  written
}

pub type Figure = Int where 1 <= it <= 999
pub type ClauseCount = Int where 1 <= it <= 3

// Writes a label in a style such as "#. ".
pub fn label(style: Str, number: Int) -> Text { style.replace("#", "{number}") }

// The text stands in the field's last clause, which is the second unless there are no labels.
pub fn field_with(style: Str, text: Str) -> List<Text> {
  if style.is_empty() { [text] } else { ["{label(style, 1)}COFFEE", "{label(style, 2)}{text}"] }
}

// Every way to write a clause's number.
pub fn any_numbering() -> Str {
  each("#. ", "#.", "#) ", "(#) ", "#- ", "#-", "#/ ", "#/", "#.) ", "#.- ")
}

pub type Number = Int where 1 <= it <= 7
pub type Numbers = List<Number> where 1 <= it.size <= 3
