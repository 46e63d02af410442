// The helpers that tests share to draw wording.

// A letter is in either case, and a line may be wrapped before it.
pub data Spelling { is_lower: Bool, is_wrapped: Bool }

// There has to be a spelling for each letter.
pub fn spelled(text: Str, spellings: [Spelling]) -> Text {
  var written = ""
  for at, letter in text.char_list() {
    if spellings[at].is_wrapped { written += "\n" }
    written += "{if spellings[at].is_lower { letter.lower_ascii() } else { letter }}"
  }

  written
}
