// Reads a set phrase, such as "INSTEAD OF", in any case of letters and however it's wrapped.

import ./words { is_word_edge }

// Returns what follows the phrase, if the text begins with it. A bank may wrap a line anywhere,
// even in the middle of a word.
pub fn after_phrase(text: Str, phrase: Str) -> Str? {
  var at = text.size - text.trim_start().size
  for wanted in phrase.bytes {
    if wanted == ' ' {
      at = text.size - text[at..].trim_start().size
      continue
    }

    if text.get(at) == '\n' { at += 1 }
    if text.get(at)?.upper_ascii() != wanted { return none }
    at += 1
  }

  if is_word_edge(text, at) { text[at..] } else { none }
}

// The same, for the first of these phrases that the text begins with.
pub fn after_any(text: Str, phrases: [Str]) -> Str? {
  for phrase in phrases {
    if after_phrase(text, phrase) is some(rest) { return rest }
  }

  none
}
