// Puts pieces of a clause together, with the same words and marks as the pieces had.

part proofs/splicing

import ./words { is_mid_word, is_word_byte, is_word_edge }

// A text's words and marks, each after one space. So "A,\nB" gives " A , B".
pub spec fn words_of(text: [u8]) -> [u8] { words_before(text, text.size) }

spec fn words_before(text: [u8], end: Int) -> [u8] {
  decreases end

  if end <= 0 or end > text.size { return [] }
  (earlier, byte) = (words_before(text, end - 1), text[end - 1])
  if byte.is_space() { return earlier }
  earlier + if is_mid_word(text, end - 1) { [byte] } else { [' ', byte] }
}

// Joins the parts, and closes the gap that a deletion leaves.
pub fn splice(before: Str, added: Str, after: Str) -> Text {
  claim words_of(result) == words_of(before) + words_of(added) + words_of(after)

  if not added.is_empty() { return join_apart(join_apart(before, added), after) }
  is_gap_unneeded = after.get(0) is none | some(' ' | '\n' | ',' | '.')
  proof spaces_at_end(before, before.trim_end().size)
  join_apart(if is_gap_unneeded { before.trim_end() } else { before }, after)
}

// Joins two texts without making one word out of two.
fn join_apart(left: Str, right: Str) -> Text {
  claim words_of(result) == words_of(left) + words_of(right)

  joined = left + right
  proof joined_at_edge(left, right)
  proof joined_by_space(left, right)
  if is_word_edge(joined, left.size) { joined } else { left + " " + right }
}

pub fn without_indent(text: Str) -> Text {
  claim words_of(result) == words_of(text)

  proof spaces_at_start(text, text.size - text.trim_start().size)
  text.trim_start()
}

// Puts a space before the body if its first word would run into the label.
pub fn apart_from(label: Str, body: Str) -> Text {
  claim words_of(result) == words_of(body)
  claim words_of(label.bytes + result.bytes) == words_of(label) + words_of(body)

  proof joined_at_edge(label, body)
  proof joined_by_space([], body)
  if is_word_edge(label + body, label.size) { body } else { " " + body }
}

// Whether there's more than spaces and punctuation.
pub spec fn has_word(text: [u8]) -> Bool {
  any byte in text { byte is 'A'..='Z' | 'a'..='z' | '0'..='9' | 128..=255 }
}

pub fn is_only_punctuation(text: Str) -> Bool {
  claim result == not has_word(words_of(text))

  proof keeps_word_bytes(text, text.size)
  not text.bytes.any(is_word_byte)
}
