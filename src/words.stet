// What counts as a word in a bank's text.

import ./numbers { is_number_at }

spec fn is_letter_at(text: [u8], at: Int) -> Bool {
  0 <= at < text.size and text[at] is 'A'..='Z' | 'a'..='z'
}

// A word is a run of letters and numbers, with any hyphens that stand between two letters.
spec fn is_word_at(text: [u8], at: Int) -> Bool {
  is_letter_at(text, at)
    or is_number_at(text, at)
    or (0 <= at < text.size and text[at] >= 128)
    or (is_letter_at(text, at - 1) and is_letter_at(text, at + 1) and text[at] == '-')
}

// Whether the bytes on both sides of this position belong to one word.
pub spec fn is_mid_word(text: [u8], at: Int) -> Bool {
  is_word_at(text, at - 1) and is_word_at(text, at)
}

// Bytes outside ASCII count as letters, so that no word ends inside a character.
pub fn is_word_byte(byte: u8) -> Bool { byte.is_letter() or byte.is_digit() or byte >= 128 }

// Whether the byte at this position is part of a word. The marks in 1,500 and 3/3 and
// NON-NEGOTIABLE are.
fn is_in_word(text: [u8], at: Int) -> Bool {
  if at < 0 or at >= text.size { return false }
  if is_word_byte(text[at]) { return true }
  if at == 0 or at == text.size - 1 { return false }
  match text[at] {
    '.' | ',' | '/' => text[at - 1].is_digit() and text[at + 1].is_digit()
    '-' => text[at - 1].is_letter() and text[at + 1].is_letter()
    else => false
  }
}

// Whether the text can be cut just before this position without cutting a word in two.
pub fn is_word_edge(text: [u8], at: Int) -> Bool {
  claim result == not is_mid_word(text, at)

  at <= 0 or not (is_in_word(text, at - 1) and is_in_word(text, at))
}

// Returns each word and each punctuation mark, in upper case.
pub fn split_words(text: Str) -> List<Text> {
  var words = List<Text>(), start = 0
  for end in 1..=text.size {
    if not is_word_edge(text, end) { continue }
    if not text[start].is_space() { words.push(text[start..end].upper_ascii()) }
    start = end
  }

  words
}

// Returns the position of each word.
pub fn word_starts(text: Str) -> List<Int> {
  var starts = List<Int>()
  for at, byte in text.bytes {
    if is_word_byte(byte) and is_word_edge(text, at) { starts.push(at) }
  }

  starts
}

// Returns the digits that the text begins with, and the rest.
pub fn cut_digits(text: Str) -> (Str, Str) {
  end = text.bytes.skip(0, ascii_set("0123456789"))
  (text[..end], text[end..])
}

const number_names: List<Text> = [
  "ZERO", "ONE", "TWO", "THREE", "FOUR", "FIVE", "SIX", "SEVEN", "EIGHT", "NINE", "TEN", "ELEVEN",
  "TWELVE",
]

// Reads a number that's spelled out in upper case.
pub fn read_number_name(word: Str) -> Int? { number_names.find_where(name => name == word) }
