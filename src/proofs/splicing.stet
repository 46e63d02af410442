part of splicing

proof fn right_of_edge(left: [u8], right: [u8], end: Int) {
  require 0 <= end <= right.size, not is_mid_word(left + right, left.size)
  decreases end

  claim words_before(left + right, left.size + end)
    == words_before(left + right, left.size) + words_before(right, end)

  if end > 0 { right_of_edge(left, right, end - 1) }
}

proof fn joined_at_edge(left: [u8], right: [u8]) {
  claim if not is_mid_word(left + right, left.size) {
    words_of(left + right) == words_of(left) + words_of(right)
  }

  if not is_mid_word(left + right, left.size) { right_of_edge(left, right, right.size) }
}

proof fn only_spaces(text: [u8], end: Int) {
  require every byte in text { byte.is_space() }

  claim words_before(text, end).is_empty()
}

proof fn spaces_at_end(text: [u8], end: Int) {
  require 0 <= end <= text.size, every byte in text[end..] { byte.is_space() }

  claim words_of(text[..end]) == words_of(text)

  joined_at_edge(text[..end], text[end..])
  only_spaces(text[end..], text.size - end)
}

proof fn spaces_at_start(text: [u8], start: Int) {
  require 0 <= start <= text.size, every byte in text[..start] { byte.is_space() }

  claim words_of(text[start..]) == words_of(text)

  joined_at_edge(text[..start], text[start..])
  only_spaces(text[..start], start)
}

proof fn joined_by_space(left: [u8], right: [u8]) {
  claim words_of(left + [' '] + right) == words_of(left) + words_of(right)

  joined_at_edge(left + [' '], right)
}

proof fn keeps_word_bytes(text: [u8], end: Int) {
  require 0 <= end <= text.size
  decreases end

  claim has_word(words_before(text, end)) == has_word(text[..end])

  if end > 0 { keeps_word_bytes(text, end - 1) }
}
