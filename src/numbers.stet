// Compares the numbers in two texts. A space or a line break between figures makes two of one.

// Whether there's a digit at this position, or a mark between two digits, as in 1,500 or 3/3.
pub spec fn is_number_at(text: [u8], at: Int) -> Bool {
  is_digit_at(text, at)
    or (is_digit_at(text, at - 1) and is_digit_at(text, at + 1) and text[at] is '.' | ',' | '/')
}

spec fn is_digit_at(text: [u8], at: Int) -> Bool { 0 <= at < text.size and '0' <= text[at] <= '9' }

spec fn figures(text: [u8]) -> [u8] {
  range_list(0, text.size).map(at => if is_number_at(text, at) { text[at] } else { u8(' ') })
}

pub spec fn numbers(text: [u8]) -> List<List<u8>> { figures(text).word_list() }

// Whether a line break could be inside a number, as in "2\n40".
pub spec fn may_wrap_number(text: [u8]) -> Bool {
  numbers(text) != numbers(text.filter(byte => byte != '\n'))
}

pub fn have_same_numbers(left: [u8], right: [u8]) -> Bool {
  claim result == (numbers(left) == numbers(right))

  (left_figures, right_figures) = (only_figures(left), only_figures(right))
  left_figures.words().list() == right_figures.words().list()
}

pub fn has_break_between_figures(text: [u8]) -> Bool {
  claim result == may_wrap_number(text)

  not have_same_numbers(text, text.filter(byte => byte != '\n'))
}

// Turns all but the numbers into spaces.
fn only_figures(text: [u8]) -> List<u8> {
  claim result == figures(text)

  List.filled_by(text.size, at => if is_figure(text, at) { text[at] } else { ' ' })
}

fn is_figure(text: [u8], at: Int) -> Bool {
  if text[at] is not '.' | ',' | '/' { return text[at].is_digit() }
  0 < at < text.size - 1 and text[at - 1].is_digit() and text[at + 1].is_digit()
}
