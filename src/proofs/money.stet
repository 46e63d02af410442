part of money

proof fn joined_value(left: [u8], right: [u8]) {
  decreases right.size

  claim value_of_digits(left + right, 10)
    == value_of_digits(left, 10) * 10.power(right.size) + value_of_digits(right, 10)

  if right.size > 0 { joined_value(left, right[..right.size - 1]) }
}

proof fn zeros_value(count: Int) {
  require count >= 0

  claim value_of_digits(repeated_byte('0', count), 10) == 0
}

proof fn padded_value(whole: [u8], fraction: [u8], zeros: Int) {
  require zeros >= 0

  claim value_of_digits(whole + (fraction + repeated_byte('0', zeros)), 10)
    == value_of_digits(whole, 10) * 10.power(fraction.size + zeros)
      + value_of_digits(fraction, 10) * 10.power(zeros)

  zeros_value(zeros)
  joined_value(whole, fraction + repeated_byte('0', zeros))
}

proof fn digits_are_chars(text: [u8]) {
  claim if are_digits(text) { text.char_count() == text.size }
}
