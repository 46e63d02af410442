// Exact amounts, and the range that a tolerance allows.

part proofs/money

import messages
import ./page { read_digits }

// A count of a currency's smallest unit. This holds SWIFT's 14 digits at any currency's places.
pub type Units = Int where 0 <= it < 1_000_000_000_000_000_000

// Currencies differ in their decimal places, so no one Decimal type fits them all.
pub data Money { currency: Text, units: Units }

spec fn are_digits(text: [u8]) -> Bool {
  every byte in text { '0' <= byte <= '9' }
}

// The exact value of a decimal with this mark, in units of the last of `places` places.
pub spec fn decimal_value(text: [u8], mark: u8, places: Int) -> Int? {
  end = text.find_where(byte => byte == mark) else text.size
  (whole, fraction) = (text[..end], text[min(end + 1, text.size)..])
  if whole.is_empty() or fraction.size > places { return none }
  if not are_digits(whole) or not are_digits(fraction) { return none }
  value_of_digits(whole, 10) * 10.power(places)
    + value_of_digits(fraction, 10) * 10.power(places - fraction.size)
}

// The value of the figures after a currency's code.
pub spec fn units_in(text: [u8], places: Int) -> Int? {
  if text.size < 3 { none } else { decimal_value(text[3..].trim(), ',', places) }
}

pub spec fn is_currency(code: [u8]) -> Bool {
  code.size == 3 and every byte in code { 'A' <= byte <= 'Z' }
}

// Whether the text of field 32B or 33B gives this amount.
pub spec fn states(text: [u8], money: Money) -> Bool {
  is_currency(money.currency)
    and text.starts_with(money.currency.bytes)
    and units_in(text, messages.decimal_places(money.currency)) == money.units
}

// Reads "USD150000,50". SWIFT's decimal mark is a comma.
pub fn Money.read(text: Str) -> Money? {
  claim if result is some(money) { states(text, money) }
  claim every money: Money {
    if states(text, money) { result == money }
  }

  currency = try text.slice(0, 3)
  if not currency.bytes.all(byte => byte is 'A'..='Z') { return none }
  units = try read_decimal(text[3..].trim(), messages.decimal_places(currency))
  Money { currency, units: try Units.of(units) }
}

// Returns the number in units of its last place. Extra places are rejected even if they're zeros,
// since whoever wrote "USD150,000" may have meant thousands.
fn read_decimal(text: Str, places: Int) -> Int? {
  spec value = decimal_value(text, ',', places)

  claim if result is some(number) { value == number and number >= 0 }
  claim if value is some(number) and number <= Int.max_value() { result == number }

  (whole, after_comma) = text.cut(',')
  fraction = after_comma else ""
  if whole.is_empty() or fraction.size > places { return none }
  proof padded_value(whole, fraction, places - fraction.size)
  digits = whole + fraction.pad_end(places, '0')
  proof digits_are_chars(fraction)

  prove value == if are_digits(digits) { some(value_of_digits(digits, 10)) } else { none }
  read_digits(digits)
}

// Writes a count of a currency's smallest unit with a decimal point, as in "150000.50".
pub fn decimal_text(units: Int, currency: Str) -> Text {
  require units >= 0

  claim decimal_value(result, '.', messages.decimal_places(currency)) == units

  places = messages.decimal_places(currency)
  if places == 0 { return "{units}" }
  digits = units.zero_pad(places + 1)
  "{digits[..digits.size - places]}.{digits[digits.size - places..]}"
}

// Writes the amount as field 32B has it.
pub fn Money.field_text(self) -> Text {
  claim if is_currency(@currency) { states(result, self) and result.trim() == result }

  (whole, fraction) = decimal_text(@units, @currency).cut('.')
  "{@currency}{whole},{fraction else ""}"
}

pub type Direction = increase | decrease

// Returns none if the currencies differ, or if the result would be negative or too large.
pub fn Money.adjusted(self, direction: Direction, change: Money) -> Money? {
  spec exact = if direction is :increase { @units + change.units } else { @units - change.units }

  claim (result is not none)
    == (change.currency == @currency and 0 <= exact < 1_000_000_000_000_000_000)
  claim if result is some(money) { money.units == exact and money.currency == @currency }

  if change.currency != @currency { return none }
  units = match direction {
    :increase => @units + change.units
    :decrease => @units - change.units
  }

  Money { currency: @currency, units: try Units.of(units) }
}

// Field 39A has two digits for each percentage.
pub type Percent = Decimal(2) where 0 <= it < 100

pub data Tolerance { plus: Percent, minus: Percent }

// Whether the text of field 39A gives this tolerance.
pub spec fn states_tolerance(text: [u8], tolerance: Tolerance) -> Bool {
  slash = text.find_where(byte => byte == '/') else return false
  decimal_value(text[..slash].trim(), ',', 2) == tolerance.plus.units
    and decimal_value(text[slash + 1..].trim(), ',', 2) == tolerance.minus.units
}

// Reads "10/05", which allows 10% more and 5% less.
pub fn Tolerance.read(text: Str) -> Tolerance? {
  claim if result is some(tolerance) { states_tolerance(text, tolerance) }
  claim every tolerance: Tolerance {
    if states_tolerance(text, tolerance) { result == tolerance }
  }

  (plus, minus) = text.cut('/')
  Tolerance { plus: try read_percent(plus), minus: try read_percent(try minus) }
}

fn read_percent(text: Str) -> Percent? {
  hundredths = try read_decimal(text.trim(), 2)
  if 0 <= hundredths < 10_000 { Percent.units(hundredths) } else { none }
}

// Returns the least and the most that may be drawn. A drawing is a whole number of units, so
// rounding inward leaves none out.
pub fn Tolerance.range(self, amount: Units) -> (Int, Int) {
  claim never panics
  claim every drawing: Int {
    (result.0 <= drawing <= result.1)
      == (-amount * @minus.units <= (drawing - amount) * 10_000 <= amount * @plus.units)
  }

  // A tolerance never rules out the credit's own amount, or allows a negative one.
  claim 0 <= result.0 <= amount <= result.1

  (amount - share(amount, @minus), amount + share(amount, @plus))
}

fn share(amount: Units, percent: Percent) -> Int {
  amount.mul_div(percent.units, 10_000, :floor) else never
}
