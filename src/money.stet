// Exact amounts, and the range that a tolerance allows.

import messages
import ./page { read_digits }

// A count of a currency's smallest unit. This holds SWIFT's 14 digits at any currency's places.
pub type Units = Int where 0 <= it < 1_000_000_000_000_000_000

// Currencies differ in their decimal places, so no one Decimal type fits them all.
pub data Money { currency: Text, units: Units }

// Reads "USD150000,50". SWIFT's decimal mark is a comma.
pub fn Money.read(text: Str) -> Money? {
  currency = try text.slice(0, 3)
  if not currency.bytes.all(byte => byte is 'A'..='Z') { return none }
  units = try read_decimal(text[3..].trim(), messages.decimal_places(currency))
  Money { currency, units: try Units.of(units) }
}

// Returns the number in units of its last place. Extra places are refused even if they're zeros,
// since whoever wrote "USD150,000" may have meant thousands.
fn read_decimal(text: Str, places: Int) -> Int? {
  (whole, after_comma) = text.cut(',')
  fraction = after_comma else ""
  if whole.is_empty() or fraction.size > places { return none }
  read_digits(whole + fraction.pad_end(places, '0'))
}

// Writes a count of a currency's smallest unit with a decimal point, as in "150000.50".
pub fn decimal_text(units: Int, currency: Str) -> Text {
  require units >= 0

  places = messages.decimal_places(currency)
  if places == 0 { return "{units}" }
  digits = units.zero_pad(places + 1)
  "{digits[..digits.size - places]}.{digits[digits.size - places..]}"
}

// Writes the amount as field 32B has it.
pub fn Money.field_text(self) -> Text {
  (whole, fraction) = decimal_text(@units, @currency).cut('.')
  "{@currency}{whole},{fraction else ""}"
}

pub type Direction = increase | decrease

// Returns none if the currencies differ, or if the result would be negative or too large.
pub fn Money.adjusted(self, direction: Direction, change: Money) -> Money? {
  spec exact = if direction is :increase { @units + change.units } else { @units - change.units }

  claim (result is not none)
    == (change.currency == @currency and 0 <= exact < 1_000_000_000_000_000_000)
  claim if result is some(money) { money.units == exact and money.currency == @currency }

  if change.currency != @currency { return none }
  units = match direction {
    :increase => @units + change.units
    :decrease => @units - change.units
  }

  Money { currency: @currency, units: try Units.of(units) }
}

// Field 39A has two digits for each percentage.
pub type Percent = Decimal(2) where 0 <= it < 100

pub data Tolerance { plus: Percent, minus: Percent }

// Reads "10/05", which allows 10% more and 5% less.
pub fn Tolerance.read(text: Str) -> Tolerance? {
  (plus, minus) = text.cut('/')
  Tolerance { plus: try read_percent(plus), minus: try read_percent(try minus) }
}

fn read_percent(text: Str) -> Percent? {
  hundredths = try read_decimal(text.trim(), 2)
  if 0 <= hundredths < 10_000 { Percent.units(hundredths) } else { none }
}

// Returns the least and the most that may be drawn. A drawing is a whole number of units, so
// rounding inward leaves none out.
pub fn Tolerance.range(self, amount: Units) -> (Int, Int) {
  claim never panics
  claim every drawing: Int {
    (result.0 <= drawing <= result.1)
      == (-amount * @minus.units <= (drawing - amount) * 10_000 <= amount * @plus.units)
  }

  // A tolerance never rules out the credit's own amount, or allows a negative one.
  claim 0 <= result.0 <= amount <= result.1

  (amount - share(amount, @minus), amount + share(amount, @plus))
}

fn share(amount: Units, percent: Percent) -> Int {
  amount.mul_div(percent.units, 10_000, :floor) else never
}
