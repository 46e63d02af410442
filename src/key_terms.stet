// Reads the amount and the deadlines out of the fields in force.

import json { Json }
import messages
import time { Date }
import ./in_force { InForce }
import ./money { Money, Percent, Tolerance, decimal_text, decimal_value }
import ./page { read_digits }

// Decimals are written as text, so that no reader of the JSON takes them for floats.
pub data Amount { currency: Text, value: Text, tolerance: Range? }
pub data Range { plus_percent: Text, minus_percent: Text, lowest: Text, highest: Text }
pub data Expiry { date: Date, place: Text }

// The days run from shipment, unless the bank names another basis.
pub data Presentation { days: Int, basis: Basis? }
pub type Basis = Text where not it.is_empty()

pub data KeyTerms {
  amount: Amount?,
  expiry: Expiry?,
  latest_shipment: Date?,
  presentation: Presentation?,
  // The tags of those fields that the credit has, but whose text couldn't be interpreted.
  uninterpreted: List<Text>,
}

pub KeyTerms is Json

// What a decimal that's shown comes to, in the currency's smallest unit.
pub spec fn shown_units(text: Str, currency: Str) -> Int? {
  decimal_value(text, '.', messages.decimal_places(currency))
}

// Whether the range has just the drawings that the tolerance allows.
spec fn shows_range(range: Range, money: Money, tolerance: Tolerance) -> Bool {
  lowest = shown_units(range.lowest, money.currency) else return false
  highest = shown_units(range.highest, money.currency) else return false
  every drawing: Int {
    (lowest <= drawing <= highest)
      == (money.units * (10_000 - tolerance.minus.units)
        <= drawing * 10_000
        <= money.units * (10_000 + tolerance.plus.units))
  }
}

spec fn shows_money(amount: Amount, money: Money, credit: InForce) -> Bool {
  amount.currency == money.currency
    and shown_units(amount.value, money.currency) == money.units
    and if amount.tolerance is some(range) {
      any tolerance: Tolerance {
        credit.has_tolerance(tolerance) and shows_range(range, money, tolerance)
      }
    } else {
      every tolerance: Tolerance { not credit.has_tolerance(tolerance) }
    }
}

// Whether the amount and its range are shown as fields 32B and 39A give them, if they give any.
pub spec fn shows_amount(terms: KeyTerms, credit: InForce) -> Bool {
  amount = terms.amount else return every money: Money { not credit.has_amount(money) }
  any money: Money {
    credit.has_amount(money) and shows_money(amount, money, credit)
  }
}

pub fn KeyTerms.of(credit: InForce) -> KeyTerms {
  claim shows_amount(result, credit)

  var uninterpreted = List<Text>()
  expiry = interpret(credit, "31D", read_expiry, edit uninterpreted)
  money = interpret(credit, "32B", Money.read, edit uninterpreted)
  tolerance = interpret(credit, "39A", Tolerance.read, edit uninterpreted)
  latest_shipment = interpret(credit, "44C", read_date, edit uninterpreted)
  presentation = interpret(credit, "48", read_presentation, edit uninterpreted)
  amount = money.map(each => describe_amount(each, tolerance))
  KeyTerms { amount, expiry, latest_shipment, presentation, uninterpreted }
}

fn interpret<T: Owned>(
  credit: InForce,
  tag: Str,
  read_value: fn(Str) -> T?,
  edit uninterpreted: List<Text>,
) -> T? {
  if not credit.terms.any(term => term.tag == tag) { return none }
  value = read_value(credit.text(tag) else "")
  if value is none { uninterpreted.push(tag) }
  value
}

fn describe_amount(money: Money, tolerance: Tolerance?) -> Amount {
  Amount {
    currency: money.currency,
    value: decimal_text(money.units, money.currency),
    tolerance: tolerance.map(each => describe_range(money, each)),
  }
}

fn describe_range(money: Money, tolerance: Tolerance) -> Range {
  claim shows_range(result, money, tolerance)

  (lowest, highest) = tolerance.range(money.units)
  Range {
    plus_percent: percent_text(tolerance.plus),
    minus_percent: percent_text(tolerance.minus),
    lowest: decimal_text(lowest, money.currency),
    highest: decimal_text(highest, money.currency),
  }
}

fn percent_text(percent: Percent) -> Text { "{percent}".without_trailing_zeros() }

// Reads YYMMDD, in this century.
fn read_date(text: Str) -> Date? {
  if text.size != 6 { return none }
  digits = try read_digits(text)
  Date.of(2000 + digits / 10_000, digits / 100 % 100, digits % 100)
}

fn read_expiry(text: Str) -> Expiry? {
  date = try read_date(try text.slice(0, 6))

  // In "20270331", the first six digits aren't the date.
  if text.get(6) is some('0'..='9') { return none }
  Expiry { date, place: text[6..].trim() }
}

fn read_presentation(text: Str) -> Presentation? {
  (days, basis) = text.cut('/')
  Presentation { days: try read_digits(days.trim()), basis: Basis.of(basis?.trim() else "") }
}
