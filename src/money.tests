fn dollars(units: Units) -> Money { Money { currency: "USD", units } }

expect Money.read(each("USD150000,5", "USD150000,50", "USD 0150000,50")) == dollars(15_000_050)
expect Money.read(each("USD7,", "USD7")) == dollars(700)
expect Money.read("JPY1500,")?.units == 1500
expect Money.read("KWD1,5")?.units == 1500
expect Money.read("CLF99999999999999,")?.units == 999_999_999_999_990_000
expect decimal_text(5, "USD") == "0.05" and decimal_text(5, "JPY") == "5"

test "an amount that could be misread isn't read" {
  text = each(
    "",
    "USD",
    "usd1,",
    "USD,5",
    "USD150,000",
    "USD150.000",
    "USD1,000,00",
    "USD-1,",
    "USD+1,",
    "JPY1,5",
    "USD10000000000000000,",
    "USD99999999999999999999999,",
  )
  expect Money.read(text) is none
}

test "an amount reads back as it was written" (units: Units) {
  money = Money { currency: each("USD", "ETB", "JPY", "KWD", "CLF"), units }
  expect Money.read(money.field_text()) == money
}

test "an amount is adjusted exactly" {
  expect dollars(10).adjusted(:increase, dollars(20)) == dollars(30)
  expect dollars(10).adjusted(:decrease, dollars(10)) == dollars(0)
  expect dollars(10).adjusted(:decrease, dollars(11)) is none
  expect dollars(10).adjusted(:increase, Money { currency: "EUR", units: 1 }) is none
}

expect Tolerance.read("10/05") == Tolerance { plus: 10, minus: 5 }
expect Tolerance.read("2,5/0") == Tolerance { plus: 2.5, minus: 0 }
expect Tolerance.read(each("10", "100/0", "5/-5", "5/5/5", "1,125/0", "/")) is none

// 5% of 100.19 is 5.0095, so 105.20 would be over and 95.18 under.
expect Tolerance { plus: 5, minus: 5 }.range(10_019) == (9_519, 10_519)
expect Tolerance { plus: 10, minus: 0 }.range(10_000) == (10_000, 11_000)
