import ../credit { terms_json, terms_sheet }
import ../tests/amending { credit_with }
import ./page { read_page }

fn key_terms(fields: Str) -> KeyTerms {
  KeyTerms.of(InForce.issued(read_page(":20:LC1\n{fields}").fields))
}

test "the amount and the deadlines are read" {
  found =
    key_terms(":31D:280229 ADDIS ABABA\n:32B:USD100,19\n:39A:10/2,5\n:44C:280131\n:48:15/FROM B/L")
  range = Range { plus_percent: "10", minus_percent: "2.5", lowest: "97.69", highest: "110.20" }
  expect found.amount == Amount { currency: "USD", value: "100.19", tolerance: range }
  expect found.expiry?.date == Date.of(2028, 2, 29) and found.expiry?.place == "ADDIS ABABA"
  expect found.latest_shipment == Date.of(2028, 1, 31)
  expect found.presentation == Presentation { days: 15, basis: "FROM B/L" }
  expect found.uninterpreted.is_empty()
}

test "nothing is assumed for a field that the credit lacks" {
  found = key_terms(":32B:JPY1500,")
  expect found.amount == Amount { currency: "JPY", value: "1500", tolerance: none }
  expect found.presentation is none and found.uninterpreted.is_empty()
}

test "a field that can't be interpreted is named" {
  expiry = each("270229ADDIS", "20120331ADDIS", "")
  found = key_terms(":31D:{expiry}\n:32B:USD1.5\n:39A:ABOUT\n:44C:2701\n:48:WITHIN 21 DAYS")
  expect found.uninterpreted == ["31D", "32B", "39A", "44C", "48"]
  expect found.amount is none and found.expiry is none and found.latest_shipment is none
}

test "a period for presentation may end with a slash" {
  messages = [credit_with(other_fields: ":48:21/")]
  expect terms_sheet(messages).contains("\nPresent within: 21 days after shipment\n")
  expect terms_json(messages).contains(`"presentation":{"days":21}`)
}
