test "a heading is written as JSON" {
  expect heading_json(":27:1/2\n:20:LC1\n:26E:3")
    == `{"credit_number":"LC1","amendment":3,"page":1,"page_count":2}`
  expect heading_json("HELLO") fails Refusal { kind: :unreadable, .. }
}

test "terms are written as JSON" {
  written = terms_json([":20:LC1\n:31D:270430ADDIS\n:32B:USD100,1"])
  expect written.starts_with(
    `{"credit_number":"LC1","key_terms":{"amount":{"currency":"USD","value":"100.10"},`
      + `"expiry":{"date":"2027-04-30","place":"ADDIS"},"uninterpreted":[]},"fields":[`
  )
}

test "a refused amendment is written as JSON, with no hold" {
  messages: List<Text> = [":20:LC1\n:31D:270430\n:32B:USD1,", ":20:LC1\n:26E:1\n:32B:USD2,"]
  expect terms_json(messages, [1]).ends_with(
    `"amendments":[{"number":1,"status":"refused",`
      + `"fields":[{"tag":"32B","text":"USD2,"}],"removed":[]}]}`
  )
}
