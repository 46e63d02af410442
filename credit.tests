test "a heading is written as JSON" {
  expect heading_json(":27:1/2\n:20:LC1\n:26E:3")
    == `{"credit_number":"LC1","amendment":3,"page":1,"page_count":2}`
  expect heading_json("HELLO") fails Refusal { kind: :unreadable, .. }
}
