// Follows one coffee credit from its messages to the terms and the sheet.

import ../credit { terms_json, terms_sheet }

const three_documents = """
  1. COMMERCIAL INVOICE IN 3 ORIGINALS AND 2 COPIES
  2. FULL SET OF BILLS OF LADING MARKED FREIGHT COLLECT
  3. FUMIGATION CERTIFICATE IN 1 ORIGINAL
  """

fn credit_with(other_fields: Str = "", documents: Str = three_documents) -> Text {
  ":20:LC1\n:31D:270430ADDIS\n:32B:USD100,\n:44C:270325\n:46A:{documents}\n{other_fields}"
}

test "a period for presentation may end with a slash" {
  messages = [credit_with(":48:21/")]
  expect terms_sheet(messages).contains("\nPresent within: 21 days after shipment\n")
  expect terms_json(messages).contains(`"presentation":{"days":21}`)
}
