fn stated(originals: Int, copies: Int) -> Counts { Counts { originals, copies } }

fn full_set(originals: Int?, copies: Int) -> Counts {
  Counts { originals, copies, is_full_set: true }
}

test "stated counts are read" {
  (clause, counts) = each(
    ("SIGNED COMMERCIAL INVOICE IN 3 ORIGINALS AND 2\nCOPIES SHOWING FOB VALUE", stated(3, 2)),
    ("Packing list in one original plus three (3) copies.", stated(1, 3)),
    ("1 ORIGINAL AND 2 COPIES OF WEIGHT CERTIFICATE", stated(1, 2)),
    ("ORIGINAL PHYTOSANITARY CERTIFICATE AND 1 COPY", stated(1, 1)),
    ("ICO CERTIFICATE OF ORIGIN (1 ORIGINAL + 2 PHOTOCOPIES)", stated(1, 2)),
    ("CERTIFICATE ISSUED BY ECX OR CLU - 2 ORIGINALS", stated(2, 0)),
    ("CERTIFICATE IN 1 ORIGINAL STATING THAT SAMPLES WERE SENT", stated(1, 0)),
    ("COPY OF SHIPMENT ADVICE", stated(0, 1)),
    ("ONE COPY OF EXPORT PERMIT", stated(0, 1)),
    ("2/3 ORIGINAL BILLS OF LADING AND 1 N/N COPY", stated(2, 1)),
    ("2/3 SET OF ORIGINAL B/L", stated(2, 0)),
    ("FULL SET OF CLEAN ON BOARD ORIGINAL BILLS OF LADING", full_set(none, 0)),
    ("FULL SET (3/3) OF B/L TO ORDER PLUS 2 NON-NEGOTIABLE COPIES", full_set(3, 2)),
    ("FULL SET OF B/L IN 3 ORIGINALS AND 3 COPIES", full_set(3, 3)),
    ("3/3 CLEAN ON BOARD B/L", full_set(3, 0)),
    ("INVOICE IN 2 MANUALLY SIGNED ORIGINALS AS PER CONTRACT NO. 12", stated(2, 0)),
    ("QUALITY CERTIFICATE IN 1 ORIGINAL SHOWING GRADE 2, 320 BAGS OF 60KG", stated(1, 0)),
    ("CERTIFICATE IN 1 ORIGINAL STATING MOISTURE UNDER 12 PER CENT, CROP 2026/27", stated(1, 0)),
    ("EUR.1 CERTIFICATE IN 1 ORIGINAL AND 2 COPIES", stated(1, 2)),
    ("INVOICE IN 2 ORIGINALS, 3 COPIES, ALL DULY SIGNED BY THE BENEFICIARY", stated(2, 3)),
    ("INVOICE IN 3 COPIES PLUS 2 ORIGINALS TO BE LEGALIZED", stated(2, 3)),
    ("INSURANCE POLICY IN 2 ORIGINALS FOR 110 PCT OF THE VALUE", stated(2, 0)),
    ("FULL SET OF CLEAN BILLS OF LADING (3/3) TO ORDER AND 1 N/N COPY", full_set(3, 1)),
  )
  expect read_counts(clause) == counts
}

test "a total includes one original" {
  clause =
    each("INVOICE IN TRIPLICATE", "INVOICE IN 3 FOLD", "INVOICE IN 3 COPIES", "3 COPIES OF INVOICE")
  expect read_counts(clause) == Counts { originals: 1, copies: 2, is_split_from_total: true }
}

test "a total may be spelled out" {
  (word, copies) = each(("DUPLICATE", 1), ("QUADRUPLICATE", 3), ("QUINTUPLICATE", 4))
  expect read_counts("INVOICE IN {word}")?.copies == copies
}

test "wording that leaves a doubt gets no counts" {
  clause = each(
    "",
    "PHYTOSANITARY CERTIFICATE",
    "IN 3 COPIES",
    "BENEFICIARY'S CERTIFICATE STATING THAT 1 ORIGINAL AND 2 COPIES HAVE GONE BY COURIER",
    "COURIER RECEIPT FOR 1 ORIGINAL B/L",
    "1 COPY OF INVOICE TO BE SENT TO APPLICANT",
    "INVOICE IN 1 ORIGINAL OR 2 COPIES",
    "INVOICE IN 2 OR 3 COPIES",
    "INVOICE IN 2-3 COPIES",
    "INVOICE IN THREE (2) COPIES",
    "INVOICE IN TWENTY ONE COPIES",
    "INVOICE IN 1 ORIGINAL AND 2 CPS",
    "INVOICE IN 1 ORIGINAL AND 2 ORIGINALS",
    "INVOICE IN 3 ORIGINALS AND PACKING LIST IN 2 COPIES",
    "INVOICE IN 1 ORIGINAL AND 1 COPY OF EXPORT PERMIT",
    "INVOICE IN 2 COPIES AND ORIGINAL PACKING LIST",
    "ORIGINAL INVOICE IN TRIPLICATE",
    "WEIGHT NOTE IN 2 ORIGINALS FOR EACH CONTAINER",
    "INSURANCE POLICY IN 2 ORIGINALS IF SOLD CIF",
    "EUR.1 ORIGINAL",
    "ORIGINAL BILLS OF LADING",
    "B/L IN 3 COPIES",
    "FULL SET LESS ONE OF B/L",
    "FULL SET 2/3 OF B/L",
    "FULL SET OF B/L AND ORIGINAL INVOICE",
    "INVOICE IN 3 ORIGINALS\n2) PACKING LIST",
    "INVOICE IN 2 ORIGINALS, 3 CPS",
    "INVOICE IN 2 ORIGINALS AND CPY",
    "INVOICE, 1 ORIG, 2 COPIES",
    "3 XEROXES OF INVOICE, 2 ORIGINALS",
    "CERTIFICATE OF ORIGIN IN 2 COPIES ISSUED FOR EACH CONTAINER",
    "FOR EACH LOT, WEIGHT NOTE IN 2 ORIGINALS",
    "WEIGHT NOTE IN 2 ORIGINALS/LOT",
    "INVOICE IN 2 ORIGINALS, OR BY EMAIL",
    "4/3 SET OF B/L",
  )
  expect read_counts(clause) is none
}

test "a doubt counts however far it is from the counts" {
  counted = each("INVOICE IN 2 ORIGINALS", "INVOICE IN 2 COPIES", "FULL SET OF B/L")
  between = each("", " ISSUED BY THE CHAMBER", " STATING THE ORIGIN")
  expect read_counts(counted + between) is not none

  joiner = each(" ", ", ", "; ", ". ", " (", " - ", "/", " WITH ", " AND ", "\n")
  doubt = each("3 CPS", "3CPS", "THREE N/N", "3 XEROXES", "FOR EACH LOT", "PER LOT", "IF SOLD CIF")
  expect read_counts(counted + between + joiner + doubt) is none
}

test "any plain counts read back" (originals: u8, copies: u8) {
  (first, second) = (Int(originals) + 1, Int(copies) + 1)
  expect read_counts("INVOICE IN {first} ORIGINALS AND {second} COPIES") == stated(first, second)
}

test "no run of count words asks for nothing at all" (picks: List<u8>) {
  words =
    "X IN OF AND ( ) - 1 TWO 2/3 3/3 FULL SET ORIGINAL COPY COPIES FOLD SIGNED N/N".words().list()
  if read_counts(picks.map(pick => words[Int(pick) % words.size]).join(" ")) is some(counts) {
    expect counts.originals != 0 or counts.copies > 0
  }
}

test "one original isn't assumed for a bill of lading that's written another way" {
  expect read_counts("ORIGINAL CLEAN ON BOARD {each("B/LS", "BS/L", "BILL-OF-LADING")}") is none
}

test "no spelling of a bill of lading is taken for one original" {
  (prefix, mark, plural) =
    (each("", "O", "H", "M"), each("", "/", " / ", ".", "-", "O"), each("", "S"))
  (gap, lading) = (each(" ", "-", "\n"), each("LADING", "LAD\nING", "LOADING"))
  name = each(
    "{prefix}B{mark}L{plural}",
    "B{plural}/L",
    "BILL{plural}{gap}OF{gap}{lading}",
    "MULTIMODAL TRANSPORT{gap}DOCUMENT{plural}",
  )
  expect read_counts(each("ORIGINAL {name}", "{name} IN 3 COPIES", "{name} IN TRIPLICATE")) is none
}

test "a count that isn't what the document needs isn't given" {
  clause = each(
    "CERTIFICATE OF ORIGIN (PHOTOCOPY UNACCEPTABLE)",
    "FULL SET OF B/L AND INSURANCE POLICY IN 2 ORIGINALS",
    "INVOICE IN 2 ORIGINALS, CERTIFICATE OF ORIGIN (1 COPY)",
    "A) PACKING LIST\nB) INVOICE IN 3 ORIGINALS",
    "INVOICE IN 4 COPIES (1 ORIGINAL)",
    "INVOICE IN 5 COPIES WITH 2 ORIGINALS",
    "1/3 ORIGINAL B/L TO BE DISPATCHED DIRECTLY TO APPLICANT",
    "INSURANCE POLICY IN 2 ORIGINALS FOR CIF SHIPMENTS ONLY",
    "FULL SET OF NON-NEGOTIABLE B/L",
    "INVOICE IN 1 ORIGINAL AND",
    "ORIGINAL INSURANCE POLICY (2/2)",
    "1/2 PCT WEIGHT FRANCHISE CERTIFICATE",
  )
  expect read_counts(clause) is none
}

// Stands for any word that no list foresees, such as another document's name.
fn unknown_word(letters: [u8; 4]) -> Text {
  "Q" + letters.map(letter => "{Char('A' + letter % 26)}").join("") + "Q"
}

test "a word that isn't known is a doubt when it comes straight after a count" (letters: [u8; 4]) {
  counted = each("INVOICE IN 2 ORIGINALS", "INVOICE, PHOTOCOPY", "ORIGINAL INVOICE AND 1 COPY")
  expect read_counts(counted) is not none

  joiner = each(" ", ", ", ". ", " (", "\n- ", " AND ", " TO BE ", " FOR ")
  expect read_counts(counted + joiner + unknown_word(letters)) is none
}

test "a second document's count isn't given to the first" (letters: [u8; 4]) {
  first = each("FULL SET OF B/L", "ORIGINAL INVOICE", "INVOICE IN 2 ORIGINALS SIGNED BY US")
  joiner = each(" ", ", ", ". ", "\n", " AND ")
  count = each(" IN 2 ORIGINALS", " (2 ORIGINALS)", " (3/3)", " (1 COPY)", ", 2 COPIES")
  expect read_counts(first + joiner + unknown_word(letters) + count) is none
}
