import ./words { split_words }

fn meanings(text: Str) -> List<Meaning>? {
  (try find_phrases(split_words(text))).map(phrase => phrase.meaning)
}

fn has_meanings(text: Str, expected: [Meaning]) -> Bool {
  meanings(text) is some(found) and found == expected
}

expect has_meanings("INVOICE IN {each("3", "03", "three", "THREE (3)", "3(THREE)")} ORIGINALS", [
  :originals(3),
])

expect has_meanings("2 {each("NON-NEGOTIABLE ", "NON NEGOTIABLE ", "N/N ", "PHOTO")}COPIES", [
  :copies(2),
])

expect has_meanings("IN {each("3 FOLD", "TRIPLICATE")}", [:fold(3)])

expect has_meanings("FULL SET (3/3) PLUS 2 SIGNED COPIES", [
  :full_set,
  :fraction(3, 3),
  :plain_copies(2),
])

expect has_meanings("ORIGINAL AND COPY", [:original, :copies(1)])
expect has_meanings("CERTIFICATE OF ORIGIN, GRADE 4/5, CROP 2026/27", [])
expect meanings(each("THREE (2) COPIES", "SOME COPIES", "3COPIES", "2 SETS", "0 ORIGINALS")) is none
