// Finds phrases such as "THREE (3) ORIGINALS" in a document clause's words.

import ./page { read_digits }
import ./words { cut_digits, read_number_name }

pub type Meaning =
  | full_set
  // "2/3" is two of the three originals that were issued.
  | fraction(wanted: Int, issued: Int)
  | originals(Int)
  // "ORIGINAL" with no number, which may only be describing a set.
  | original
  // Plainly not originals, as in "2 PHOTOCOPIES" or "COPY OF".
  | copies(Int)
  // "3 COPIES", which includes an original if the clause asks for no other.
  | plain_copies(Int)
  // "3 FOLD" or "TRIPLICATE".
  | fold(Int)

// The phrase is words[start..end].
pub data Phrase { meaning: Meaning, start: Int, end: Int }

// Returns none if the words may count originals or copies anywhere outside a phrase.
pub fn find_phrases(words: [Text]) -> List<Phrase>? {
  var phrases = List<Phrase>(), at = 0
  while at < words.size {
    is_set_expected = at == 0 or phrases.any(phrase => phrase.meaning is :full_set)
    if read_phrase(words, at, is_set_expected) is some((meaning, end)) {
      phrases.push(Phrase { meaning, start: at, end })
      at = end
    } else if is_count_word(words[at])
        or is_stray_number(words, at)
        or copy_marker_size(words, at) > 0 {
      return none
    } else {
      at += 1
    }
  }

  phrases
}

// Returns where a count that begins here ends, even one that can't be read, such as "2 CPS".
pub fn count_end(words: [Text], start: Int) -> Int? {
  if read_phrase(words, start, true) is some((_, end)) { return end }
  noun = read_count(words, start)?.1 else start
  if is_count_word(word_at(words, noun)) { return noun + 1 }

  // With no number, "PHOTO" may be a document's name.
  marker_size = copy_marker_size(words, noun)
  if noun > start and marker_size > 0 { noun + marker_size } else { none }
}

pub fn is_count_word(word: Str) -> Bool {
  endings = ["ORIGINAL", "ORIGINALS", "COPY", "COPIES", "FOLD", "FOLDS", "PLICATE", "PLICATES"]
  word is "SET" | "SETS" or is_abbreviation(word) or endings.any(ending => word.ends_with(ending))
}

fn is_abbreviation(word: Str) -> Bool {
  word is "CP" | "CPS" | "CPY" | "CPYS" | "CPIES" | "ORIG" | "ORIGS" | "NON-NEGOTIABLES"
}

// There's no end to the ways of writing "copies". So a number that's small enough to count them is
// taken to, unless the words beside it show that it's something else.
pub fn is_stray_number(words: [Text], at: Int) -> Bool {
  (figures, suffix) = cut_digits(words[at])
  is_attached = not figures.is_empty() and not suffix.is_empty() and suffix[0].is_letter()
  is_small = read_number(if is_attached { figures } else { words[at] }) is some(1..=99)
  if not is_small and read_fraction(words[at]) is none { return false }
  unit = if is_attached { suffix } else { word_at(words, at + 1) }
  lead = word_at(words, if word_at(words, at - 1) == "." { at - 2 } else { at - 1 })
  not is_unit(unit) and not introduces_number(lead)
}

pub fn is_unit(word: Str) -> Bool {
  word is "%" | "PCT" | "PERCENT" | "PER" | "DAYS" | "HOURS" | "MONTHS" | "FT"
    or word is "BAGS" | "KG" | "KGS" | "MT" | "TONS"
}

fn introduces_number(word: Str) -> Bool {
  word is "NO" | "NUMBER" | "GRADE" | "SCREEN" | "FORM" | "EUR" | "ARTICLE" | "FIELD" | "DATED"
}

// Beyond either end of the clause, the word is empty.
pub fn word_at(words: [Text], at: Int) -> Str {
  if 0 <= at < words.size { words[at] } else { "" }
}

fn read_phrase(words: [Text], start: Int, is_set_expected: Bool) -> (Meaning, Int)? {
  next = word_at(words, start + 1)
  match word_at(words, start) {
    "FULL" | "COMPLETE" if next == "SET" => return (:full_set, start + 2)
    "DUPLICATE" => return (:fold(2), start + 1)
    "TRIPLICATE" => return (:fold(3), start + 1)
    "QUADRUPLICATE" => return (:fold(4), start + 1)
    "QUINTUPLICATE" => return (:fold(5), start + 1)
    else => {}
  }

  // A fraction anywhere else may be a grade or a date.
  if read_fraction(words[start]) is some(fraction) {
    if next is "SET" | "ORIGINAL" | "ORIGINALS" { return (fraction, start + 2) }
    return if is_set_expected and not is_unit(next) { (fraction, start + 1) } else { none }
  }

  if read_count(words, start) is some((count, end)) { return read_noun(words, end, count) }
  read_noun(words, start, none)
}

fn read_fraction(word: Str) -> Meaning? {
  [wanted, '/', issued] = word.bytes else return none
  if not ('1' <= wanted <= issued <= '9') { return none }
  :fraction(wanted - '0', issued - '0')
}

pub fn read_number(word: Str) -> Int? { read_digits(word) else read_number_name(word) }

// Reads "3", "THREE", "THREE (3)" or "3 (THREE)".
fn read_count(words: [Text], start: Int) -> (Int, Int)? {
  count = try read_number(words[start])
  if count < 1 { return none }
  if word_at(words, start + 1) != "(" { return (count, start + 1) }
  agrees = read_number(word_at(words, start + 2)) == count and word_at(words, start + 3) == ")"
  if agrees { (count, start + 4) } else { none }
}

// Returns how many words say here that something isn't an original, or 0 if none do.
fn copy_marker_size(words: [Text], at: Int) -> Int {
  match words[min(at, words.size)..] {
    ["NON-NEGOTIABLE" | "PHOTO", ..] => 1
    ["NON", "NEGOTIABLE", ..] => 2
    ["N", "/", "N", ..] => 3
    else => 0
  }
}

fn read_noun(words: [Text], start: Int, count: Int?) -> (Meaning, Int)? {
  var at = start
  if word_at(words, at) == "MANUALLY" { at += 1 }
  if word_at(words, at) is "SIGNED" | "CERTIFIED" { at += 1 }

  marker_size = copy_marker_size(words, at)
  at += marker_size
  is_marked_copy = marker_size > 0
  meaning: Meaning = match (word_at(words, at), count) {
    ("ORIGINAL" | "ORIGINALS", some(n)) if not is_marked_copy => :originals(n)
    ("ORIGINAL", none) if not is_marked_copy => :original
    ("COPY" | "COPIES", some(n)) if not is_marked_copy => :plain_copies(n)
    ("COPY" | "COPIES" | "PHOTOCOPY" | "PHOTOCOPIES", some(n)) => :copies(n)
    ("COPY" | "PHOTOCOPY", none) => :copies(1)
    ("FOLD" | "FOLDS", some(n)) => :fold(n)
    else => return none
  }

  (meaning, at + 1)
}
