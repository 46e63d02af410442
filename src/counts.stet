// Reads how many originals and copies a document clause asks for.
//
// A wrong count gets the documents refused, while no count only sends someone to read the clause.
// So any wording that leaves a doubt gets none.

import json { Json }
import ./clause { Clause }
import ./count_phrases {
  Phrase, count_end, find_phrases, is_count_word, is_stray_number, is_unit, read_number, word_at,
}
import ./labels { find_labels }
import ./words { is_word_byte, split_words }

pub data Counts {
  // This is none for a full set whose size the clause doesn't give.
  originals: Int?,
  copies: Int,
  is_full_set: Bool = false,
  // The clause gave only a total, as in "IN 3 COPIES" or "IN TRIPLICATE". Under UCP 600 article
  // 17(e), at least one of those has to be an original.
  is_split_from_total: Bool = false,
}

pub Counts is Json

// A bank may wrap "1 ORIGINAL + 2 COPIES" before the plus, which then looks like a label. So
// neither half gets counts.
pub fn counts_at(clauses: [Clause], at: Int) -> Counts? {
  is_split = clauses[at..].first_items(2)
    .any(clause => { clause.label.has('+') and is_only_count(clause.body) })

  if is_split { none } else { read_counts(clauses[at].body) }
}

// Whether the wording has only counts, and perhaps a description after them.
pub fn is_only_count(body: Str) -> Bool {
  all_words = split_words(body)
  words = all_words[..(all_words.find_where(word => begins_statement(word)) else all_words.size)]
  var counts_end = 0, at = 0
  while at < words.size {
    if count_end(words, at) is some(end) {
      counts_end = end
      at = end
    } else if names_something(words[at..at + 1]) or words[at..] is ["OF", "ORIGINAL", ..] {
      // In "FULL SET OF ORIGINAL SIGNED B/L", the name begins with "ORIGINAL".
      break
    } else {
      at += 1
    }
  }

  counts_end > 0 and goes_on_describing(words[counts_end..])
}

fn read_counts(body: Str) -> Counts? {
  // A list inside the clause may name several documents.
  if has_list(body.lines()) { return none }

  // A clause that ends with "AND" has lost the rest to a line that looked like a label.
  all_words = split_words(body)
  if is_plus(try all_words.last()) { return none }

  // In "CERTIFICATE STATING THAT 2 COPIES WERE SENT", the copies are of something else.
  statement = all_words.find_where(word => begins_statement(word)) else all_words.size
  for at, word in all_words {
    if is_condition(word) or repeats_count(all_words, at) { return none }
    if at >= statement and (is_count_word(word) or is_stray_number(all_words, at)) { return none }
  }

  words = all_words[..statement]
  if words.any(word => is_reservation(word)) { return none }
  phrases = try find_phrases(words)
  if phrases.is_empty() or not are_about_one_document(words, phrases) { return none }
  add_up(words, phrases)
}

fn has_list(lines: [Str]) -> Bool {
  for at, label in find_labels(lines) {
    if at > 0 and (label is not none or begins_item(lines[at])) { return true }
  }

  false
}

// Whether the line begins with a letter or a bullet, as in "B)", "(B)", "B." or "-".
fn begins_item(line: Str) -> Bool {
  text = line.trim_start().trim_prefix("(").upper_ascii()
  text.bytes is ['A'..='Z', ')' | '.', ..] | ['-' | '*', ..]
}

fn begins_statement(word: Str) -> Bool {
  word is "STATING" | "CERTIFYING" | "CONFIRMING" | "DECLARING" | "EVIDENCING" | "THAT"
}

// These can make the document or its counts depend on something, wherever they stand.
fn is_condition(word: Str) -> Bool {
  word is "IF" | "UNLESS" | "WHEN" | "WHENEVER" | "WHERE" | "CASE" | "OPTIONAL" | "OTHERWISE"
    or word is "EVENT" | "PROVIDED" | "APPLICABLE"
}

// Whether the word may ask for the counts several times over, as in "ISSUED FOR EACH CONTAINER".
fn repeats_count(words: [Text], at: Int) -> Bool {
  words[at] is "EACH" | "EVERY" | "APIECE" | "SEPARATE" | "SEPARATELY" | "RESPECTIVELY"
    or (words[at] == "PER" and word_at(words, at - 1) != "AS" and word_at(words, at + 1) != "CENT")
}

// Outside a statement, these can take from a count, or mean that it isn't for the bank.
fn is_reservation(word: Str) -> Bool {
  word is "NOT" | "EXCEPT" | "LESS" | "MINUS" | "ACCEPTABLE" | "ALLOWED"
    or word is "SEND" | "SENT" | "FORWARDED" | "COURIERED" | "EMAILED" | "DOCUMENTS"
    or word is "DISPATCHED" | "DESPATCHED" | "MAILED" | "FAXED" | "DIRECTLY"
    or word is "ACCEPTED" | "UNACCEPTABLE" | "PROHIBITED" | "REJECTED"
}

fn are_about_one_document(words: [Text], phrases: [Phrase]) -> Bool {
  // Whether the clause has had only counts so far, as in "1 ORIGINAL AND 2 COPIES OF".
  var is_opening = true, previous: Phrase? = none
  for at, phrase in phrases {
    if not is_well_introduced(words, phrase, previous) { return false }
    if is_qualified(words, phrase.end) { return false }
    if names_something(words[previous?.end else 0..phrase.start]) { is_opening = false }

    // The document's name follows the opening counts, and the "ORIGINAL" that describes a set.
    precedes_name = is_opening or (phrase.meaning is :original and previous is not none)
    after = words[phrase.end..(phrases.get(at + 1)?.start else words.size)]
    if not precedes_name and not goes_on_describing(after) { return false }
    if word_at(words, phrase.end) == "OF" and not is_opening { return false }
    previous = phrase
  }

  not is_opening or names_something(words[phrases[phrases.size - 1].end..])
}

fn names_something(words: [Text]) -> Bool {
  words.any(word => is_word_byte(word[0]) and word is not "IN" | "OF" | "AND" | "PLUS" | "WITH")
}

fn is_plus(word: Str) -> Bool { word is "AND" | "PLUS" | "+" | "&" }

fn is_well_introduced(words: [Text], phrase: Phrase, previous: Phrase?) -> Bool {
  lead = word_at(words, phrase.start - 1)
  if lead == "-" and read_number(word_at(words, phrase.start - 2)) is not none { return false }
  if phrase.meaning is :fold(_) { return previous is none and lead == "IN" }
  before = previous else return lead is "" | "IN" | "," | "(" | "-" | ":"

  is_added = is_plus(lead) or lead == "WITH"
  between = words[before.end..phrase.start]
  match (before.meaning, phrase.meaning) {
    (:full_set | :fraction(_, _), :original) => not is_added and lead != "OR"

    // A set's size stands beside the set or its name. Further on, it may be another document's.
    (:full_set, :fraction(_, _) | :originals(_)) => {
      rest = between[(find_bill_of_lading(between) else 0)..]
      not is_added and lead != "OR" and not names_something(rest)
    }

    // In "2 COPIES AND ORIGINAL PACKING LIST", another document begins.
    (_, :original) => false

    // In "5 COPIES WITH 2 ORIGINALS", the five may include the two.
    (:plain_copies(_), _) => is_plus(lead)
    else => is_added or (lead == "," and not names_something(between))
  }
}

// There's no end to what can spoil a count, as in "PHOTOCOPY UNACCEPTABLE" or "1 COPY PACKING
// LIST". So the words that follow one have to be known to go on describing the document.
fn goes_on_describing(after: [Text]) -> Bool {
  at = after.find_where(word => is_word_byte(word[0]) and not is_filler(word)) else return true
  is_description(after[at]) or (after[at] == "FOR" and is_unit(word_at(after, at + 2)))
}

fn is_filler(word: Str) -> Bool {
  word is "AND" | "PLUS" | "ALL" | "MUST" | "TO" | "BE" | "DULY" | "MANUALLY" | "BLANK"
}

fn is_description(word: Str) -> Bool {
  word is "ISSUED" | "SIGNED" | "STAMPED" | "DATED" | "MADE" | "MARKED" | "CONSIGNED" | "ENDORSED"
    or word is "CERTIFIED" | "ATTESTED" | "LEGALIZED" | "LEGALISED" | "PRESENTED" | "REQUIRED"
    or word is "SHOWING" | "INDICATING" | "MENTIONING" | "QUOTING" | "BEARING" | "COVERING"
    or word is "SPECIFYING" | "DETAILING" | "GIVING"
    or word is "AS" | "BY" | "FROM" | "IN" | "WITH" | "ORDER"
}

// Whether the words after a count change it, as in "OR BY EMAIL", "/LOT" or "AND 200 MORE".
fn is_qualified(words: [Text], end: Int) -> Bool {
  (next, after) = (word_at(words, end), word_at(words, end + 1))
  if next is "OR" | "/" or (next is "," | "(" and after == "OR") { return true }
  is_plus(next)
    and read_number(after) is not none
    and find_phrases(words[end + 1..])?.first()?.start != 0
}

// Returns where the first name of a bill of lading ends. Only its letters are compared, so "B/L",
// "B.L" and "BL" are alike.
fn find_bill_of_lading(words: [Text]) -> Int? {
  letters = words.map(word => if word[0].is_letter() { word.replace("-", "") } else { "" })
  for end in 1..=words.size {
    // "BILLS", "OF" and a wrapped "LOADING" make the longest name.
    for start in max(end - 4, 0)..end {
      if is_bill_of_lading_name(letters[start..end].join("")) { return end }
    }
  }

  none
}

fn is_bill_of_lading_name(letters: Str) -> Bool {
  name = letters.trim_suffix("S")
  if name is "BILLOFLOADING" | "BILLSOFLOADING" | "TRANSPORTDOCUMENT" { return true }

  // An ocean, house or master bill has one more letter.
  name.ends_with("LADING")
    or ["", "O", "H", "M"].any(kind => name.strip_prefix(kind) is some("BL" | "BSL" | "BOL"))
}

fn add_up(words: [Text], phrases: [Phrase]) -> Counts? {
  // A bill of lading is presented as the whole set that was issued, so one original can't be
  // assumed for it.
  is_bill_of_lading = find_bill_of_lading(words) is not none

  if phrases is [only] and only.meaning is :fold(total) | :plain_copies(total) {
    if total == 1 and word_at(words, only.end) == "OF" { return Counts { originals: 0, copies: 1 } }
    if is_bill_of_lading { return none }
    return Counts { originals: 1, copies: total - 1, is_split_from_total: true }
  }

  var originals: Int? = none, copies: Int? = none, is_full_set = false
  for phrase in phrases {
    match phrase.meaning {
      :original if is_full_set => {}
      :original if phrases[0].meaning is :fraction(_, _) => {}
      :full_set if originals is none and not is_full_set => is_full_set = true
      :fraction(wanted, issued) if originals is none and (wanted == issued or not is_full_set) => {
        originals = wanted
        is_full_set = wanted == issued
      }
      :original if originals is none and not is_bill_of_lading => originals = 1
      :originals(count) if originals is none => originals = count
      :copies(count) | :plain_copies(count) if copies is none => copies = count
      else => return none
    }
  }

  if originals is none and not is_full_set { originals = 0 }
  Counts { originals, copies: copies else 0, is_full_set }
}
