// Finds the one place that some wording identifies.
//
// A bank wraps an amendment's lines differently from the credit's, even in the middle of a word,
// so spaces and line breaks are ignored, as is case. A place never begins or ends inside a word.
//
// Numbers have to be the same, though, since "2 40" isn't "240". A line break leaves it open
// whether "2\n40" is. That's enough to make a second place, but not to be the only one.

import ./clause { Clause }
import ./numbers { has_break_between_figures, have_same_numbers, may_wrap_number, numbers }
import ./words { is_mid_word, is_word_edge }

// The bytes start..end of one of the clauses that were searched, as `written` has it.
pub data Place { index: Int, start: Int, end: Int }

pub type Found = nowhere | one(Place) | doubtful(Place) | several(Place, Place)

pub spec fn squeezed(text: [u8]) -> [u8] {
  text.filter(byte => not byte.is_space()).map(byte => byte.upper_ascii())
}

pub spec fn is_span_of(text: [u8], wording: [u8], start: Int, end: Int) -> Bool {
  0 <= start < end <= text.size
    and not text[start].is_space()
    and not text[end - 1].is_space()
    and not is_mid_word(text, start)
    and not is_mid_word(text, end)
    and squeezed(text[start..end]) == squeezed(wording)
}

spec fn may_be_span_of(text: [u8], wording: [u8], start: Int, end: Int) -> Bool {
  is_span_of(text, wording, start, end)
    and (numbers(text[start..end]) == numbers(wording)
      or may_wrap_number(text[start..end])
      or may_wrap_number(wording))
}

// The space keeps a label from running into a number, as in "2.3/3 SET".
pub spec fn written(clause: Clause) -> [u8] { clause.label.bytes + [' '] + clause.body.bytes }

pub spec fn may_be_place_of(clauses: [Clause], wording: Clause, place: Place) -> Bool {
  0 <= place.index < clauses.size
    and may_be_span_of(written(clauses[place.index]), written(wording), place.start, place.end)
}

pub spec fn is_place_of(clauses: [Clause], wording: Clause, place: Place) -> Bool {
  may_be_place_of(clauses, wording, place)
    and numbers(written(clauses[place.index])[place.start..place.end]) == numbers(written(wording))
}

pub spec fn is_only_place_of(clauses: [Clause], wording: Clause, place: Place) -> Bool {
  is_place_of(clauses, wording, place) and every other: Place {
    if may_be_place_of(clauses, wording, other) { other == place }
  }
}

pub fn find_place(clauses: [Clause], wording: Clause) -> Found {
  claim if result is :nowhere {
    every place: Place { not may_be_place_of(clauses, wording, place) }
  }

  claim if result is :one(place) { is_only_place_of(clauses, wording, place) }
  claim if result is :doubtful(place) {
    may_be_place_of(clauses, wording, place) and not is_place_of(clauses, wording, place)
  }

  claim if result is :several(first, second) {
    first != second
      and may_be_place_of(clauses, wording, first)
      and may_be_place_of(clauses, wording, second)
  }

  sought = searchable(wording)
  wanted = sought.bytes.filter(byte => not byte.is_space()).map(byte => byte.upper_ascii())
  var found: Place? = none
  for index, clause in clauses {
    invariant if found is some(first) {
      first.index < index and may_be_place_of(clauses, wording, first)
    }

    invariant every other: Place {
      if other.index < index and may_be_place_of(clauses, wording, other) { found == other }
    }

    text = searchable(clause)
    for start in 0..text.size {
      invariant if found is some(first) {
        is_before(first, index, start) and may_be_place_of(clauses, wording, first)
      }

      invariant every other: Place {
        if is_before(other, index, start) and may_be_place_of(clauses, wording, other) {
          found == other
        }
      }

      end = match_end(text, start, wanted) else continue
      if not is_word_edge(text, start) or not is_word_edge(text, end) { continue }
      if not may_have_same_numbers(text.bytes[start..end], sought) { continue }
      place = Place { index, start, end }
      if found is some(first) { return :several(first, place) }
      found = place
    }
  }

  place = found else return :nowhere
  text = searchable(clauses[place.index])
  is_sure = have_same_numbers(text.bytes[place.start..place.end], sought)
  if is_sure { :one(place) } else { :doubtful(place) }
}

fn searchable(clause: Clause) -> Text {
  claim result.bytes == written(clause)

  clause.label + " " + clause.body
}

fn may_have_same_numbers(span: [u8], wording: [u8]) -> Bool {
  have_same_numbers(span, wording)
    or has_break_between_figures(span)
    or has_break_between_figures(wording)
}

spec fn is_before(place: Place, index: Int, start: Int) -> Bool {
  place.index < index or (place.index == index and place.start < start)
}

spec fn is_match(text: [u8], start: Int, end: Int, wanted: [u8]) -> Bool {
  0 <= start < end <= text.size
    and not text[start].is_space()
    and not text[end - 1].is_space()
    and squeezed(text[start..end]) == wanted
}

// Returns where the wanted bytes end, if they begin at `start`.
fn match_end(text: [u8], start: Int, wanted: [u8]) -> Int? {
  require 0 <= start < text.size

  claim if result is some(end) { is_match(text, start, end, wanted) }
  claim every end: Int {
    if is_match(text, start, end, wanted) { result == end }
  }

  // Most starts fail on their first byte, and leaving before the loop is faster.
  if wanted.is_empty() or text[start].upper_ascii() != wanted[0] or text[start].is_space() {
    return none
  }

  var matched = 0
  for at in start..text.size {
    invariant 0 <= matched < wanted.size and squeezed(text[start..at]) == wanted[..matched]

    if text[at].is_space() { continue }
    if text[at].upper_ascii() != wanted[matched] { return none }
    matched += 1
    if matched == wanted.size { return at + 1 }
  }

  none
}
