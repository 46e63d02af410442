// Finds the one place that some wording identifies.
//
// A bank wraps an amendment's lines differently from the credit's, even in the middle of a word,
// so spaces and line breaks are ignored, as is case. A place never begins or ends inside a word.
//
// Numbers have to be the same, though, since "2 40" isn't "240". A line break leaves it open
// whether "2\n40" is. That's enough to make a second place, but not to be the only one.

import ./numbers { has_break_between_figures, have_same_numbers, may_wrap_number, numbers }
import ./words { is_word_edge }

// The bytes start..end of one of the texts that were searched.
pub data Place { index: Int, start: Int, end: Int }

pub type Found = nowhere | one(Place) | doubtful(Place) | several(Place, Place)

pub spec fn squeezed(text: [u8]) -> [u8] {
  text.filter(byte => not byte.is_space()).map(byte => byte.upper_ascii())
}

pub spec fn is_span_of(text: [u8], wording: [u8], start: Int, end: Int) -> Bool {
  0 <= start < end <= text.size
    and not text[start].is_space()
    and not text[end - 1].is_space()
    and is_word_edge(text, start)
    and is_word_edge(text, end)
    and squeezed(text[start..end]) == squeezed(wording)
}

spec fn may_be_span_of(text: [u8], wording: [u8], start: Int, end: Int) -> Bool {
  is_span_of(text, wording, start, end)
    and (numbers(text[start..end]) == numbers(wording)
      or may_wrap_number(text[start..end])
      or may_wrap_number(wording))
}

pub spec fn may_be_place_of(texts: [Text], wording: Str, place: Place) -> Bool {
  0 <= place.index < texts.size
    and may_be_span_of(texts[place.index].bytes, wording.bytes, place.start, place.end)
}

pub spec fn is_place_of(texts: [Text], wording: Str, place: Place) -> Bool {
  may_be_place_of(texts, wording, place)
    and numbers(texts[place.index].bytes[place.start..place.end]) == numbers(wording.bytes)
}

pub spec fn is_only_place_of(texts: [Text], wording: Str, place: Place) -> Bool {
  is_place_of(texts, wording, place) and every other: Place {
    if may_be_place_of(texts, wording, other) { other == place }
  }
}

pub fn find_place(texts: [Text], wording: Str) -> Found {
  claim if result is :nowhere {
    every place: Place { not may_be_place_of(texts, wording, place) }
  }

  claim if result is :one(place) { is_only_place_of(texts, wording, place) }
  claim if result is :doubtful(place) {
    may_be_place_of(texts, wording, place) and not is_place_of(texts, wording, place)
  }

  claim if result is :several(first, second) {
    first != second
      and may_be_place_of(texts, wording, first)
      and may_be_place_of(texts, wording, second)
  }

  wanted = wording.bytes.filter(byte => not byte.is_space()).map(byte => byte.upper_ascii())
  var found: Place? = none
  for index, text in texts {
    invariant if found is some(first) {
      first.index < index and may_be_place_of(texts, wording, first)
    }

    invariant every other: Place {
      if other.index < index and may_be_place_of(texts, wording, other) { found == other }
    }

    for start in 0..text.size {
      invariant if found is some(first) {
        is_before(first, index, start) and may_be_place_of(texts, wording, first)
      }

      invariant every other: Place {
        if is_before(other, index, start) and may_be_place_of(texts, wording, other) {
          found == other
        }
      }

      end = match_end(text, start, wanted) else continue
      if not is_word_edge(text, start) or not is_word_edge(text, end) { continue }
      if not may_have_same_numbers(text.bytes[start..end], wording) { continue }
      place = Place { index, start, end }
      if found is some(first) { return :several(first, place) }
      found = place
    }
  }

  place = found else return :nowhere
  is_sure = have_same_numbers(texts[place.index].bytes[place.start..place.end], wording)
  if is_sure { :one(place) } else { :doubtful(place) }
}

fn may_have_same_numbers(span: [u8], wording: [u8]) -> Bool {
  have_same_numbers(span, wording)
    or has_break_between_figures(span)
    or has_break_between_figures(wording)
}

spec fn is_before(place: Place, index: Int, start: Int) -> Bool {
  place.index < index or (place.index == index and place.start < start)
}

spec fn is_match(text: [u8], start: Int, end: Int, wanted: [u8]) -> Bool {
  0 <= start < end <= text.size
    and not text[start].is_space()
    and not text[end - 1].is_space()
    and squeezed(text[start..end]) == wanted
}

// Returns where the wanted bytes end, if they begin at `start`.
fn match_end(text: [u8], start: Int, wanted: [u8]) -> Int? {
  require 0 <= start < text.size

  claim if result is some(end) { is_match(text, start, end, wanted) }
  claim every end: Int {
    if is_match(text, start, end, wanted) { result == end }
  }

  if wanted.is_empty() or text[start].is_space() { return none }
  var matched = 0
  for at in start..text.size {
    invariant 0 <= matched < wanted.size and squeezed(text[start..at]) == wanted[..matched]

    if text[at].is_space() { continue }
    if text[at].upper_ascii() != wanted[matched] { return none }
    matched += 1
    if matched == wanted.size { return at + 1 }
  }

  none
}
