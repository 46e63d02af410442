// Reads a clause's name, such as "ITEM 5" or "CLAUSE NO. 2".

import ./clause { Clause }
import ./page { read_digits }
import ./phrases { after_any }
import ./words { cut_digits, is_word_edge, word_starts }

// Reads "ITEM 5" or "ITEMS 5, 2 AND 3", and returns the numbers and what follows them.
pub fn read_names(text: Str) -> (List<Int>, Str)? {
  plural = after_any(text, ["ITEMS", "CLAUSES", "POINTS", "PARAS"])
  after_noun = try (plural else after_any(text, ["ITEM", "CLAUSE", "POINT", "PARA"]))
  is_list = plural is not none
  (first, after_first) =
    try read_number(after_any(after_noun, ["NO .", "NO"]) else after_noun, is_list)

  var numbers: List<Int> = [first], rest = after_first
  while is_list {
    next = after_any(rest, [", AND", "AND"]) else rest.trim_start().strip_prefix(",") else break
    (number, after_number) = read_number(next, is_list) else break
    numbers.push(number)
    rest = after_number
  }

  (numbers, rest)
}

// Reads the name of just one clause.
pub fn read_name(text: Str) -> (Int, Str)? {
  (numbers, rest) = try read_names(text)
  if numbers is [number] { (number, rest) } else { none }
}

// "3.1" and "3A" aren't a clause's number, but a list may be written "1,2".
fn read_number(text: Str, is_list: Bool) -> (Int, Str)? {
  start = text.trim_start()
  (figures, rest) = cut_digits(start)
  is_whole = is_word_edge(start, figures.size) or (is_list and rest.starts_with(","))
  if is_whole { (try read_digits(figures), rest) } else { none }
}

pub fn has_any_number(clauses: [Clause], numbers: [Int]) -> Bool {
  clauses.any(clause => clause.number is some(number) and numbers.has(number))
}

// Whether wording with no number of its own names one of the clauses within its first three words,
// as "PLS DELETE ITEM 3" does. It's then likelier to be an instruction than a new clause.
pub fn opens_with_name(added: Clause, clauses: [Clause]) -> Bool {
  if added.number is not none { return false }
  var count = 0, previous = 0
  for at in word_starts(added.body) {
    // The words are counted between spaces, so that "B/L" is one.
    if count == 0 or added.body.bytes[previous..at].any(byte => byte.is_space()) { count += 1 }
    if count > 3 { break }
    previous = at
    if read_names(added.body[at..]) is some((numbers, _)) and has_any_number(clauses, numbers) {
      return true
    }
  }

  false
}
