// Compares the library with a plain model, in which a clause is a list of words. The model calls
// none of the library's code.

import random
import ../src/terms { Terms }

// With so few words, wording is often in one place, and often in none or in several.
type Word = red | green | blue | black
type Words = List<Word> where 1 <= it.size <= 3
type Step = add(Words) | delete(Words) | replace(Words, Words)
type Steps = List<Step> where 1 <= it.size <= 3
data Amendment { steps: Steps, increase: u8, is_wrapped: Bool, is_sent_twice: Bool }
type Amendments = List<Amendment> where it.size <= 6

data Clause { words: List<Text>, added_by: Int?, revised_by: Set<Int> = Set() }

fn names(words: [Word]) -> List<Text> { words.map(word => Text(word.name)) }

// Returns each clause and word at which the wording begins.
fn places(clauses: [Clause], wording: [Word]) -> List<(Int, Int)> {
  var found = List<(Int, Int)>()
  for index, clause in clauses {
    for at in 0..clause.words.size {
      if clause.words[at..].starts_with(names(wording)) { found.push((index, at)) }
    }
  }

  found
}

// Returns none if the amendment is held back.
fn amended(clauses: [Clause], steps: [Step], number: Int) -> List<Clause>? {
  var next = copy clauses, removed = Set<(Int, Int)>()
  for position, step in steps {
    var wording = List<Word>(), in_place = List<Word>()
    match step {
      :add(words) => next.push(Clause { words: names(words), added_by: number })
      :delete(words) => wording = words
      :replace(before, after) => {
        wording = before
        if position > 0 and steps[position - 1] is :delete(_) {
          next.push(Clause { words: names(after), added_by: number })
        } else {
          in_place = after
        }
      }
    }

    if wording.is_empty() { continue }
    [(index, start)] = places(clauses, wording) else return none
    for at in start..start + wording.size {
      if removed.has((index, at)) { return none }
      removed.add((index, at))
      next[index].words[at] = if at == start { names(in_place).join(" ") } else { "" }
    }

    next[index].revised_by.add(number)
  }

  for edit clause in next {
    clause.words = clause.words.join(" ").words().map(word => Text(word))
  }

  next.filter(clause => not clause.words.is_empty())
}

fn written(words: [Word], is_wrapped: Bool) -> Text {
  names(words).join(if is_wrapped { "\n" } else { " " })
}

// Writes the amendment on two pages, with the break wherever half of its lines fall.
fn pages_of(amendment: Amendment, number: Int) -> List<Text> {
  wraps = amendment.is_wrapped
  text = amendment.steps
    .map(step => match step {
      :add(words) => "/ADD/+{written(words, wraps)}"
      :delete(words) => "/DELETE/{written(words, wraps).upper_ascii()}"
      :replace(before, after) => "/DELETE/{written(before, wraps)}\n/ADD/{written(after, wraps)}"
    })
    .join("\n")

  lines = text.lines()
  (heading, half) = (":20:LC1\n:26E:{number}", lines.size / 2)
  [
    "{heading}\n:27:1/2\n:32B:JPY{amendment.increase},\n:46B:{lines[..half].join("\n")}",
    "{heading}\n:27:2/2\n:46B:{lines[half..].join("\n")}",
  ]
}

fn expect_agreement(issued: [Words], amendments: [Amendment], seed: Int) -> Int {
  documents = issued.map(words => "+{written(words, false)}").join("\n")
  var messages: List<Text> = [":20:LC1\n:31D:270430\n:32B:JPY1000,\n:46A:{documents}"]
  var clauses = issued.map(words => Clause { words: names(words), added_by: none })
  var amount = 1000, applied = List<Bool>()
  for at, amendment in amendments {
    messages.append(pages_of(amendment, at + 1))
    if amendment.is_sent_twice { messages.append(pages_of(amendment, at + 1)) }
    next = amended(clauses, amendment.steps, at + 1)
    applied.push(next is not none)
    clauses = next else continue
    amount += amendment.increase
  }

  terms = Terms.read(messages)
  expect terms.amendments.map(outcome => outcome.hold is none) == applied
  expect terms.key_terms.amount?.value == "{amount}"
  expect terms.fields[2].clauses.map(clause => Clause {
    words: clause.text.trim_prefix("+").words().map(word => Text(word)),
    added_by: clause.source.amendment,
    revised_by: Set.of(clause.revisions.map(revision => Int(revision.source.amendment else 0))),
  }) == clauses

  var rng = random.new(u64.wrap(seed))
  rng.shuffle(edit messages)
  expect Terms.read(messages) == terms
  terms.fields[2].clauses.sum(clause => clause.revisions.size)
}

test "the terms agree with the model, in any order of messages" (
  issued: List<Words>,
  amendments: Amendments,
  seed: Int,
) {
  _ = expect_agreement(issued, amendments, seed)
}

fn some_words(edit rng: random.Rng) -> Words {
  var words = List<Word>()
  for _ in 0..=rng.below(3) { words.push(Word.all[rng.below(4)]) }
  words
}

// Generated amendments are mostly held back, so this test checks that it reaches many that apply.
test "the terms agree with the model over many short credits" {
  var rng = random.new(1), revisions = 0
  for seed in 0..1500 {
    issued = [some_words(edit rng), some_words(edit rng)]
    var amendments = List<Amendment>()
    for _ in 0..4 {
      var steps = List<Step>()
      for _ in 0..=rng.below(2) {
        (first, second) = (some_words(edit rng), some_words(edit rng))
        choices: List<Step> = [:add(first), :delete(first), :replace(first, second)]
        steps.push(choices[rng.below(3)])
      }

      amendments.push(Amendment {
        steps,
        increase: 7,
        is_wrapped: seed % 2 == 0,
        is_sent_twice: seed % 3 == 0,
      })
    }

    revisions += expect_agreement(issued, amendments, seed)
  }

  expect revisions > 200
}
