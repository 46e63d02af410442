// A plain model of a credit, written from README.md and NOTES.md. A clause is a list of words, and
// an amount is a whole number. It takes some types from the library, but calls none of its code.

import ../src/clause { Revision, Source }
import ../src/hold { HoldKind }

// A label is "", "+" or a number with a full stop. Texts have one space between words.
pub data Clause { label: Text = "", body: Text, source: Source, revisions: List<Revision> = [] }

pub type Code = add | delete | replace_all

// Forms 2 and 4 are each a removal and an addition that are `is_paired`. A removal of a whole
// clause by its name has that clause's label, and no body.
pub data Instruction {
  code: Code,
  clause: Clause,
  name: Int? = none,
  is_paired: Bool = false,
  // It's a labeled line below the labeled addition before it, with no code of its own.
  is_later_line: Bool = false,
}

// Words start..end of a clause, counting its label's.
data Place { index: Int, start: Int, end: Int }
data Removal { place: Place, revision: Revision }

fn words_of(text: Str) -> List<Text> { text.replace(".", " .").words().map(word => Text(word)) }

pub fn one_line(text: Str) -> Text { text.words().list().join(" ") }

fn Clause.words(self) -> List<Text> { words_of("{@label} {@body}") }

fn places_of(clauses: [Clause], wording: [Text]) -> List<Place> {
  var found = List<Place>()
  for index, clause in clauses {
    words = clause.words()
    for start in 0..words.size {
      if words[start..].starts_with(wording) {
        found.push(Place { index, start, end: start + wording.size })
      }
    }
  }

  found
}

fn count_with(clauses: [Clause], number: Int) -> Int {
  clauses.count(clause => clause.number() == number)
}

fn only_place(clauses: [Clause], removal: Instruction) -> Place fails HoldKind {
  var found = places_of(clauses, removal.clause.words())
  if removal.name is some(number) {
    if count_with(clauses, number) > 1 { fail :wording_ambiguous }
    found.retain(place => clauses[place.index].number() == number)
  }

  if found.is_empty() { fail :wording_not_found }
  if found.size > 1 { fail :wording_ambiguous }
  place = found[0]
  if removal.clause.body == "" {
    Place { ..place, end: clauses[place.index].words().size }
  } else {
    place
  }
}

// Settles what each name means, where it may be wording or a part of the next instruction.
fn resolved(clauses: [Clause], instructions: [Instruction]) -> List<Instruction> fails HoldKind {
  var settled = List<Instruction>()
  for at, instruction in instructions {
    number = instruction.name else {
      settled.push(instruction)
      continue
    }

    (clause, is_in_force) = (instruction.clause, count_with(clauses, number) > 0)
    if clause.body == "" and instruction.is_paired {
      label = instructions[at + 1].clause.label
      is_numbered = clauses.any(each => each.number() is not none)
      if is_numbered and label != "" and label != clause.label { fail :unclear }
      if settled.last() is some(last) and last.name == number and last.clause.body == "" {
        continue
      }
    } else if clause.body == "" and not places_of(clauses, words_of("item {number}")).is_empty() {
      if is_in_force { fail :wording_ambiguous }
      quoted = Clause { body: "item {number}", source: clause.source }
      settled.push(Instruction { code: :delete, clause: quoted })
      continue
    }

    settled.push(instruction)
  }

  settled
}

fn is_deletion(instructions: [Instruction], at: Int) -> Bool {
  instructions.get(at)?.code == Code.delete
}

fn is_replacement(clauses: [Clause], instructions: [Instruction], at: Int) -> Bool {
  if instructions[at].is_paired { return true }
  if not is_deletion(instructions, at - 1) or is_deletion(instructions, at - 2) { return false }
  (label, removed) = (instructions[at].clause.label, instructions[at - 1].clause)
  if label == "" or label == removed.label { return true }

  // A number names its clause even if the removal left it out.
  name = instructions[at - 1].name
  label != "+" and clauses.any(clause => {
    clause.label == label
      and (name is none or name == clause.number())
      and words_of(clause.body).starts_with(removed.words())
  })
}

// A clause that's gone is still in the result, with no body.
fn reworded(clauses: [Clause], given: [Instruction], is_behind: Bool) -> List<Clause>
    fails HoldKind {
  if given[1..].any(instruction => instruction.code is :replace_all) { fail :unclear }
  if given[0].code is :replace_all {
    if given.any(instruction => instruction.code is :delete) { fail :unclear }
    for at in 0..given.size {
      if is_unclear_at_end(given, at) { fail :unclear }
    }

    return with_additions(clauses, [], given.map(instruction => instruction.clause))
  }

  instructions = resolved(clauses, given)
  if is_behind and instructions.any(each => each.name is not none) { fail :earlier_left_out }

  var removals = List<Removal>(), additions = List<Clause>()
  var below_replacements = List<Int>(), is_unclear = false
  for at, instruction in instructions {
    wording = instruction.clause
    if instruction.code is :delete {
      removals.push(removal_of(clauses, instruction, removals))
    } else if is_replacement(clauses, instructions, at) {
      edit revision = removals[removals.size - 1].revision
      revision.added = wording.body
      for page in wording.source.pages { revision.source.pages.push_unique(page) }
    } else {
      if is_replacement(clauses, instructions, first_line_of(instructions, at)) {
        below_replacements.push(additions.size)
        if reads_like_change(wording) { is_unclear = true }
      } else if is_unclear_at_end(instructions, at) {
        is_unclear = true
      }

      additions.push(wording)
    }
  }

  var kept = List<Clause>(), has_gap = false
  for index, clause in clauses {
    own = removals.filter(removal => removal.place.index == index)
    kept.push(revised(clause, own))
    if leaves_gap(clause, own) { has_gap = true }
  }

  for at, added in additions {
    is_in_doubt = has_gap or below_replacements.has(at)
    if is_in_doubt and not is_plainly_new(kept, additions[..at], added) { is_unclear = true }
  }

  if is_unclear { fail :unclear }
  with_additions(clauses, kept, additions)
}

fn first_line_of(instructions: [Instruction], at: Int) -> Int {
  instructions[..at + 1].find_last_where(each => not each.is_later_line) else panic("no code")
}

fn reads_like_change(added: Clause) -> Bool { added.number() is none and added.words().has("i/o") }

// Whether an addition reads like a change, or has a number that leaves it inside the clause above.
fn is_unclear_at_end(instructions: [Instruction], at: Int) -> Bool {
  added = instructions[at].clause
  if reads_like_change(added) { return true }
  instructions[at].is_later_line
    and (added.number(), instructions[at - 1].clause.number()) is (some(number), some(above))
    and number <= above
}

fn with_additions(before: [Clause], kept: [Clause], additions: [Clause]) -> List<Clause>
    fails HoldKind {
  all = kept + additions
  for added in additions {
    is_unclear = if added.number() is none {
      opens_with_name(added, before)
    } else {
      all.count(clause => clause.body != "" and clause.label == added.label) > 1
    }

    if is_unclear { fail :unclear }
  }

  all
}

fn opens_with_name(added: Clause, clauses: [Clause]) -> Bool {
  opening = Clause { ..added, label: "", body: words_of(added.body).first_items(4).join(" ") }
  clauses
    .filter_map(clause => clause.number())
    .any(number => not places_of([opening], words_of("item {number}")).is_empty())
}

fn leaves_gap(clause: Clause, removals: [Removal]) -> Bool {
  taken = removals.sum(removal => words_of(removal.revision.removed).size)
  taken < words_of(clause.body).size and removals.any(removal => removal.revision.added == "")
}

fn Clause.number(self) -> Int? { @label.trim_suffix(".").to_int() }

// A clause that was removed whole is still among these, with no body.
fn is_plainly_new(clauses: [Clause], earlier: [Clause], added: Clause) -> Bool {
  if added.label == "+" {
    return not added.body[0].is_digit() and clauses.any(clause => clause.label == "+")
  }

  number = added.number() else return false
  if clauses.all(clause => clause.number() is none) { return false }
  (clauses + earlier).filter_map(clause => clause.number()).max() == number - 1
    or clauses.any(each => each.label == added.label and each.body == "")
}

fn removal_of(clauses: [Clause], asked: Instruction, earlier: [Removal]) -> Removal fails HoldKind {
  (place, wording) = (only_place(clauses, asked), asked.clause)
  if place.end <= words_of(clauses[place.index].label).size { fail :unclear }
  for other in earlier.map(removal => removal.place) {
    if other.index == place.index and max(other.start, place.start) < min(other.end, place.end) {
      fail :unclear
    }
  }

  removed = if wording.body == "" { clauses[place.index].body } else { wording.body }
  Removal { place, revision: Revision { source: wording.source, removed, added: "" } }
}

fn revised(clause: Clause, removals: [Removal]) -> Clause {
  var words = clause.words(), revisions = copy clause.revisions
  for removal in removals.sorted_by(removal => removal.place.start) {
    for at in removal.place.start..removal.place.end { words[at] = "" }
    words[removal.place.end - 1] = removal.revision.added
    revisions.push(removal.revision)
  }

  Clause { ..clause, body: one_line(words[words_of(clause.label).size..].join(" ")), revisions }
}

pub table Currency | code: Str | places: Int {
  yen              | "JPY"     | 0
  dollar           | "USD"     | 2
  dinar            | "KWD"     | 3
}

// Writes a count of the currency's smallest unit, as in "10.50".
pub fn Currency.decimal(self, units: Int) -> Text {
  scale = 10.pow(@places)
  if scale == 1 { "{units}" } else { "{units / scale}.{(units % scale).zero_pad(@places)}" }
}

// Writes it as a message does, as in "USD10,50".
pub fn Currency.amount(self, units: Int) -> Text {
  "{@code}{@decimal(units).replace(".", ",")}{if @places == 0 { "," } else { "" }}"
}

// Returns the least and the most that may be drawn, by trying each drawing.
pub fn range(units: Int, plus: Int, minus: Int) -> (Int, Int) {
  var lowest = units, highest = units
  while (lowest - 1) * 100 >= units * (100 - minus) { lowest -= 1 }
  while (highest + 1) * 100 <= units * (100 + plus) { highest += 1 }
  (lowest, highest)
}

pub data Credit {
  currency: Currency,
  units: Int,
  tolerance: (Int, Int)? = none,
  fields: Map<Text, List<Clause>> = Map(),
  // The amendment, field and text of each clause that a removal took away.
  removed: List<(Int, Text, Text)> = [],
  // The fields that an amendment may have changed, which was then left out.
  behind: Set<Text> = Set(),
}

pub type Change =
  | adjust(units: Int, source: Source)
  | set_tolerance(plus: Int, minus: Int, clause: Clause)
  | reword(tag: Text, instructions: List<Instruction>)

fn Credit.apply(edit self, change: Change) fails HoldKind {
  match change {
    :adjust(units, source) => {
      @units += units
      if @units < 0 { fail :bad_amount }
      added = @currency.amount(@units)
      edit clause = (@fields.get("32B") else panic("every credit has an amount"))[0]
      clause.revisions.push(Revision { source, removed: clause.body, added })
      clause.body = added
    }
    :set_tolerance(plus, minus, clause) => {
      @tolerance = (plus, minus)
      @fields["39A"] = [clause]
    }
    :reword(tag, instructions) => {
      before = @fields.get(tag) else []
      after = reworded(before, instructions, @behind.has(tag))
      number = instructions[0].clause.source.amendment else panic("only an amendment rewords")
      for at, clause in after {
        if clause.body == "" {
          @removed.push((number, tag, one_line("{clause.label} {before[at].body}")))
        }
      }

      @fields[tag] = after.filter(clause => clause.body != "")
    }
  }
}

// Makes all of the changes, or else returns each field's reason to make none.
pub fn Credit.amend(edit self, changes: [Change]) -> List<HoldKind> {
  var amended = copy self, reasons = List<HoldKind>()
  for change in changes {
    amended.apply(change) catch reason { reasons.push(reason) }
  }

  if reasons.is_empty() { self = amended } else { @leave_out(changes) }

  reasons
}

// Makes none of the changes, because they're held back or refused.
pub fn Credit.leave_out(edit self, changes: [Change]) {
  for change in changes {
    if change is :reword(tag, _) { @behind.add(tag) }
  }
}
