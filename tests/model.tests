// Writes generated credits and amendments as messages, and compares their terms with the model's.

import random
import ../src/clause { Revision, Source }
import ../src/hold { HoldKind }
import ../src/page { AmendmentNumber }
import ../src/refusal { Refusal }
import ../src/terms { CurrentClause, Terms }
import ./plain { Change, Clause, Code, Credit, Currency, Instruction, one_line }

// With so few words, wording is often in one place, and often in none or in several.
type Word = Int where 0 <= it < 4
type Words = List<Word> where 1 <= it.size <= 3
type Number = Int where 1 <= it <= 4
type Percent = Int where 0 <= it <= 99

// A step with a number has a label, which is a plus unless the clauses are numbered.
data Step { code: Code, number: Number?, words: Words, form: Form? = none }

// A step with one of these has the code that goes with it.
type Form =
  | delete_item(Number)
  | to_read(Number)
  | delete_in(Number)
  | instead_of(Number?, Words)
  // An addition with the words "item 2" after its own.
  | mention(Number)
  // An addition with "i/o" after its words.
  | change
  // An addition with no code, if it has a label and follows a plain one that has too.
  | later_line

type Steps = List<Step> where it.size <= 6
type Adjustment = increase(u8) | decrease(u8)

type Delivery =
  | once
  | twice
  | through_two_banks
  | first_page_lost
  | second_page_lost
  | lost
  | in_two_versions
  | with_two_dates
  | with_one_page_undated

data Style { currency: Currency, is_numbered: Bool, has_figures: Bool }

// Each field of clauses goes on to the second page after `page_break` lines.
data Layout { is_wrapped: Bool, page_break: Int where 0 <= it <= 4 }
data Issued { goods: List<Words>, documents: List<Words>, layout: Layout }

data Amendment {
  goods: Steps,
  documents: Steps,
  adjustment: Adjustment?,
  tolerance: (Percent, Percent)?,
  layout: Layout,
  delivery: Delivery,
}

type Amendments = List<Amendment> where it.size <= 6

// The two pages of a credit or an amendment, as they're being written.
data Draft { number: AmendmentNumber?, style: Style, layout: Layout, pages: [Text; 2] = ["", ""] }

fn Draft.page(self, page: Int) -> Text {
  amendment = if @number is some(number) { "\n:23:LC1\n:26E:{number}\n:30:270106" } else { "" }
  ":20:LC1\n:27:{page}/2{amendment}{@pages[page - 1]}"
}

fn Draft.write_line(edit self, tag: Str, text: Str, page: Int) -> Clause {
  @pages[page - 1] += "\n:{tag}:{text}"
  Clause { body: text, source: Source { amendment: @number, tag, pages: [page] } }
}

table mark_of(code: Code) -> Str {
  :add         => "/ADD/"
  :delete      => "/DELETE/"
  :replace_all => "/REPALL/"
}

fn Draft.wording(self, words: [Word]) -> Text {
  vocabulary = if @style.has_figures {
    ["red", "2", "4", "24"]
  } else {
    ["red", "green", "blue", "black"]
  }

  words.map(word => vocabulary[word]).join(" ")
}

fn unsourced(label: Str, body: Str) -> Clause {
  Clause { label, body, source: Source { amendment: none, tag: "", pages: [] } }
}

// Returns a step's text, and what it says. A credit's clauses have no codes.
fn Draft.phrase(
  self,
  code: Code,
  number: Int?,
  words: Words,
  form: Form?,
) -> (Text, List<Instruction>) {
  label = number.map(n => if @style.is_numbered { "{n}." } else { "+" }) else ""
  body = @wording(words)
  match form {
    none => {
      mark = if @number is none { "" } else { mark_of(code) }
      written = "{mark}{label} {if code is :delete { body.upper_ascii() } else { body }}"
      (written, [Instruction { code, clause: unsourced(label, body) }])
    }
    some(:mention(name)) => {
      clause = unsourced(label, "{body} item {name}")
      ("/ADD/{label} {clause.body}", [Instruction { code: :add, clause }])
    }
    some(:change) => {
      clause = unsourced(label, "{body} i/o")
      ("/ADD/{label} {clause.body}", [Instruction { code: :add, clause }])
    }
    some(:later_line) => {
      clause = unsourced(label, body)
      ("{label} {body}", [Instruction { code: :add, clause, is_later_line: true }])
    }
    some(:delete_item(name)) => {
      removal = Instruction { code: :delete, clause: unsourced("{name}.", ""), name }
      ("/DELETE/ITEM {name}", [removal])
    }
    some(:delete_in(name)) => {
      removal = Instruction { code: :delete, clause: unsourced("", body), name }
      ("/DELETE/IN PARA {name}: {body}", [removal])
    }
    some(:to_read(name)) => {
      added = unsourced(if @style.is_numbered { label } else { "" }, body)
      written = "/ADD/CLAUSE NO. {name} TO READ: {added.label} {body}"
      (written, paired(name, unsourced("{name}.", ""), added))
    }
    some(:instead_of(name, old_words)) => {
      inside = if name is some(n) { "IN POINT {n} " } else { "" }
      removed = unsourced("", @wording(old_words))
      written = "/ADD/{inside}READ {body} INSTEAD OF {removed.body}"
      (written, paired(name.map(n => Int(n)), removed, unsourced("", body)))
    }
  }
}

fn paired(name: Int?, removed: Clause, added: Clause) -> List<Instruction> {
  [
    Instruction { code: :delete, clause: removed, name, is_paired: true },
    Instruction { code: :add, clause: added, is_paired: true },
  ]
}

// Writes a field of clauses, and returns what it says.
fn Draft.write_steps(
  edit self,
  tag: Str,
  steps: [(Code, Int?, Words, Form?)],
) -> List<Instruction> {
  // A line break between figures leaves a doubt, which places.tests covers.
  gap = if @layout.is_wrapped and not @style.has_figures { "\n" } else { " " }
  var instructions = List<Instruction>(), line_count = 0, can_continue = false
  for edit page in @pages { page += "\n:{tag}:" }
  for (code, number, words, form) in steps {
    (written, said) = if form is some(:later_line) and not (can_continue and number is not none) {
      @phrase(:add, number, words, none)
    } else {
      @phrase(code, number, words, form)
    }

    can_continue = said is [only] and only.code is not :delete and only.clause.label != ""
    (head, rest) = written.cut(' ')
    var pages = List<Int>()
    for line in "{head} {one_line(rest else "").replace(" ", gap)}".lines() {
      page = if line_count < @layout.page_break { 1 } else { 2 }
      @pages[page - 1] += "\n{line}"
      pages.push_unique(page)
      line_count += 1
    }

    source = Source { amendment: @number, tag, pages }
    for each in said {
      instructions.push(Instruction { ..each, clause: Clause { ..each.clause, source } })
    }
  }

  instructions
}

fn Draft.write_credit(edit self, issued: Issued) -> Credit {
  var credit = Credit { currency: @style.currency, units: 199 }
  no_form: Form? = none
  credit.fields["31D"] = [@write_line("31D", "270430", 1)]
  credit.fields["32B"] = [@write_line("32B", credit.currency.amount(credit.units), 1)]
  for (tag, clauses) in [("45A", issued.goods), ("46A", issued.documents)] {
    steps = List.filled_by(clauses.size, at => (Code.add, some(at + 1), clauses[at], no_form))
    credit.fields[tag] = @write_steps(tag, steps).map(instruction => instruction.clause)
  }

  credit
}

fn Draft.write_amendment(edit self, amendment: Amendment) -> List<Change> {
  var changes = List<Change>()
  if amendment.adjustment is some(adjustment) {
    (tag, units) = match adjustment {
      :increase(size) => ("32B", Int(size))
      :decrease(size) => ("33B", -Int(size))
    }

    changes.push(:adjust(units, @write_line(tag, @style.currency.amount(units.abs()), 1).source))
  }

  if amendment.tolerance is some((plus, minus)) {
    clause = @write_line("39A", "{plus.zero_pad(2)}/{minus.zero_pad(2)}", 2)
    changes.push(:set_tolerance(plus, minus, clause))
  }

  for (field, steps) in [("45", amendment.goods), ("46", amendment.documents)] {
    if steps.is_empty() { continue }
    parts = steps.map(step => (step.code, step.number.map(n => Int(n)), step.words, step.form))
    changes.push(:reword("{field}A", @write_steps("{field}B", parts)))
  }

  changes
}

fn passed_on(page: Str) -> Text { page.replace(":20:LC1", ":20:ADV9\n:21:NONREF") }

// Returns the pages that arrive, and the hold that they cause.
fn deliver(draft: Draft, delivery: Delivery) -> (List<Text>, HoldKind?) {
  (first, second) = (draft.page(1), draft.page(2))
  match delivery {
    :once => ([first, second], none)
    :twice => ([first, second, first, second], none)
    :through_two_banks => ([first, second, passed_on(first), passed_on(second)], none)
    :first_page_lost => ([second], :missing_page)
    :second_page_lost => ([first, first], :missing_page)
    :lost => ([], :not_received)
    :in_two_versions => ([first, second, "{second}\n:72Z:CORRECTED"], :conflicting_pages)
    :with_two_dates => ([first, second.replace(":30:270106", ":30:270108")], :conflicting_pages)
    :with_one_page_undated => ([first, second.replace("\n:30:270106", "")], none)
  }
}

fn as_plain(clause: CurrentClause) -> Clause {
  text = one_line(clause.text)
  label = clause.number.map(n => "{n}.") else if text.starts_with("+") { "+" } else { "" }
  revisions = clause.revisions.map(revision => {
    Revision { ..revision, removed: one_line(revision.removed), added: one_line(revision.added) }
  })

  Clause { label, body: text.trim_prefix(label).trim(), source: clause.source, revisions }
}

fn expect_terms(terms: Terms, credit: Credit) {
  expect terms.fields.map(field => field.tag) == credit.fields.keys().sorted()
  for field in terms.fields {
    expect credit.fields.get(field.tag) == field.clauses.map(as_plain)
  }

  expect credit.removed == terms.amendments.flat_map(outcome => {
    outcome.removed.map(clause => (Int(outcome.number), clause.tag, one_line(clause.text)))
  })

  amount = terms.key_terms.amount else panic("the amount wasn't interpreted")
  expect amount.currency == credit.currency.code
  expect amount.value == credit.currency.decimal(credit.units)
  expect amount.tolerance.map(range => (range.lowest, range.highest))
    == credit.tolerance.map(((plus, minus)) => {
      (lowest, highest) = plain.range(credit.units, plus, minus)
      (credit.currency.decimal(lowest), credit.currency.decimal(highest))
    })
}

fn expect_agreement(
  style: Style,
  issued: Issued,
  amendments: [Amendment],
  seed: Int,
  refused: [Int] = [],
) -> Terms {
  var original = Draft { number: none, style, layout: issued.layout }
  var credit = original.write_credit(issued), reasons = List<List<HoldKind>>()
  var messages: List<Text> = [original.page(1), original.page(2)]
  for at, amendment in amendments {
    var draft = Draft { number: at + 1, style, layout: amendment.layout }
    changes = draft.write_amendment(amendment)
    (pages, hold) = deliver(draft, amendment.delivery)
    messages.append(pages)
    if hold is not none { credit.behind = Set.of(["45A", "46A"]) }
    if refused.has(at + 1) {
      credit.leave_out(changes)
      reasons.push([])
    } else {
      reasons.push(if hold is some(kind) { [kind] } else { credit.amend(changes) })
    }
  }

  // Only a later amendment shows that one was lost.
  while reasons.last()?.first() == HoldKind.not_received { _ = reasons.pop() }

  terms = Terms.read(messages, refused)
  expect terms.amendments.size == reasons.size
  for at, outcome in terms.amendments {
    expect outcome.number == at + 1
    expect if outcome.hold is some(hold) { reasons[at].has(hold.kind) } else { reasons[at] == [] }
    expect (outcome.status is :refused) == refused.has(at + 1)
    expect (outcome.status is :held_back) == (reasons[at] != [])
  }

  expect_terms(terms, credit)
  expect Terms.read(messages[1..], refused) fails Refusal { kind: :missing_page, .. }

  var rng = random.new(u64.wrap(seed))
  messages.push(original.page(1 + rng.below(2)))
  rng.shuffle(edit messages)
  expect Terms.read(messages, refused.reversed() + refused) == terms
  terms
}

test "the terms agree with the model, in any order of messages" (
  style: Style,
  issued: Issued,
  amendments: Amendments,
  seed: Int,
) {
  _ = expect_agreement(style, issued, amendments, seed)
}

test "the terms agree with the model, whichever amendments are refused" (
  style: Style,
  issued: Issued,
  amendments: Amendments,
  is_refused: [Bool; 6],
  seed: Int,
) {
  var refused = List<Int>()
  for at, amendment in amendments {
    if is_refused[at] and amendment.delivery is not :lost { refused.push(at + 1) }
  }

  _ = expect_agreement(style, issued, amendments, seed, refused)
}

fn some_words(edit rng: random.Rng) -> Words {
  var words = List<Word>()
  for _ in 0..=rng.below(3) { words.push(rng.below(4)) }
  words
}

fn some_layout(edit rng: random.Rng) -> Layout {
  Layout { is_wrapped: rng.below(2) == 0, page_break: rng.below(5) }
}

fn some_steps(edit rng: random.Rng, count: Int) -> Steps {
  var steps = List<Step>()
  for _ in 0..count {
    code: Code = if rng.below(20) == 0 { :replace_all } else { [Code.add, :delete][rng.below(2)] }
    number: Number? = if rng.below(3) == 0 { 1 + rng.below(4) } else { none }
    steps.push(Step { code, number, words: some_words(edit rng) })
  }

  steps
}

fn some_amendment(edit rng: random.Rng) -> Amendment {
  size = u8(rng.below(200))
  adjustments: List<Adjustment?> = [none, :increase(size), :decrease(size)]
  Amendment {
    goods: some_steps(edit rng, rng.below(4) / 3),
    documents: some_steps(edit rng, rng.below(5)),
    adjustment: adjustments[rng.below(3)],
    tolerance: if rng.below(4) == 0 { (rng.below(100), rng.below(100)) } else { none },
    layout: some_layout(edit rng),
    delivery: Delivery.all.get(rng.below(24)) else :once,
  }
}

// Generated amendments are mostly held back, so this test checks that it reaches many that apply.
test "the terms agree with the model over many short credits" {
  var rng = random.new(1), holds = Set<HoldKind>(), revisions = List<Revision>()
  for seed in 0..3000 {
    style = Style {
      currency: Currency.all[seed % 3],
      is_numbered: seed % 2 == 0,
      has_figures: seed % 5 < 2,
    }

    goods = [some_words(edit rng)]
    documents = [some_words(edit rng), some_words(edit rng)]
    issued = Issued { goods, documents, layout: some_layout(edit rng) }
    var amendments = List<Amendment>()
    for _ in 0..4 { amendments.push(some_amendment(edit rng)) }

    terms = expect_agreement(style, issued, amendments, seed)
    holds.extend(terms.amendments.filter_map(outcome => outcome.hold?.kind))
    for field in terms.fields {
      for clause in field.clauses { revisions.extend(clause.revisions) }
    }
  }

  expect holds == Set.of(HoldKind.all.filter(kind => kind is not :cancellation | :earlier_left_out))
  expect revisions.count(revision => revision.source.tag == "46B") > 200
  expect revisions.count(revision => revision.source.tag == "33B") > 200
  expect revisions.count(revision => revision.source.pages == [1, 2]) > 20
}

fn some_form(edit rng: random.Rng) -> Form? {
  name: Number = 1 + rng.below(4)
  match rng.below(8) {
    0 => :delete_item(name)
    1 => :to_read(name)
    2 => :delete_in(name)
    3 => :instead_of(if rng.below(3) == 0 { none } else { name }, [rng.below(4)])
    4 => :mention(name)
    else => none
  }
}

fn some_naming_amendment(edit rng: random.Rng) -> Amendment {
  amendment = some_amendment(edit rng)
  var steps = List<Step>()
  for step in amendment.documents {
    steps.push(Step { ..step, words: [step.words[0]], form: some_form(edit rng) })
  }

  Amendment { ..amendment, documents: steps }
}

// One hold stops every later name in its field, so these credits have few amendments.
test "the terms agree with the model over many credits whose clauses are named" {
  var rng = random.new(2), holds = Set<HoldKind>(), applied = List<Form>()
  for seed in 0..4000 {
    style = Style { currency: :dollar, is_numbered: seed % 8 > 0, has_figures: seed % 5 < 2 }
    documents = [some_words(edit rng), some_words(edit rng), some_words(edit rng)]
    issued = Issued { goods: [some_words(edit rng)], documents, layout: some_layout(edit rng) }
    var amendments = List<Amendment>()
    for _ in 0..3 {
      amendments.push(Amendment { ..some_naming_amendment(edit rng), adjustment: none })
    }

    for at, outcome in expect_agreement(style, issued, amendments, seed).amendments {
      match outcome.hold {
        some(hold) => holds.add(hold.kind)
        none => applied.extend(amendments[at].documents.filter_map(step => step.form))
      }
    }
  }

  expect holds == Set.of(HoldKind.all.filter(kind => kind is not :cancellation | :bad_amount))
  expect applied.count(form => form is :delete_item(_)) > 50
  expect applied.count(form => form is :to_read(_)) > 50
  expect applied.count(form => form is :delete_in(_)) > 30
  expect applied.count(form => form is :instead_of(_, _)) > 30
}

// This checks that it reaches what may follow a refused amendment.
test "the terms agree with the model over many credits with a refused amendment" {
  var rng = random.new(3), next_outcomes = Map<Text, Int>()
  for seed in 0..2000 {
    style = Style { currency: :dollar, is_numbered: seed % 8 > 0, has_figures: seed % 5 < 2 }
    documents = [some_words(edit rng), some_words(edit rng), some_words(edit rng)]
    issued = Issued { goods: [some_words(edit rng)], documents, layout: some_layout(edit rng) }
    var amendments = List<Amendment>()
    for _ in 0..3 { amendments.push(some_naming_amendment(edit rng)) }

    at = rng.below(2)
    if amendments[at].delivery is :lost { continue }
    terms = expect_agreement(style, issued, amendments, seed, [at + 1])
    next = terms.amendments.get(at + 1) else continue
    next_outcomes.increment(next.hold?.kind.name else next.status.name)
  }

  for outcome in ["applied", "earlier_left_out", "wording_not_found"] {
    expect (next_outcomes.get(outcome) else 0) > 50
  }
}

// This checks that it reaches later lines and changes that apply, and others that are held back.
test "the terms agree with the model over many additions of several lines" {
  var rng = random.new(4), outcomes = Map<Text, Int>()
  for seed in 0..4000 {
    style = Style { currency: :dollar, is_numbered: seed % 2 == 0, has_figures: seed % 5 < 2 }
    documents = [some_words(edit rng), some_words(edit rng)]
    issued = Issued { goods: [some_words(edit rng)], documents, layout: some_layout(edit rng) }

    var steps = List<Step>()
    is_after_removal = rng.below(2) == 0
    if is_after_removal {
      steps.push(Step { code: :delete, number: 1, words: documents[0] })
    }

    forms: List<Form?> = [none, :later_line, :later_line, :change]
    for step in some_steps(edit rng, 2 + rng.below(2)) {
      steps.push(Step { ..step, number: 1 + rng.below(4), form: forms[rng.below(4)] })
    }

    amendment = Amendment { ..some_amendment(edit rng), goods: [], adjustment: none }
    amendments = [Amendment { ..amendment, documents: steps, delivery: :once }]
    outcome = expect_agreement(style, issued, amendments, seed).amendments[0]
    outcomes.increment(outcome.hold?.reason.cut_text(", which ").1 else outcome.status.name)
  }

  for outcome in [
    "applied",
    "is below a replacement, but isn't plainly a new clause",
    "would end up inside another clause",
    "reads like a change to another clause",
  ] {
    expect (outcomes.get(outcome) else 0) > 20
  }
}
