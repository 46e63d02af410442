import ./hold { HoldKind }
import ./joining { join_pages }
import ./page { read_page }

fn fields_of(text: Str) -> List<Field> { join_pages([read_page(":20:LC1\n{text}")]) }

fn issued() -> InForce {
  InForce.issued(
    fields_of(":32B:USD100,10\n:41D:ANY BANK\n:44D:IN MARCH\n:46A:+A B\n+B\n:72Z:CALL US")
  )
}

fn in_force_after(text: Str) -> InForce {
  var credit = issued()
  _ = amend(edit credit, read_changes(fields_of(text), 1, credit))
  credit
}

test "a field is replaced along with its alternatives, and the rest stay" {
  credit = in_force_after(":41A:DEMOETAA\n:44C:270331\n:47B:/ADD/+C")
  expect credit.terms.map(term => term.tag).sorted() == ["32B", "41A", "44C", "46A", "47A", "72Z"]
  expect credit.text("44C") == "270331"
  expect credit.clauses("44C")[0].source == Source { amendment: 1, tag: "44C", pages: [1] }
  expect credit.clauses("46A") == issued().clauses("46A")
}

test "the amount goes up and down exactly" {
  expect in_force_after(":32B:USD0,2").text("32B") == "USD100,30"
  source = Source { amendment: 1, tag: "33B", pages: [1] }
  expect in_force_after(":33B:USD100,").clauses("32B")[0].revisions
    == [Revision { source, removed: "USD100,10", added: "USD0,10" }]
}

test "remarks and references change no term" {
  expect in_force_after(":22A:ISSU\n:31C:270104\n:52A:DEMODEHH\n:71N:APPL\n:72Z:THANKS") == issued()
}

test "one bad part holds back the whole amendment" {
  (part, kind) = each(
    (":46B:/DELETE/B", HoldKind.wording_ambiguous),
    (":46B:/DELETE/A\n/DELETE/Z", HoldKind.wording_not_found),
    (":47B:/DELETE/A", HoldKind.wording_not_found),
    (":46A:+NO INSTRUCTION", HoldKind.unclear),
    (":79:PLEASE READ A AS Z", HoldKind.unclear),
    (":44E:", HoldKind.unclear),
    (":33B:USD100,11", HoldKind.bad_amount),
    (":32B:EUR1,", HoldKind.bad_amount),
    (":32B:USD1.5", HoldKind.bad_amount),
    (":32B:USD9999999999999999,", HoldKind.bad_amount),
    (":32B:USD1,\n:33B:USD1,", HoldKind.bad_amount),
    (":23S:CANCEL", HoldKind.cancellation),
  )
  var credit = issued(), held: HoldKind? = none
  fields = fields_of(":44C:270331\n:45B:/ADD/COFFEE\n{part}")
  _ = amend(edit credit, read_changes(fields, 1, credit)) catch hold { held = hold.kind }
  expect held == kind
  expect credit == issued()
}
