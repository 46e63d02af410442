// Damages the sample messages. Each call has to give terms or an error, and never panic.

import random
import ../credit { terms_json, terms_sheet }

const samples: [(Str, Str)] = embed "../samples/"

const scraps =
  "|\n|\n+|\n1.|\n(2)|é|ቡ| | é|/ADD/|\n/DELETE/|\n/REPALL/|\n:46B:|\n:32B:|\n-}|,|.|-|/|9| COPIES"

fn damaged(message: Str, edit rng: random.Rng) -> Text {
  choices = scraps.split('|').list()
  before = message.first_bytes(rng.below(message.size + 1))
  rest = message[before.size..]
  before + choices[rng.below(choices.size)] + rest[rest.first_bytes(rng.below(4)).size..]
}

test "a damaged message gives terms or an error" {
  whole = samples.filter(sample => sample.0.ends_with(".txt")).map(sample => Text(sample.1))
  var rng = random.new(1), read = 0
  for _ in 0..2000 {
    var messages = copy whole
    for _ in 0..3 {
      at = rng.below(messages.size)
      messages[at] = damaged(messages[at], edit rng)
    }

    sheet = terms_sheet(messages) catch _ { continue }
    expect sheet.starts_with("Letter of credit ") and terms_json(messages).starts_with("\{")
    read += 1
  }

  expect read > 500
}

test "no wording in a credit or an amendment panics" (issued: Text, removed: Text, added: Text) {
  _ = terms_sheet([
    ":20:LC1\n:31D:{added}\n:32B:{removed}\n:46A:{issued} {removed}",
    ":20:LC1\n:26E:1\n:46B:/DELETE/{removed}\n/ADD/{added}",
  ]) catch _ {
    return
  }
}

test "a line that's put anywhere in a message reaches the sheet, or the message is unreadable" {
  whole = samples.filter(sample => sample.0.ends_with(".txt"))
  (name, message) = whole[each(0..whole.size)]
  var lines = message.lines().map(line => Text(line))
  lines.insert(each(1..lines.size), each("STRAY", ":31d:STRAY", " :30:STRAY"))

  // Another amendment could rightly take the line away.
  others = whole.filter(sample => sample.0.starts_with("credit") and sample.0 != name)
  sheet = terms_sheet(others.map(sample => Text(sample.1)) + [lines.join("\n")]) catch _ { return }
  expect sheet.contains("STRAY")
}
