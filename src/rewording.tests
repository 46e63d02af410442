import ./page { read_page }

fn rewording(text: Str) -> Rewording {
  Rewording.read(read_page(":46B:{text}\n:20:LC1").fields[0], 1, [])
}

fn removed_by(step: Step) -> Text {
  if step.removed?.target is some(:in_field(wording)) { wording.text() } else { "" }
}

// Writes each step as removed>added.
fn steps(text: Str) -> List<Text> {
  rewording(text).steps.map(step => "{removed_by(step)}>{step.added?.text() else ""}")
}

fn why_unreadable(text: Str) -> Text {
  _ = rewording(text) catch Hold(hold) { return hold.reason }
  "it was read"
}

test "each clause of an instruction is a step" {
  expect steps("/ADD/\n+A\nMORE\n+B") == [">+A\nMORE", ">+B"]
  expect steps("/DELETE/ 2. A\n5. B") == ["2. A>", "5. B>"]
  expect steps("/ADD/NAME/ADD/TEL") == [">NAME/ADD/TEL"]
  expect steps("/ADD/DO NOT DELETE OR REPAIR/REPLACE") == [">DO NOT DELETE OR REPAIR/REPLACE"]
}

test "an addition straight after a lone removal is its replacement" {
  expect steps("/DELETE/A\n/ADD/B\n/delete/C /ADD/+D\n+E") == ["A>B", "C>+D", ">+E"]
  expect steps("/DELETE/A\n/DELETE/B\n/ADD/C\n/ADD/D") == ["A>", "B>", ">C", ">D"]
  expect steps("/ADD/A\n  /DELETE/B") == [">A", "B>"]
}

test "/REPALL/ comes first, and only additions may follow it" {
  expect rewording("/REPALL/+A\n/ADD/+B").replaces_all
  expect steps("/REPALL/+A\n/ADD/+B") == [">+A", ">+B"]
  expect why_unreadable(each("/ADD/A\n/REPALL/B", "/REPALL/A\n/DELETE/B", "/REPALL/A\n/REPALL/B"))
    == "field 46B mixes /REPALL/ with other instructions"
}

test "instructions that can't be followed hold the amendment back" {
  expect why_unreadable("ITEM 3 TO READ X")
    == "field 46B doesn't begin with /ADD/, /DELETE/ or /REPALL/"
  expect why_unreadable("/DELETE/\n/ADD/A") == "field 46B has no wording after /DELETE/"
  expect why_unreadable("/ADD/A\n/REPLACE/B")
    == `field 46B has an unknown instruction, "/REPLACE/B"`
}

test "a removal that's run into an addition isn't taken for wording to add" {
  rest = each(
    "./DELETE/FUMIGATION",
    "\n+/DELETE/FUMIGATION",
    "\n/DELETE FUMIGATION",
    "\nDELETE/FUMIGATION",
    "\n/REPLACE ALL/X",
  )
  expect why_unreadable("/ADD/+PHYTOSANITARY CERTIFICATE{rest}")
    == "field 46B has what may be an instruction inside the wording that it adds"
}

test "however a code is run in, spaced or wrapped, it's never added as wording" (gaps: [u8; 7]) {
  var code = "/"
  for at, letter in each("DELETE/", "REPALL/", "delete/").char_list() {
    code += ["", "", "", " ", "\n"][gaps[at] % 5] + "{letter}"
  }

  text = "{each("/ADD/", "/REPALL/", "/DELETE/C\n/ADD/")}A{each("", ".", " ", "\n", "\n+", "\n2.")}"
  read = rewording("{text}{code}B") catch Hold(_) { return }
  expect read.steps.last().map(removed_by) == "B"
  expect not read.steps.any(step => step.added?.body.contains("/") == true)
}
