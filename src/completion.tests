import ./helpers { connect, small_desk }

fn offered(typed: Str) -> Text {
  var desk = small_desk()
  desk.add(:track, ["LeadVox", "Vox"])
  connect(edit desk, "Kick", "B Mains")
  complete(desk, typed).candidates.join(" ")
}

test "each position offers only what fits there" {
  expect offered("unm") == "unmute"
  expect offered("undo") == "undo" and offered("undo ") == ""
  expect offered("add ") == "track group aux main"
  expect offered("mute ") == "Kick A B C Mains LeadVox Vox"
  expect offered("route A C ") == "B Mains"
  expect offered("send Kick ") == "A B C Mains"
  expect offered("send Kick A -6 ") == "pre post"
  expect offered("unroute kick ") == "B Mains"
  expect offered("gains ") == "Mains"
  expect offered(each("add track ", "fader Kick ", "unroute Nobody ", "solo ")) == ""
}

test "copy is offered, and then a bus for each of its two names" {
  expect offered("cop") == "copy"
  expect offered("copy ") == "A B C Mains"
  expect offered("COPY b ") == "A C Mains"
  expect offered("copy A B ") == ""
}

test "names are ranked against any of their letters, in either case" {
  expect offered("fader VX") == "Vox LeadVox"
  expect offered("mute Kick\nfader lv") == "LeadVox"
}

test "only the word at the cursor is replaced" {
  expect complete(small_desk(), "route Flöte ma").start == "route Flöte ".size
}

test "nothing is offered inside a comment" (verb: Verb, note: Text) {
  var desk = small_desk()
  desk.add(:aux, ["F#"])
  operands = each("", "Kick ", "Kick A ")
  typed = each("#", "# ", "# m", "# {note.replace("\n", " ")}")
  expect complete(desk, "{verb} {operands}{typed}").candidates == []
}

test "a # in a name, or a comment on an earlier line, doesn't stop completion" {
  var desk = small_desk()
  desk.add(:track, ["Tom#2"])
  typed = each("mute Tom#", "mute #2", "mute Kick # for now\nmute to")
  expect complete(desk, typed).candidates == ["Tom#2"]
}

test "any text can be completed" (verb: Verb, rest: Text) {
  typed = "{verb} {rest}"
  expect typed.slice(0, complete(small_desk(), typed).start) is not none
}
