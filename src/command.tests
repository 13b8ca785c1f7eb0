import ./helpers { id, ids, small_desk }

fn refusal(line: Str) -> Text {
  desk = small_desk()
  _ = parse(desk, line) catch e { return e.message }
  "accepted"
}

test "words are read in any case and with any spacing" {
  desk = small_desk()
  expect parse(desk, " SEND\tkick  a -6dB Pre ")
    == :change(:send(id(desk, "Kick"), id(desk, "A"), :db(-6), :pre))
  expect parse(desk, "add Aux Wedge IEM") == :change(:add(:aux, ["Wedge", "IEM"]))
  expect parse(desk, "route Kick B A b") == :change(:route(id(desk, "Kick"), ids(desk, "B A")))
  expect parse(desk, "gains") == :gains(ids(desk, "Mains"))
}

test "blank lines and comments are no command" {
  expect parse(small_desk(), each("", "  ", "# mute Kick", " #note")) is none
}

test "a # that's joined to a later word starts no comment" (drawn: Text) {
  rest = unicode.words(drawn).first() else "2"
  expect refusal("mute Kick #{rest}") == "usage: mute NAME"
  expect refusal("mute Kick {rest}#") == "usage: mute NAME"
  expect refusal("add track Vox #{rest}") == "a name can't begin with #"
}

test "a mistake is explained" {
  expect refusal("solo Kick") == `there's no command "solo"; try help`
  expect refusal("fader Kick") == "usage: fader NAME DB"
  expect refusal("quit now") == "usage: quit"
  expect refusal(each("add Vox", "add lead Vox")) == "usage: add track|group|aux|main NAME..."
  expect refusal("send Kick A 0 before") == "usage: send SOURCE BUS DB [pre|post]"
  expect refusal("fader Kick loud").starts_with(`"loud" isn't a level`)
  expect refusal("gains A") == "A is a group; the outputs are the auxes and mains"
  expect refusal("add track a\u{1b}[2J") == "a name can't have control characters"
}

// Keeps the characters that a name may have after its first.
fn name_letters(drawn: Text) -> Text {
  drawn.char_list()
    .filter(c => not c.is_space() and not c.is_unsafe_to_print())
    .map(c => "{c}")
    .join("")
}

test "no quoted text becomes a name, wherever it is in an add" (kind: Kind, quoted: Text) {
  quote = each("\"", "'")
  (before, after) = each(("", ""), ("Kick2 ", ""), ("", " Snare"))
  closing = each(quote, "")
  line = "add {kind} {before}{quote}{quoted}{closing}{after}"
  words = unicode.trim(comment.strip(line).utf8_lossy())
  is_broken = ["\u{b}", "\u{c}", "\u{85}", "\u{2028}", "\u{2029}"].any(gap => words.contains(gap))
  expect refusal(line)
    == if is_broken {
      "a command can't have a line break inside it"
    } else {
      "a name is one word, without quotes"
    }
}

test "any other word is a name, just as it's spelled" (first: Char, rest: Text) {
  name = name_letters("{first}{each("", "#", "\"", "'")}{rest}")
  if name.get(0) is some(byte) and byte is not '#' | '"' | '\'' {
    expect parse(small_desk(), "add track {name}") == :change(:add(:track, [name]))
  }
}

test "part of a name is never taken for the name" {
  expect refusal("mute MNS") == `nothing is named "MNS"; did you mean Mains?`
  expect refusal("mute Vox") == `nothing is named "Vox"`
}

test "any words after a verb are read or refused" (verb: Verb, words: List<Text>) {
  _ = refusal("{verb} {words.join(" ")}")
}
