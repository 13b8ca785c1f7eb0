// Reads a line as a command, and looks up its names on the desk.
import unicode
import extra/fuzzy
import ./change { Change }
import ./comment
import ./desk { Desk, Kind, StripId }
import ./level { Level }
import ./lines
import ./refused { Refused }
import ./routing { Tap }

pub table Verb | operands: Str                  | summary: Str {
  add          | "track|group|aux|main NAME..." | "add tracks, subgroups, monitor mixes or mains"
  fader        | "NAME DB"                      | "set a fader, as in -6, +2.5 or -inf"
  mute         | "NAME"                         | "mute a track or a bus"
  unmute       | "NAME"                         | "unmute it"
  route        | "SOURCE [BUS...]"              | "route post-fader at 0 dB, or tick buses in a list"
  send         | "SOURCE BUS DB [pre|post]"     | "set a send, before or after the fader"
  unroute      | "SOURCE BUS..."                | "remove routes or sends"
  copy         | "FROM TO"                      | "give the bus TO the mix that FROM has"
  delete       | "NAME"                         | "delete a track or a bus, and its routes"
  undo         | ""                             | "take back the last change"
  gains        | "[OUTPUT...]"                  | "print each output's gain from every track"
  show         | ""                             | "print the commands that rebuild this desk"
  help         | ""                             | "list the commands"
  quit         | ""                             | "leave"
}

pub type Command =
  | change(Change)
  | tick_buses(source: StripId)
  | undo
  | gains(outputs: List<StripId>)
  | show
  | help
  | quit

// Returns none for a blank line or a comment.
pub fn parse(desk: Desk, line: [u8]) -> Command? {
  text = comment.strip(line).utf8() else fail Refused { message: "the line isn't UTF-8" }
  if unicode.trim(text).chars.any(c => lines.is_other_break(c)) {
    fail Refused { message: "a command can't have a line break inside it" }
  }

  words = unicode.words(text)
  first = try words.first()
  verb = Verb.from_name(first.lower_ascii())
    else fail Refused { message: "there's no command \"{first}\"; try help" }

  match (verb, words[1..]) {
    (:route, [source]) => :tick_buses(find(desk, source))
    (:undo, []) => :undo
    (:gains, []) => :gains(desk.outputs())
    (:gains, _) => :gains(words[1..].map(name => find_output(desk, name)))
    (:show, []) => :show
    (:help, []) => :help
    (:quit, []) => :quit
    else => :change(parse_change(desk, verb, words[1..]))
  }
}

// Returns a command's words as they were typed, with single spaces and no comment.
pub fn words_of(line: [u8]) -> Text { unicode.words(comment.strip(line).utf8_lossy()).join(" ") }

fn parse_change(desk: Desk, verb: Verb, operands: [Str]) -> Change {
  match (verb, operands) {
    (:add, [kind, _, ..]) => :add(parse_kind(kind), operands[1..].map(word => parse_new_name(word)))
    (:fader, [name, db]) => :set_fader(find(desk, name), parse_level(db))
    (:mute, [name]) => :set_muted(find(desk, name), true)
    (:unmute, [name]) => :set_muted(find(desk, name), false)
    (:route, [source, _, ..]) => :route(find(desk, source), find_all(desk, operands[1..]))
    (:send, [source, bus, db]) => :send(find(desk, source), find(desk, bus), parse_level(db), none)
    (:send, [source, bus, db, tap]) =>
      :send(find(desk, source), find(desk, bus), parse_level(db), parse_tap(tap))
    (:unroute, [source, _, ..]) => :unroute(find(desk, source), find_all(desk, operands[1..]))
    (:copy, [from, to]) => :copy_mix(find(desk, from), find(desk, to))
    (:delete, [name]) => :delete(find(desk, name))
    else => fail Refused { message: "usage: {verb.usage()}" }
  }
}

pub fn Verb.usage(self) -> Text { "{@name} {@operands}".trim_end() }

// A name that's nearly right is only suggested, since a guess could change the wrong channel.
fn find(desk: Desk, name: Str) -> StripId {
  if desk.find(name) is some(id) { return id }
  hint = match best_matches(name, desk.names_of(desk.ids())) {
    [best, ..] => "; did you mean {best}?"
    [] => ""
  }

  fail Refused { message: "nothing is named \"{name}\"{hint}" }
}

// Returns the choices that match a partly typed word, whatever its case, with the best first.
pub fn best_matches(typed: Str, choices: [Text]) -> List<Text> {
  fuzzy.query(unicode.lower(typed)).best_match_indexes(choices, choices.size).map(at => choices[at])
}

// A name that's repeated counts once.
fn find_all(desk: Desk, names: [Str]) -> List<StripId> {
  Set.of(names.map(name => find(desk, name))).keys()
}

fn find_output(desk: Desk, name: Str) -> StripId {
  id = find(desk, name)
  strip = desk.strips.at(id)
  if not strip.kind.is_output {
    fail Refused { message: "{strip.name} is a {strip.kind}; the outputs are the auxes and mains" }
  }

  id
}

fn parse_new_name(word: Str) -> Text {
  if word.starts_with("#") { fail Refused { message: "a name can't begin with #" } }
  if word.starts_with("\"") or word.starts_with("'") {
    fail Refused { message: "a name is one word, without quotes" }
  }

  if word.chars.any(c => c.is_unsafe_to_print()) {
    fail Refused { message: "a name can't have control characters" }
  }

  word
}

fn parse_kind(word: Str) -> Kind {
  Kind.from_name(word.lower_ascii()) else fail Refused { message: "usage: {Verb.add.usage()}" }
}

fn parse_tap(word: Str) -> Tap {
  Tap.from_name(word.lower_ascii()) else fail Refused { message: "usage: {Verb.send.usage()}" }
}

fn parse_level(word: Str) -> Level {
  level.parse(word) else fail Refused {
    message: "\"{word}\" isn't a level; give -inf, or dB from -1000 to +1000 in steps of 0.01",
  }
}
