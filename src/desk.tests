fn Desk.id(self, name: Str) -> StripId { @find(name) else panic("the test added {name}") }

fn Desk.names(self) -> Text { @ids().map(id => @name_of(id)).join(" ") }

fn small_desk() -> Desk {
  var desk = Desk.new()
  desk.add(:track, ["Kick"])
  desk.add(:group, ["A", "B", "C"])
  desk.add(:main, ["Mains"])
  desk
}

test "a name is found in any case, and keeps its spelling" {
  var desk = small_desk()
  desk.add(:track, ["Flöte"])
  expect desk.name_of(desk.id("FLÖTE")) == "Flöte"
  expect desk.find("Flote") is none
}

test "if one name is taken, none is added" {
  var desk = small_desk()
  expect desk.add(:aux, ["Wedge", "kick"]) fails :name_taken("kick")
  expect desk.add(:aux, ["Wedge", "WEDGE"]) fails :name_taken("WEDGE")
  expect desk.names() == "Kick A B C Mains"
}

test "a strip starts unmuted at 0 dB, and has its own fader and mute" {
  var desk = small_desk()
  desk.set_fader(desk.id("A"), :db(-6))
  desk.set_muted(desk.id("A"), true)
  expect desk.strips.at(desk.id("A")) is Strip { fader: :db(-6), is_muted: true, .. }
  expect desk.strips.at(desk.id("B")) is Strip { fader: :db(0), is_muted: false, .. }
}
