fn Desk.id(self, name: Str) -> StripId { @find(name) else panic("the test added {name}") }

fn Desk.names(self) -> Text { @ids().map(id => @name_of(id)).join(" ") }

fn small_desk() -> Desk {
  var desk = Desk.new()
  desk.add(:track, ["Kick"])
  desk.add(:group, ["A", "B", "C"])
  desk.add(:main, ["Mains"])
  desk
}

test "a name is found in any case, and keeps its spelling" {
  var desk = small_desk()
  desk.add(:track, ["Flöte"])
  expect desk.name_of(desk.id("FLÖTE")) == "Flöte"
  expect desk.find("Flote") is none
}

test "if one name is taken, none is added" {
  var desk = small_desk()
  expect desk.add(:aux, ["Wedge", "kick"]) fails :name_taken("kick")
  expect desk.add(:aux, ["Wedge", "WEDGE"]) fails :name_taken("WEDGE")
  expect desk.names() == "Kick A B C Mains"
}

test "a strip starts unmuted at 0 dB, and has its own fader and mute" {
  var desk = small_desk()
  desk.set_fader(desk.id("A"), :db(-6))
  desk.set_muted(desk.id("A"), true)
  expect desk.strips.at(desk.id("A")) is Strip { fader: :db(-6), is_muted: true, .. }
  expect desk.strips.at(desk.id("B")) is Strip { fader: :db(0), is_muted: false, .. }
}

fn Desk.route(edit self, source: Str, buses: Str) {
  @connect(@id(source), buses.words().map(bus => @id(bus)))
}

fn Desk.fed_by(self, source: Str) -> Text {
  @buses_of(@id(source)).map(id => @name_of(id)).join(" ")
}

test "a route that closes a loop is refused, with the way back" {
  var desk = small_desk()
  desk.route("A", "B")
  desk.route("B", "C")
  chain = ["A", "B", "C"].map(name => desk.id(name))
  expect desk.route("C", "Mains A") fails routing.Feedback(found) and found.chain == chain
  expect desk.route("C", "C") fails routing.Feedback { chain: [_] }
  expect desk.fed_by("C") == ""
}

test "two ways to one bus aren't a loop" {
  var desk = small_desk()
  desk.route("A", "C B")
  desk.route("B", "C")
  expect desk.fed_by("A") == "B C" and desk.fed_by("B") == "C"
}

test "a silent route still closes a loop, until it's removed" {
  var desk = small_desk()
  desk.send(desk.id("A"), desk.id("B"), Route { level: :off, tap: :pre })
  desk.set_muted(desk.id("A"), true)
  expect desk.route("B", "A") fails routing.Feedback { .. }
  desk.disconnect(desk.id("A"), [desk.id("B")])
  desk.route("B", "A")
}

test "routing again keeps a send's settings" {
  var desk = small_desk()
  send = Route { level: :db(-6), tap: :pre }
  desk.send(desk.id("Kick"), desk.id("A"), send)
  desk.route("Kick", "A B")
  expect desk.routes.get(desk.id("Kick"), desk.id("A")) == send
  expect desk.routes.get(desk.id("Kick"), desk.id("B")) == routing.plain
}

test "nothing feeds a track, and only a route that's there can be removed" {
  var desk = small_desk()
  expect desk.route("A", "B Kick") fails :not_a_bus(_)
  desk.route("A", "C")
  expect desk.disconnect(desk.id("A"), [desk.id("C"), desk.id("B")]) fails :not_routed(_, _)
  expect desk.fed_by("A") == "C"
}
