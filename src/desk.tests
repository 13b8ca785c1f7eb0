import ./helpers { connect, id, ids, names, send, small_desk }

test "a name is found in any case, and keeps its spelling" {
  var desk = small_desk()
  desk.add(:track, ["Flöte"])
  expect desk.name_of(id(desk, "FLÖTE")) == "Flöte"
  expect desk.find("Flote") is none
}

test "if one name is taken, none is added" {
  var desk = small_desk()
  expect desk.add(:aux, ["Wedge", "kick"]) fails :name_taken("kick")
  expect desk.add(:aux, ["Wedge", "WEDGE"]) fails :name_taken("WEDGE")
  expect names(desk, desk.ids()) == "Kick A B C Mains"
}

test "a strip starts unmuted at 0 dB, and has its own fader and mute" {
  var desk = small_desk()
  desk.set_fader(id(desk, "A"), :db(-6))
  desk.set_muted(id(desk, "A"), true)
  expect desk.strips.at(id(desk, "A")) is Strip { fader: :db(-6), is_muted: true, .. }
  expect desk.strips.at(id(desk, "B")) is Strip { fader: :db(0), is_muted: false, .. }
}

fn Desk.destinations(self, source: Str) -> Text { names(self, @buses_of(id(self, source))) }

test "a route that closes a loop is refused, with the way back" {
  var desk = small_desk()
  connect(edit desk, "A", "B")
  connect(edit desk, "B", "C")
  chain = ids(desk, "A B C")
  expect connect(edit desk, "C", "Mains A") fails routing.Feedback(found) and found.chain == chain
  expect connect(edit desk, "C", "C") fails routing.Feedback { chain: [_] }
  expect desk.destinations("C") == ""
}

test "two ways to one bus aren't a loop" {
  var desk = small_desk()
  connect(edit desk, "A", "C B")
  connect(edit desk, "B", "C")
  expect desk.destinations("A") == "B C" and desk.destinations("B") == "C"
}

test "a silent route still closes a loop, until it's removed" {
  var desk = small_desk()
  send(edit desk, "A", "B", :off, :pre)
  desk.set_muted(id(desk, "A"), true)
  expect connect(edit desk, "B", "A") fails routing.Feedback { .. }
  desk.disconnect(id(desk, "A"), [id(desk, "B")])
  connect(edit desk, "B", "A")
}

test "routing again keeps a send's settings" {
  var desk = small_desk()
  send(edit desk, "Kick", "A", :db(-6), :pre)
  connect(edit desk, "Kick", "A B")
  expect desk.routes.get(id(desk, "Kick"), id(desk, "A")) == Route { level: :db(-6), tap: :pre }
  expect desk.routes.get(id(desk, "Kick"), id(desk, "B")) == routing.plain
}

test "nothing feeds a track, and only a route that's there can be removed" {
  var desk = small_desk()
  expect connect(edit desk, "A", "B Kick") fails :not_a_bus(_)
  connect(edit desk, "A", "C")
  expect desk.disconnect(id(desk, "A"), ids(desk, "C B")) fails :not_routed(_, _)
  expect desk.destinations("A") == "C"
}

test "every route that's named is removed, and no other" {
  var desk = small_desk()
  connect(edit desk, "Kick", "A B C Mains")
  connect(edit desk, "A", "B C")
  desk.disconnect(id(desk, "Kick"), ids(desk, "Mains A C"))
  expect desk.destinations("Kick") == "B" and desk.destinations("A") == "B C"
}

test "every bus that's left out loses its route, and a send that's kept isn't changed" {
  var desk = small_desk()
  connect(edit desk, "Kick", "A C")
  send(edit desk, "Kick", "B", :db(-6), :pre)
  connect(edit desk, "A", "C")
  desk.connect_only(id(desk, "Kick"), ids(desk, "B Mains"))
  expect desk.destinations("Kick") == "B Mains" and desk.destinations("A") == "C"
  expect desk.routes.get(id(desk, "Kick"), id(desk, "B")) == Route { level: :db(-6), tap: :pre }
  desk.connect_only(id(desk, "Kick"), [])
  expect desk.destinations("Kick") == ""
}

test "a deletion keeps the order, and a new strip with the old name has no routes" {
  var desk = small_desk()
  connect(edit desk, "Kick", "A B C")
  connect(edit desk, "A", "Mains")
  desk.remove(id(desk, "A"))
  desk.add(:group, ["A"])
  expect names(desk, desk.ids()) == "Kick B C Mains A"
  expect desk.destinations("Kick") == "B C" and desk.destinations("A") == ""
}

fn copy_mix(edit desk: Desk, original: Str, target: Str) {
  desk.copy_mix(id(desk, original), id(desk, target))
}

fn Desk.feeders(self, bus: Str) -> Text { names(self, @feeders_of(id(self, bus))) }

test "a copy replaces a bus's mix, even if the other bus was in it" {
  var desk = small_desk()
  send(edit desk, "Kick", "B", :off, :pre)
  connect(edit desk, "A", "B")
  connect(edit desk, "Kick", "C")
  connect(edit desk, "B", "C")
  connect(edit desk, "C", "Mains")
  copy_mix(edit desk, "B", "C")
  expect desk.feeders("C") == "Kick A" and desk.feeders("B") == "Kick A"
  expect desk.routes.get(id(desk, "Kick"), id(desk, "C")) == Route { level: :off, tap: :pre }
  expect desk.routes.get(id(desk, "A"), id(desk, "C")) == routing.plain
  expect desk.destinations("C") == "Mains"
}

test "a copy needs two buses, and a mix to copy" {
  var desk = small_desk()
  connect(edit desk, "Kick", "A")
  expect copy_mix(edit desk, "Kick", "A") fails :not_a_bus(_)
  expect copy_mix(edit desk, "A", "Kick") fails :not_a_bus(_)
  expect copy_mix(edit desk, "A", "A") fails :same_bus(_)
  expect copy_mix(edit desk, "B", "A") fails :not_fed(_)
  expect desk.feeders("A") == "Kick"
}

test "a copy to a bus that leads to the other is refused whole, with the way back" {
  var desk = small_desk()
  connect(edit desk, "Kick", "Mains")
  connect(edit desk, "A", "B")
  send(edit desk, "B", "C", :off, :pre)
  connect(edit desk, "C", "Mains")
  (target, way_back) = each(("B", "B C"), ("C", "C"))
  chain = ids(desk, way_back)
  expect copy_mix(edit desk, "Mains", target) fails routing.Feedback(found) and found.chain == chain
  expect desk.feeders("B") == "A" and desk.feeders("C") == "B"
}
