// Short ways for tests to build a desk.
import ./desk { Desk, StripId }
import ./level { Level }
import ./routing { Route, Tap }

pub fn id(desk: Desk, name: Str) -> StripId { desk.find(name) else panic("the test added {name}") }

pub fn ids(desk: Desk, names: Str) -> List<StripId> { names.words().map(name => id(desk, name)) }

pub fn names(desk: Desk, strips: [StripId]) -> Text { desk.names_of(strips).join(" ") }

pub fn connect(edit desk: Desk, source: Str, buses: Str) {
  desk.connect(id(desk, source), ids(desk, buses))
}

pub fn send(edit desk: Desk, source: Str, bus: Str, level: Level, tap: Tap) {
  desk.send(id(desk, source), id(desk, bus), Route { level, tap })
}

pub fn small_desk() -> Desk {
  var desk = Desk.new()
  desk.add(:track, ["Kick"])
  desk.add(:group, ["A", "B", "C"])
  desk.add(:main, ["Mains"])
  desk
}
