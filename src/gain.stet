// The gain along one path. Throughout, a gain of none is silence.
import ./desk { Desk, Strip, StripId, has_set_fader }
import ./level { Db, Level }
import ./routing { Route }

// Returns the gain from a strip's input to just after its fader.
pub fn after_fader(strip: Strip) -> Db? {
  if strip.is_muted { return none }
  :db(fader) = strip.fader else return none
  fader
}

// Returns the gain from a strip's input to the input of the bus that this route of its feeds.
pub fn through_route(source: Strip, route: Route) -> Db? {
  :db(send) = route.level else return none
  match route.tap {
    :pre => if source.is_muted { none } else { send }
    :post => (try after_fader(source)) + send
  }
}

// Returns the gain from the input of the path's first strip to just after the fader of its last.
pub fn along(desk: Desk, path: [StripId]) -> Db? {
  require path.size >= 1
  claim (result is none) == any at in 0..path.size { is_cut(desk, path, at) }
  claim (result is not none) == is_heard(desk, path, path[0], path[path.size - 1])
  claim if result is some(gain) {
    gain.units == range_list(0, path.size).sum(at => hundredths_added(desk, path, at))
  }

  // Nothing is heard through a mute, even by a pre-fader send, or through a send at minus infinity.
  claim if result is not none {
    every id in path { desk.strips.get(id) is some(strip) and not strip.is_muted }
      and every at in 1..path.size {
        desk.routes.get(path[at - 1], path[at]) is some(route) and route.level is not :off
      }
  }

  var total: Db = 0
  for at, id in path {
    // So far the path is heard, and `total` is the sum of its gains.
    invariant every done in 0..at { not is_cut(desk, path, done) }
    invariant total.units == range_list(0, at).sum(done => hundredths_added(desk, path, done))

    strip = desk.strips.at(id)
    total += try if at + 1 < path.size {
      through_route(strip, desk.routes.at(id, path[at + 1]))
    } else {
      after_fader(strip)
    }
  }

  total
}

// True if the path runs from `source` to `output` by the desk's routes, and nothing silences it.
pub spec fn is_heard(desk: Desk, path: [StripId], source: StripId, output: StripId) -> Bool {
  path.size >= 1
    and path[0] == source
    and path[path.size - 1] == output
    and is_open_after_fader(desk, output)
    and every at in 1..path.size { is_open(desk, path[at - 1], path[at]) }
}

// True if there's a route from `source` to `bus`, and a signal gets through it.
pub spec fn is_open(desk: Desk, source: StripId, bus: StripId) -> Bool {
  strip = desk.strips.get(source) else return false
  route = desk.routes.get(source, bus) else return false
  not strip.is_muted and route.level is not :off and (route.tap is :pre or strip.fader is not :off)
}

pub spec fn is_open_after_fader(desk: Desk, id: StripId) -> Bool {
  desk.strips.get(id) is some(strip) and not strip.is_muted and strip.fader is not :off
}

// The gain of an open route, in hundredths of a dB. Only a post-fader one includes the fader.
pub spec fn hundredths_through(desk: Desk, source: StripId, bus: StripId) -> Int {
  route = desk.routes.get(source, bus) else return 0
  hundredths(route.level) + if route.tap is :post { hundredths_at_fader(desk, source) } else { 0 }
}

pub spec fn hundredths_at_fader(desk: Desk, id: StripId) -> Int {
  if desk.strips.get(id) is some(strip) { hundredths(strip.fader) } else { 0 }
}

// The route by which the path leaves this position. The last strip is heard after its fader.
spec fn way_out(desk: Desk, path: [StripId], at: Int) -> Route? {
  if 0 <= at < path.size - 1 { desk.routes.get(path[at], path[at + 1]) } else { routing.plain }
}

spec fn is_cut(desk: Desk, path: [StripId], at: Int) -> Bool {
  id = path.get(at) else return true
  strip = desk.strips.get(id) else return true
  route = way_out(desk, path, at) else return true
  strip.is_muted or route.level is :off or (route.tap is :post and strip.fader is :off)
}

spec fn hundredths(setting: Level) -> Int {
  if setting is :db(db) { db.units } else { 0 }
}

spec fn hundredths_added(desk: Desk, path: [StripId], at: Int) -> Int {
  id = path.get(at) else return 0
  strip = desk.strips.get(id) else return 0
  route = way_out(desk, path, at) else return 0
  hundredths(route.level) + if route.tap is :post { hundredths(strip.fader) } else { 0 }
}

// Pulling a fader down, even all the way, never changes what the musicians hear by a pre-fader
// send.
pub proof fn pre_fader_send_ignores_the_fader(source: Strip, send: Level, fader: Level) {
  spec route = Route { level: send, tap: :pre }
  claim through_route(Strip { ..source, fader }, route) == through_route(source, route)
}

// A post-fader send moves by just as much as its fader does.
pub proof fn post_fader_send_follows_the_fader(source: Strip, send: Level, fader: level.Setting) {
  spec route = Route { level: send, tap: :post }
  claim if source.fader is :db(was) and through_route(source, route) is some(gain) {
    through_route(Strip { ..source, fader: :db(fader) }, route) == gain + (fader - was)
  }

  claim through_route(Strip { ..source, fader: :off }, route) is none
}

// Moving a fader, even to minus infinity, changes no path but those that leave it after the fader.
pub proof fn other_paths_ignore_the_fader(
  was: Desk,
  now: Desk,
  id: StripId,
  fader: Level,
  path: [StripId],
) {
  require has_set_fader(was, now, id, fader), path.size >= 1
  require every at in 0..path.size { path[at] != id or way_out(was, path, at)?.tap == :pre }
  claim if along(was, path) returns gain and along(now, path) returns moved { moved == gain }

  prove every at in 0..path.size {
    is_cut(now, path, at) == is_cut(was, path, at)
      and hundredths_added(now, path, at) == hundredths_added(was, path, at)
  }
}

// A path that leaves a strip after its fader moves by just as much as that fader does.
pub proof fn a_path_follows_its_fader(
  was: Desk,
  now: Desk,
  fader: level.Setting,
  path: List<StripId>,
  at: Int,
) {
  require 0 <= at < path.size, has_set_fader(was, now, path[at], :db(fader))
  require way_out(was, path, at)?.tap == :post
  claim if along(was, path) returns some(gain) and along(now, path) returns moved {
    moved is some(db) and db.units - gain.units == fader.units - hundredths_at_fader(was, path[at])
  }

  if every other in 0..path.size { not is_cut(was, path, other) } {
    // With no loops, the path meets the fader only once.
    prove every other in 0..path.size { other == at or path[other] != path[at] } by {
      prove not routing.is_loop(was.routes, path[min(at, other)..max(at, other) + 1])
    }

    sums_differ_at(was, now, path, at, path.size)
  }
}

// If the desks add the same at every position but one, their sums differ by what they add there.
proof fn sums_differ_at(was: Desk, now: Desk, path: [StripId], changed: Int, size: Int) {
  require 0 <= changed, 0 <= size
  require every at in 0..size {
    at == changed or hundredths_added(now, path, at) == hundredths_added(was, path, at)
  }

  claim range_list(0, size).sum(at => hundredths_added(now, path, at))
    == range_list(0, size).sum(at => hundredths_added(was, path, at))
      + if changed < size {
        hundredths_added(now, path, changed) - hundredths_added(was, path, changed)
      } else {
        0
      }

  if size > 0 { sums_differ_at(was, now, path, changed, size - 1) }
}
