// What one output hears: its gain from each strip, and the paths that produce it.
import ./desk { Desk, StripId }
import ./gain
import ./level { Db }
import ./routing { Upstream }

// `total` is the gain in dB from a strip's input to the output, over all of its paths. `onward`
// lists the buses that those paths go to next, in the desk's order.
type Heard { total: F64, onward: List<StripId> }

pub type Mix { output: StripId, routed: Upstream, heard: Map<StripId, Heard> }

// Works back from the output, a route at a time, since there can be far more paths than routes.
pub fn Mix.new(desk: Desk, output: StripId) -> Mix {
  var mix = Mix { output, routed: routing.upstream(desk.routes, output), heard: Map() }
  fader = gain.after_fader(desk.strips.at(output)) else return mix
  mix.heard[output] = Heard { total: to_float(fader), onward: [] }
  for id in reverse routing.feeders_first(desk.routes, output) {
    if mix.sum_routes(desk, id) is some(heard) { mix.heard[id] = heard }
  }

  mix
}

// Sums a strip's routes to the buses that are heard. Returns none if they're all silent.
fn Mix.sum_routes(self, desk: Desk, source: StripId) -> Heard? {
  var total: F64? = none, onward = List<StripId>()
  for bus in desk.buses_of(source) {
    rest = @heard.get(bus) else continue
    first = gain.through_route(desk.strips.at(source), desk.routes.at(source, bus)) else continue
    by_bus = to_float(first) + rest.total
    total = if total is some(others) { level.sum_amplitudes(others, by_bus) } else { by_bus }
    onward.push(bus)
  }

  Heard { total: try total, onward }
}

fn to_float(db: Db) -> F64 { F64(db.units) / 100.0 }

// Returns true if routes lead from the strip to the output, even if they're silent.
pub fn Mix.is_routed(self, source: StripId) -> Bool { @routed.has(source) }

// Returns the output's gain from this strip, to the nearest 0.01 dB, or none if it isn't heard.
pub fn Mix.gain_from(self, source: StripId) -> Db? {
  heard = try @heard.get(source)
  Db.from_float(heard.total, :half_even) else panic("a gain is a sum of settings, which are small")
}

// Visits each path by which the output hears this strip. It holds only one path at a time, and
// never follows a route that leads to no path.
pub fn Mix.each_path<E>(self, source: StripId, visit: fn([StripId]) fails E) {
  var path = List<StripId>(), waiting: List<(Size, StripId)> = []
  if @heard.has(source) { waiting.push((0, source)) }
  while waiting.pop() is some((depth, id)) {
    path.truncate(depth)
    path.push(id)
    if id == @output { visit(path) }
    heard = @heard.get(id) else panic("only buses that are heard are listed as onward")
    for bus in reverse heard.onward { waiting.push((path.size, bus)) }
  }
}
