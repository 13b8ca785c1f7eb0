// What one output hears: its gain from each strip, and the paths that produce it.
import ./desk { Desk, StripId }
import ./gain
import ./level { Db }
import ./routing { Upstream }

// `total` is the gain from a strip's input to the output, over all of its paths. It's in hundredths
// of a dB, so that a float adds levels with no rounding. `onward` lists the buses that those paths
// go to next, in the desk's order.
type Heard { total: F64, onward: List<StripId> }

type HeardStrips = Map<StripId, Heard>

// `desk` is the one that it was worked out from. Only claims read it.
pub type Mix {
  pub readonly desk: ProofOnly<Desk>,
  pub readonly output: StripId,
  routed: Upstream,
  heard: HeardStrips,
}
  claim every id: StripId { is_worked_out(@desk, @output, @heard, id) }
  claim every id: StripId {
    if @heard.has(id) { has_path(@desk, id, @output, @heard.size) }
  }

// True if `heard` has the right entry for this strip, given its entries for the buses.
spec fn is_worked_out(desk: Desk, output: StripId, heard: HeardStrips, id: StripId) -> Bool {
  if id == output {
    heard.has(id) == gain.is_open_after_fader(desk, id)
      and if heard.get(id) is some(entry) {
        entry.onward.size == 0 and identical(entry.total, F64(gain.hundredths_at_fader(desk, id)))
      }
  } else {
    is_summed(desk, heard, id, heard.get(id))
  }
}

// True if the entry lists just the heard buses that the source's signal gets to, once each, and
// its total is their sum.
spec fn is_summed(desk: Desk, heard: HeardStrips, source: StripId, entry: Heard?) -> Bool {
  onward = entry?.onward else []
  (entry is none) == (onward.size == 0)
    and identical(entry?.total, sum_by(desk, heard, source, onward))
    and onward.all_distinct(bus => bus)
    and every bus: StripId {
      onward.has(bus) == (gain.is_open(desk, source, bus) and heard.has(bus))
    }
}

// The sum as amplitudes, over these buses, of the gain to the bus plus the bus's own total.
spec fn sum_by(desk: Desk, heard: HeardStrips, source: StripId, buses: [StripId]) -> F64? {
  bus = try buses.last()
  by_bus = F64(gain.hundredths_through(desk, source, bus)) + (try heard.get(bus)).total
  others = sum_by(desk, heard, source, buses[..buses.size - 1]) else return by_bus
  100.0 * level.amplitude_sum_db(others / 100.0, by_bus / 100.0)
}

// The limit on its size shows that the path is a list that the program could hold.
spec fn has_path(desk: Desk, source: StripId, output: StripId, max_size: Int) -> Bool {
  any path: List<StripId> {
    gain.is_heard(desk, path, source, output) and path.size <= max_size
  }
}

// Works back from the output, a route at a time, since there can be far more paths than routes.
pub fn Mix.new(desk: Desk, output: StripId) -> Mix {
  claim identical(result.desk, desk) and result.output == output

  routed = routing.upstream(desk.routes, output)
  Mix { desk: proof_only(desk), output, routed, heard: find_heard(desk, output) }
}

// Works out each strip's entry after those of the buses that it feeds.
fn find_heard(desk: Desk, output: StripId) -> HeardStrips {
  claim every id: StripId { is_worked_out(desk, output, result, id) }
  claim every id: StripId {
    if result.has(id) { has_path(desk, id, output, result.size) }
  }

  var heard = HeardStrips()
  fader = gain.after_fader(desk.strips.at(output)) else return heard
  heard[output] = Heard { total: F64(fader.units), onward: [] }
  prove gain.is_heard(desk, [output], output, output)

  order = routing.feeders_first(desk.routes, output)
  for at, id in reverse order {
    invariant heard.has(output) and is_worked_out(desk, output, heard, output)
    invariant every done in order[at..] { is_worked_out(desk, output, heard, done) }
    invariant every other: StripId {
      if heard.has(other) { other == output or order[at..].has(other) }
    }

    invariant every other: StripId {
      if heard.has(other) { has_path(desk, other, output, heard.size) }
    }

    if id == output { continue }
    entry = sum_routes(desk, heard, id) else continue
    proof one_more_route(desk, id, entry.onward[0], output, heard.size)
    spec earlier = heard
    heard[id] = entry

    // A strip comes after all of its buses, so the new entry changes no sum that's been made.
    prove every other: StripId {
      if heard.get(other) is some(kept) and other != output {
        identical(
          sum_by(desk, heard, other, kept.onward),
          sum_by(desk, earlier, other, kept.onward),
        )
      }
    } by {
      same_sum(desk, earlier, heard, other, heard[other].onward)
    }
  }

  heard
}

// Sums a strip's routes to the buses that are heard. Returns none if they're all silent.
fn sum_routes(desk: Desk, heard: HeardStrips, source: StripId) -> Heard? {
  claim is_summed(desk, heard, source, result)

  var total: F64? = none, onward = List<StripId>()
  buses = desk.buses_of(source)
  for at, bus in buses {
    invariant identical(total, sum_by(desk, heard, source, onward))
    invariant (total is none) == onward.is_empty() and onward.all_distinct(bus => bus)
    invariant every other: StripId {
      onward.has(other)
        == (buses[..at].has(other) and gain.is_open(desk, source, other) and heard.has(other))
    }

    rest = heard.get(bus) else continue
    first = gain.through_route(desk.strips.at(source), desk.routes.at(source, bus)) else continue
    by_bus = F64(first.units) + rest.total
    total = if total is some(others) { amplitude_sum_hundredths(others, by_bus) } else { by_bus }
    onward.push(bus)
  }

  Heard { total: try total, onward }
}

// Sums two gains that are in hundredths of a dB.
fn amplitude_sum_hundredths(a: F64, b: F64) -> F64 {
  100.0 * level.amplitude_sum_db(a / 100.0, b / 100.0)
}

// Returns true if routes lead from the strip to the output, even if they're silent.
pub fn Mix.is_routed(self, source: StripId) -> Bool { @routed.has(source) }

// Returns the output's gain from this strip, to the nearest 0.01 dB, or none if it isn't heard.
pub fn Mix.gain_from(self, source: StripId) -> Db? {
  claim (result is not none) == @hears(source)
  claim if @heard.get(source) is some(entry) {
    result == Db.from_float(entry.total / 100.0, :half_even)
  }

  heard = try @heard.get(source)
  Db.from_float(heard.total / 100.0, :half_even)
    else panic("a gain is a sum of settings, which are small")
}

// Returns the buses that the heard paths from this strip go to next, in the desk's order.
pub fn Mix.onward_from(self, id: StripId) -> [StripId] {
  claim result.all_distinct(bus => bus)
  claim every bus: StripId {
    result.has(bus) == (id != @output and gain.is_open(@desk, id, bus) and @hears(bus))
  }

  if @heard.get(id) is some(heard) { heard.onward } else { [] }
}

// Returns true if any path from this strip to the output is heard.
pub fn Mix.hears(self, source: StripId) -> Bool {
  claim result == any path: List<StripId> { gain.is_heard(@desk, path, source, @output) }

  prove every path: List<StripId> {
    if gain.is_heard(@desk, path, source, @output) { @heard.has(source) }
  } by {
    all_heard(self, path, source, 0)
  }

  @heard.has(source)
}

// Each strip on a path that's heard has an entry.
proof fn all_heard(mix: Mix, path: [StripId], source: StripId, at: Int) {
  require gain.is_heard(mix.desk, path, source, mix.output), 0 <= at < path.size
  decreases path.size - at
  claim mix.heard.has(path[at])

  if at + 1 < path.size { all_heard(mix, path, source, at + 1) }
}

// A sum depends only on the entries of the buses that are in it.
proof fn same_sum(desk: Desk, a: HeardStrips, b: HeardStrips, source: StripId, buses: [StripId]) {
  require every bus in buses { identical(a.get(bus), b.get(bus)) }
  claim identical(sum_by(desk, a, source, buses), sum_by(desk, b, source, buses))

  if buses.size > 0 { same_sum(desk, a, b, source, buses[..buses.size - 1]) }
}

// An open route to a bus that has a heard path makes a heard path too.
proof fn one_more_route(desk: Desk, source: StripId, bus: StripId, output: StripId, size: Int) {
  require gain.is_open(desk, source, bus), has_path(desk, bus, output, size), size < 1 << 48
  claim has_path(desk, source, output, size + 1)

  prove every path: List<StripId> {
    if gain.is_heard(desk, path, bus, output) and path.size <= size {
      has_path(desk, source, output, size + 1)
    }
  } by {
    prove gain.is_heard(desk, [source] + path, source, output)
  }
}
