// The routing matrix, and the search that keeps loops out of it.
import idmap { ManyToMany }
import ./desk { Strip, StripId }
import ./level { Level }

// Whether a route takes its signal before or after its source's fader.
pub type Tap = pre | post

pub data Route { level: Level, tap: Tap }

// An ordinary assignment to a bus. Any other route is a send.
pub const plain: Route = Route { level: level.unity, tap: :post }

// Links a source, on the left, to each bus that it feeds.
pub type Routes = ManyToMany<Strip, Strip, Route>

// True if each strip in the list is routed to the next.
pub spec fn is_chain(routes: Routes, chain: [StripId]) -> Bool {
  every i in 1..chain.size { routes.has(chain[i - 1], chain[i]) }
}

pub spec fn leads(routes: Routes, chain: [StripId], from: StripId, to: StripId) -> Bool {
  chain.size >= 1 and chain[0] == from and chain[chain.size - 1] == to and is_chain(routes, chain)
}

pub spec fn is_loop(routes: Routes, chain: [StripId]) -> Bool {
  chain.size >= 2 and leads(routes, chain, chain[0], chain[0])
}

pub spec fn has_no_loop(routes: Routes) -> Bool {
  every chain: List<StripId> { not is_loop(routes, chain) }
}

// Maps each strip that leads to some end to the next strip on its way. The end maps to itself.
pub type Upstream = Map<StripId, StripId>

pub spec fn has_every_feeder(routes: Routes, found: Upstream) -> Bool {
  every from: StripId {
    every to: StripId {
      if routes.has(from, to) and found.has(to) { found.has(from) }
    }
  }
}

pub spec fn follows_routes(routes: Routes, found: Upstream, end: StripId) -> Bool {
  every id, next in found { id == end or (routes.has(id, next) and found.has(next)) }
}

// Finds all that leads to `end`. Levels and mutes don't count, since they can be changed later.
pub fn upstream(routes: Routes, end: StripId) -> Upstream {
  claim result.has(end) and has_every_feeder(routes, result) and follows_routes(routes, result, end)

  var found = Upstream(), waiting: List<StripId> = [end]
  found[end] = end
  while not waiting.is_empty() {
    invariant found.has(end) and follows_routes(routes, found, end)
    invariant every from: StripId {
      every to: StripId {
        if routes.has(from, to) and found.has(to) { found.has(from) or waiting.has(to) }
      }
    }

    bus = waiting.pop() else panic("the list isn't empty")
    feeders = routes.lefts_of(bus)
    for at, feeder in feeders {
      invariant found.has(end) and found.has(bus) and follows_routes(routes, found, end)
      invariant every id in waiting { found.has(id) }
      invariant every id in feeders[..at] { found.has(id) }
      invariant every from: StripId {
        every to: StripId {
          if routes.has(from, to) and found.has(to) {
            found.has(from) or waiting.has(to) or to == bus
          }
        }
      }

      if not found.has(feeder) {
        found[feeder] = bus
        waiting.push(feeder)
      }
    }
  }

  found
}

// Lists `end` and all that leads to it, each once, and each after every strip that feeds it.
pub fn feeders_first(routes: Routes, end: StripId) -> List<StripId> {
  claim result.has(end) and is_feeders_first(routes, result)

  var order = List<StripId>(), placed = Set<StripId>(), waiting: List<StripId> = [end]
  while waiting.last() is some(id) {
    invariant is_feeders_first(routes, order) and (placed.has(end) or waiting.has(end))
    invariant every other: StripId { placed.has(other) == order.has(other) }

    // A strip keeps waiting until its feeders are placed. That ends because there are no loops.
    unplaced = routes.lefts_of(id).filter(feeder => not placed.has(feeder))
    if unplaced.is_empty() {
      if placed.add(id) { order.push(id) }
      _ = waiting.pop()
    } else {
      waiting.append(unplaced)
    }
  }

  order
}

pub spec fn is_feeders_first(routes: Routes, order: [StripId]) -> Bool {
  order.all_distinct(id => id) and every at, id in order {
    every feeder: StripId {
      if routes.has(feeder, id) { order[..at].has(feeder) }
    }
  }
}

// Returns the strips on the way from `start` to `end`, including both.
fn way_down(routes: Routes, found: Upstream, start: StripId, end: StripId) -> List<StripId> {
  proved require found.has(start) and follows_routes(routes, found, end)
  claim leads(routes, result, start, end)

  var chain: List<StripId> = [start], at = start
  while at != end {
    invariant found.has(at) and leads(routes, chain, start, at)

    at = found.get(at) else panic("each strip leads to another that was found")
    chain.push(at)
  }

  chain
}

// The routes that already lead from a bus to the source that was to feed it.
pub data Feedback { chain: List<StripId> }

pub spec fn Feedback.is_real(self, routes: Routes, source: StripId, buses: [StripId]) -> Bool {
  any bus in buses { leads(routes, @chain, bus, source) }
}

// True if the chain leads from `target` to a source that a copy would route back into it.
pub spec fn Feedback.is_real_for_copy(
  self,
  routes: Routes,
  original: StripId,
  target: StripId,
) -> Bool {
  @chain.last() is some(source)
    and routes.has(source, original)
    and leads(routes, @chain, target, source)
}

// Gives `source` a plain route to each of `buses` that it doesn't feed yet, or else to none of
// them.
pub fn connect(edit routes: Routes, source: StripId, buses: [StripId]) {
  proved require has_no_loop(routes)
  claim has_no_loop(routes)
  claim if fails { identical(routes, old routes) }
  claim if fails Feedback(feedback) { feedback.is_real(routes, source, buses) }
  claim if succeeds { adds_only(old routes, routes, source, buses) }

  found = upstream(routes, source)
  if buses.first_where(bus => found.has(bus)) is some(bus) {
    fail Feedback { chain: way_down(routes, found, bus, source) }
  }

  for at, bus in buses {
    invariant adds_only(old routes, routes, source, buses[..at])

    _ = routes.add(source, bus, plain)
  }

  prove every chain: List<StripId> { not is_loop(routes, chain) } by {
    no_new_loop(old routes, routes, found, chain)
  }
}

// Removes any routes from `source` to `buses`.
pub fn disconnect(edit routes: Routes, source: StripId, buses: [StripId]) {
  claim removes_only(old routes, routes, source, buses)

  for at, bus in buses {
    invariant removes_only(old routes, routes, source, buses[..at])

    _ = routes.remove(source, bus)
  }
}

// Replaces the routes into `target` with copies of those into `original`, or else changes none.
pub fn copy_mix(edit routes: Routes, original: StripId, target: StripId) {
  proved require has_no_loop(routes) and original != target
  claim has_no_loop(routes)
  claim if fails { identical(routes, old routes) }
  claim if fails Feedback(feedback) { feedback.is_real_for_copy(routes, original, target) }
  claim if succeeds { copies_only(old routes, routes, original, target) }

  // One search does for all of the sources, since `target` leads to one of them just if it leads
  // to `original`.
  found = upstream(routes, original)
  if found.has(target) {
    chain = way_down(routes, found, target, original)
    fail Feedback { chain: chain[..chain.size - 1] }
  }

  routes.remove_right(target)
  sources = routes.lefts_of(original)
  for at, source in sources {
    invariant every from: StripId {
      every to: StripId {
        routes.get(from, to)
          == if to != target {
            (old routes).get(from, to)
          } else if sources[..at].has(from) {
            (old routes).get(from, original)
          } else {
            none
          }
      }
    }

    _ = routes.add(source, target, routes.at(source, original))
  }

  prove every chain: List<StripId> { not is_loop(routes, chain) } by {
    no_new_loop(old routes, routes, found, chain)
  }
}

// True if `now` has the routes of `was`, unchanged, and otherwise just plain ones from `source` to
// `buses`.
pub spec fn adds_only(was: Routes, now: Routes, source: StripId, buses: [StripId]) -> Bool {
  now.keeps_values_of(was) and every from: StripId {
    every to: StripId {
      now.has(from, to) == (was.has(from, to) or (from == source and buses.has(to)))
        and if now.has(from, to) and not was.has(from, to) { now.get(from, to) == plain }
    }
  }
}

// True if `now` has the routes of `was`, unchanged, except for those from `source` to `buses`.
pub spec fn removes_only(was: Routes, now: Routes, source: StripId, buses: [StripId]) -> Bool {
  now.keeps_values_of(was) and every from: StripId {
    every to: StripId {
      now.has(from, to) == (was.has(from, to) and not (from == source and buses.has(to)))
    }
  }
}

// True if `source` now feeds just `buses`, any new routes are plain, and the rest are as they were.
pub spec fn feeds_only(was: Routes, now: Routes, source: StripId, buses: [StripId]) -> Bool {
  now.keeps_values_of(was) and every from: StripId {
    every to: StripId {
      now.has(from, to) == (if from == source { buses.has(to) } else { was.has(from, to) })
        and if now.has(from, to) and not was.has(from, to) { now.get(from, to) == plain }
    }
  }
}

// True if `now` has this route from `source` to `bus`, and the rest are as they were.
pub spec fn sets_only(
  was: Routes,
  now: Routes,
  source: StripId,
  bus: StripId,
  route: Route,
) -> Bool {
  every from: StripId {
    every to: StripId {
      now.get(from, to) == if from == source and to == bus { route } else { was.get(from, to) }
    }
  }
}

// True if the routes into `target` are just those that went into `original`, with the same
// settings, and the rest are as they were.
pub spec fn copies_only(was: Routes, now: Routes, original: StripId, target: StripId) -> Bool {
  every from: StripId {
    every to: StripId {
      now.get(from, to) == was.get(from, if to == target { original } else { to })
    }
  }
}

// Each new route leaves the strips that were found, and no route enters them. So a signal that has
// taken a new route can't get back.
proof fn no_new_loop(was: Routes, now: Routes, found: Upstream, chain: [StripId]) {
  require has_no_loop(was), has_every_feeder(now, found)
  require every from: StripId {
    every to: StripId {
      if now.has(from, to) { was.has(from, to) or (found.has(from) and not found.has(to)) }
    }
  }

  claim not is_loop(now, chain)

  if is_loop(now, chain) {
    // A loop lies wholly among the strips that were found, or wholly outside them.
    prove every i in 0..chain.size { found.has(chain[i]) == found.has(chain[0]) } by {
      // If the loop starts outside them, so is this strip.
      stays_out(now, found, chain, 0, i)

      // If this strip is outside them, so is the loop's end, which is its start.
      stays_out(now, found, chain, i, chain.size - 1)
    }

    // So it takes no new route.
    prove is_loop(was, chain)
  }
}

// A chain that has left the strips that were found never comes back to them.
proof fn stays_out(routes: Routes, found: Upstream, chain: [StripId], i: Int, j: Int) {
  require is_chain(routes, chain), has_every_feeder(routes, found), 0 <= i <= j < chain.size
  claim found.has(chain[i]) or not found.has(chain[j])

  if i < j { stays_out(routes, found, chain, i, j - 1) }
}
