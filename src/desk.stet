// The desk: its tracks and buses, and the routes between them.
part excerpt

import idmap { Id, ManyToMany, NamedIdMap }
import unicode
import ./level { Level }
import ./routing { Feedback, Route, Routes }

pub table Kind | is_bus: Bool | is_output: Bool {
  track        | false        | false
  group        | true         | false
  aux          | true         | true
  main         | true         | true
}

// A track or a bus.
pub data Strip {
  name: Text,
  kind: Kind,
  fader: Level = level.unity,
  is_muted: Bool = false,
  // Counts up as strips are added. It keeps their order, which an IdMap loses at a removal.
  number: Int,
}

pub type StripId = Id<Strip>

pub type Refusal =
  | name_taken(Text)
  | not_a_bus(StripId)
  | not_routed(from: StripId, to: StripId)
  | same_bus(StripId)
  | not_fed(StripId)

// Strips are keyed by `unicode.name_key`, so that case doesn't matter in a name. `places` has the
// id of the strip with each number, or none once that's deleted.
pub type Desk {
  pub readonly strips: NamedIdMap<Text, Strip> = NamedIdMap.new(),
  pub readonly routes: Routes = ManyToMany.new(),
  places: List<StripId?> = [],
}
  claim routing.has_no_loop(@routes)
  claim @routes.joins(@strips.by_id, @strips.by_id)

  // Nothing feeds a track.
  claim every from: StripId {
    every to: StripId {
      if @routes.has(from, to) { @strips.get(to)?.kind != :track }
    }
  }

  // Each strip is found by its own name, so no two share one.
  claim every id: StripId {
    if @strips.get(id) is some(strip) { @strips.find(unicode.name_key(strip.name)) == id }
  }

  // No two strips tie for a place in the order.
  claim every id: StripId {
    if @strips.get(id) is some(strip) {
      strip.number < @places.size and every other: StripId {
        if @strips.get(other)?.number == strip.number { other == id }
      }
    }
  }

  // Each strip is in the place that has its number, and no other place is filled.
  claim every id: StripId {
    if @strips.get(id) is some(strip) { id_at(@places, strip.number) == id }
  }

  claim every number: Int {
    if id_at(@places, number) is some(id) { @strips.get(id)?.number == number }
  }

pub fn Desk.new() -> Desk { Desk {} }

pub fn Desk.find(self, name: Str) -> StripId? {
  claim if result is some(id) { @strips.has(id) }

  @strips.find(unicode.name_key(name))
}

pub fn Desk.name_of(self, id: StripId) -> Str { @strips.at(id).name }

pub fn Desk.names_of(self, ids: [StripId]) -> List<Text> { ids.map(id => @strips.at(id).name) }

// Returns the ids in the order that their strips were added.
pub fn Desk.in_order(self, take ids: List<StripId>) -> List<StripId> {
  ids.sort_by_int(id => @strips.at(id).number)
  ids
}

pub fn Desk.ids(self) -> List<StripId> { @in_order(@strips.by_id.ids()) }

pub fn Desk.buses(self) -> List<StripId> { @ids().filter(id => @strips.at(id).kind.is_bus) }

pub fn Desk.outputs(self) -> List<StripId> { @ids().filter(id => @strips.at(id).kind.is_output) }

// Adds a strip for each name, unmuted and with its fader at 0 dB, or else adds none of them.
pub fn Desk.add(edit self, kind: Kind, names: [Text]) {
  claim fails == any at in 0..names.size { is_taken(old self, names, at) }
  claim if fails { identical(self, old self) }
  claim if succeeds { has_added(old self, self, kind, names) }

  var keys = Set<Text>()
  for at, name in names {
    invariant every done in 0..at { not is_taken(self, names, done) }
    invariant every key: Text {
      keys.has(key) == any done in 0..at { unicode.name_key(names[done]) == key }
    }

    if @find(name) is not none or not keys.add(unicode.name_key(name)) {
      fail Refusal.name_taken(name)
    }
  }

  for at, name in names {
    invariant has_added(old self, self, kind, names[..at])

    strip = Strip { name, kind, number: @places.size }
    @places.push(@strips.add(unicode.name_key(name), strip) else panic("the name was free"))
  }
}

// True if a strip, or an earlier name in the list, has the name at this position.
spec fn is_taken(desk: Desk, names: [Text], at: Int) -> Bool {
  name = names.get(at) else return false
  desk.find(name) is not none
    or any earlier in 0..at { unicode.name_key(names[earlier]) == unicode.name_key(name) }
}

// True if `now` is `was`, with a new strip of this kind for each name.
pub spec fn has_added(was: Desk, now: Desk, kind: Kind, names: [Text]) -> Bool {
  identical(now.routes, was.routes)
    and now.places.size == was.places.size + names.size
    and (every name in names {
      now.find(name) is some(id) and not was.strips.has(id) and now.strips.get(id)?.name == name
    })
    and every id: StripId {
      if was.strips.has(id) {
        now.strips.get(id) == was.strips.get(id)
      } else if now.strips.get(id) is some(strip) {
        names.has(strip.name)
          and strip.kind == kind
          and strip.fader == level.unity
          and not strip.is_muted
          and strip.number >= was.places.size
      } else {
        true
      }
    }
}

pub fn Desk.set_fader(edit self, id: StripId, fader: Level) {
  claim has_set_fader(old self, self, id, fader)

  @strips.at(id).fader = fader
}

pub fn Desk.set_muted(edit self, id: StripId, is_muted: Bool) {
  claim has_set_muted(old self, self, id, is_muted)

  @strips.at(id).is_muted = is_muted
}

pub spec fn has_set_fader(was: Desk, now: Desk, id: StripId, fader: Level) -> Bool {
  was.strips.get(id) is some(strip) and has_changed_only(was, now, id, Strip { ..strip, fader })
}

pub spec fn has_set_muted(was: Desk, now: Desk, id: StripId, is_muted: Bool) -> Bool {
  was.strips.get(id) is some(strip) and has_changed_only(was, now, id, Strip { ..strip, is_muted })
}

// True if `now` is `was`, with `strip` in place of the one that had this id.
spec fn has_changed_only(was: Desk, now: Desk, id: StripId, strip: Strip) -> Bool {
  identical(now.routes, was.routes) and now.strips.get(id) == strip and every other: StripId {
    other == id or now.strips.get(other) == was.strips.get(other)
  }
}

// Returns the buses that this strip is routed to.
pub fn Desk.buses_of(self, id: StripId) -> List<StripId> {
  claim every bus: StripId { result.has(bus) == @routes.has(id, bus) }
  claim result.all_distinct(bus => bus)

  @in_order(@routes.rights_of(id))
}

// Routes `source` to all of the buses, or to none. A route that's there already keeps its settings.
pub fn Desk.connect(edit self, source: StripId, buses: [StripId]) fails Refusal | Feedback {
  require @strips.has(source), buses.all(bus => @strips.has(bus))
  claim if fails { identical(self, old self) }
  claim if fails Refusal(refusal) { is_a_track_among(old self, refusal, buses) }
  claim if fails Feedback(feedback) { feedback.is_real(old @routes, source, buses) }
  claim if succeeds { routing.adds_only(old @routes, @routes, source, buses) }
  claim identical(@strips, old @strips)

  for bus in buses {
    if not @strips.at(bus).kind.is_bus { fail Refusal.not_a_bus(bus) }
  }

  routing.connect(edit @routes, source, buses)
}

spec fn is_a_track_among(desk: Desk, refusal: Refusal, buses: [StripId]) -> Bool {
  refusal is :not_a_bus(id) and buses.has(id) and desk.strips.get(id)?.kind == :track
}

// Like `connect`, but also removes the source's routes to any other buses.
pub fn Desk.connect_only(edit self, source: StripId, buses: [StripId]) fails Refusal | Feedback {
  require @strips.has(source), buses.all(bus => @strips.has(bus))
  claim if fails { identical(self, old self) }
  claim if fails Refusal(refusal) { is_a_track_among(old self, refusal, buses) }
  claim if fails Feedback(feedback) { feedback.is_real(old @routes, source, buses) }
  claim if succeeds { routing.feeds_only(old @routes, @routes, source, buses) }
  claim identical(@strips, old @strips)

  unwanted = @routes.rights_of(source).filter(bus => not buses.has(bus))
  @connect(source, buses)
  routing.disconnect(edit @routes, source, unwanted)
}

// Sets the level and the tap of a route, and adds the route if it's new.
pub fn Desk.send(edit self, source: StripId, bus: StripId, route: Route) fails Refusal | Feedback {
  require @strips.has(source), @strips.has(bus)
  claim if fails { identical(self, old self) }
  claim if fails Refusal(refusal) { is_a_track_among(old self, refusal, [bus]) }
  claim if fails Feedback(feedback) { feedback.is_real(old @routes, source, [bus]) }
  claim if succeeds { routing.sets_only(old @routes, @routes, source, bus, route) }
  claim identical(@strips, old @strips)

  @connect(source, [bus])
  @routes.at(source, bus) = route
}

// Removes the routes from `source` to all of the buses, or to none.
pub fn Desk.disconnect(edit self, source: StripId, buses: [StripId]) {
  claim fails == any bus in buses { not (old @routes).has(source, bus) }
  claim if fails { identical(self, old self) }
  claim if succeeds { routing.removes_only(old @routes, @routes, source, buses) }
  claim identical(@strips, old @strips)

  for bus in buses {
    if not @routes.has(source, bus) { fail Refusal.not_routed(source, bus) }
  }

  routing.disconnect(edit @routes, source, buses)
}

// Gives `target` the mix that `original` has, in place of its own.
pub fn Desk.copy_mix(edit self, original: StripId, target: StripId) fails Refusal | Feedback {
  require @strips.has(original), @strips.has(target)
  claim if fails { identical(self, old self) }
  claim fails Refusal == not may_copy(old self, original, target)
  claim if fails Feedback(feedback) { feedback.is_real_for_copy(old @routes, original, target) }
  claim if succeeds { routing.copies_only(old @routes, @routes, original, target) }
  claim identical(@strips, old @strips)

  // The two buses end up with the same mix, and a bus that had a mix is never left without one.
  claim if succeeds {
    every source: StripId { @routes.get(source, target) == @routes.get(source, original) }
  }

  claim every bus: StripId {
    if is_fed(old self, bus) { is_fed(self, bus) }
  }

  if not @strips.at(original).kind.is_bus { fail Refusal.not_a_bus(original) }
  if not @strips.at(target).kind.is_bus { fail Refusal.not_a_bus(target) }
  if original == target { fail Refusal.same_bus(original) }
  if @routes.lefts_of(original).is_empty() { fail Refusal.not_fed(original) }
  routing.copy_mix(edit @routes, original, target)
}

spec fn may_copy(desk: Desk, original: StripId, target: StripId) -> Bool {
  original != target
    and desk.strips.get(original)?.kind != :track
    and desk.strips.get(target)?.kind != :track
    and is_fed(desk, original)
}

spec fn is_fed(desk: Desk, bus: StripId) -> Bool {
  any source: StripId { desk.routes.has(source, bus) }
}

// Returns the strips that are routed to this bus.
pub fn Desk.feeders_of(self, id: StripId) -> List<StripId> { @in_order(@routes.lefts_of(id)) }

// Others depend on a bus if they reach an output by way of it, or get a signal from it.
pub fn Desk.is_depended_on(self, id: StripId) -> Bool {
  @strips.at(id).kind.is_bus
    and not (@routes.lefts_of(id).is_empty() and @routes.rights_of(id).is_empty())
}

// Removes a strip, with its routes in and out.
pub fn Desk.remove(edit self, id: StripId) {
  claim has_removed(old self, self, id)

  @routes.remove_left(id)
  @routes.remove_right(id)
  if @strips.remove(id) is some(strip) { @places[strip.number] = none }
}

// True if `now` is `was`, without this strip and its routes.
pub spec fn has_removed(was: Desk, now: Desk, id: StripId) -> Bool {
  not now.strips.has(id)
    and (every other: StripId {
      other == id or identical(now.strips.get(other), was.strips.get(other))
    })
    and now.routes.keeps_values_of(was.routes)
    and every from: StripId {
      every to: StripId {
        now.routes.has(from, to) == (was.routes.has(from, to) and from != id and to != id)
      }
    }
}
