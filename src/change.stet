// The ways to edit a desk. Nothing here asks or prints.
import ./desk {
  Desk, Excerpt, Kind, Refusal, StripId, has_added, has_removed, has_set_fader, has_set_muted,
}
import ./level { Level }
import ./refused { Refused }
import ./routing { Feedback, Route, Tap }

// `route_only` also removes the source's other routes.
pub type Change =
  | add(Kind, names: List<Text>)
  | set_fader(StripId, Level)
  | set_muted(StripId, Bool)
  | route(source: StripId, buses: List<StripId>)
  | route_only(source: StripId, buses: List<StripId>)
  | send(source: StripId, bus: StripId, level: Level, tap: Tap?)
  | unroute(source: StripId, buses: List<StripId>)
  | copy_mix(original: StripId, target: StripId)
  | delete(StripId)

pub fn Change.apply(self, edit desk: Desk) {
  claim if fails { identical(desk, old desk) }
  claim if succeeds { @is_made(old desk, desk) }

  @try_to_apply(edit desk) catch e {
    fail Refused {
      message: match e {
        Refusal(refusal) => explain(desk, refusal)
        Feedback(feedback) => explain_loop(desk, feedback.chain)
      },
    }
  }
}

fn Change.try_to_apply(self, edit desk: Desk) {
  match self {
    :add(kind, names) => desk.add(kind, names)
    :set_fader(id, fader) => desk.set_fader(id, fader)
    :set_muted(id, is_muted) => desk.set_muted(id, is_muted)
    :route(source, buses) => desk.connect(source, buses)
    // allow(slow-guard): it looks up each ticked bus once.
    :route_only(source, buses) => desk.connect_only(source, buses)
    // Changing only the level of a send keeps its tap.
    :send(source, bus, level, tap) => desk.send(source, bus, Route {
      level,
      tap: tap else desk.routes.get(source, bus)?.tap else :post,
    })
    :unroute(source, buses) => desk.disconnect(source, buses)
    :copy_mix(original, target) => desk.copy_mix(original, target)
    :delete(id) => desk.remove(id)
  }
}

// True if `now` is `was` with this change, and no other.
pub spec fn Change.is_made(self, was: Desk, now: Desk) -> Bool {
  has_same_strips = identical(now.strips, was.strips)
  match self {
    :add(kind, names) => has_added(was, now, kind, names)
    :set_fader(id, fader) => has_set_fader(was, now, id, fader)
    :set_muted(id, is_muted) => has_set_muted(was, now, id, is_muted)
    :route(source, buses) =>
      has_same_strips and routing.adds_only(was.routes, now.routes, source, buses)
    :route_only(source, buses) =>
      has_same_strips and routing.feeds_only(was.routes, now.routes, source, buses)
    :send(source, bus, level, tap) => {
      route = Route { level, tap: tap else was.routes.get(source, bus)?.tap else :post }
      has_same_strips and routing.sets_only(was.routes, now.routes, source, bus, route)
    }
    :unroute(source, buses) =>
      has_same_strips and routing.removes_only(was.routes, now.routes, source, buses)
    :copy_mix(original, target) =>
      has_same_strips and routing.copies_only(was.routes, now.routes, original, target)
    :delete(id) => has_removed(was, now, id)
  }
}

// Returns all that this change could replace, for `undo` to put back.
pub fn Change.excerpt(self, desk: Desk) -> Excerpt {
  claim every now: Desk {
    if @is_made(desk, now) { result.leads_back(now, desk) }
  }

  match self {
    :add(_, names) => Excerpt { strips: desk.excerpt_next_places(names.size) }
    :set_fader(id, _) | :set_muted(id, _) => Excerpt { strips: [desk.excerpt_strip(id)] }
    :route(source, buses) | :unroute(source, buses) => Excerpt {
      routes: buses.map(bus => desk.excerpt_route(source, bus)),
    }
    :route_only(source, buses) => Excerpt {
      routes: (buses + desk.routes.rights_of(source)).map(bus => desk.excerpt_route(source, bus)),
    }
    :send(source, bus, _, _) => Excerpt { routes: [desk.excerpt_route(source, bus)] }
    :copy_mix(original, target) => Excerpt {
      routes: (desk.routes.lefts_of(original) + desk.routes.lefts_of(target)).map(
        source => desk.excerpt_route(source, target)
      ),
    }
    :delete(id) => Excerpt {
      strips: [desk.excerpt_strip(id)],
      routes: desk.routes.lefts_of(id).map(feeder => desk.excerpt_route(feeder, id))
        + desk.routes.rights_of(id).map(bus => desk.excerpt_route(id, bus)),
    }
  }
}

fn explain(desk: Desk, refusal: Refusal) -> Text {
  match refusal {
    :name_taken(name) => "the name {name} is taken"
    :not_a_bus(id) => "{desk.name_of(id)} is a track, and only a bus can be fed"
    :not_routed(source, bus) => "{desk.name_of(source)} doesn't feed {desk.name_of(bus)}"
    :same_bus(id) => "can't copy {desk.name_of(id)} to itself"
    :not_fed(id) => "nothing feeds {desk.name_of(id)}"
  }
}

fn explain_loop(desk: Desk, chain: [StripId]) -> Text {
  source = desk.name_of(chain[chain.size - 1])
  "that would make a loop: {source} -> {desk.names_of(chain).join(" -> ")}"
}
