// Small parts of a desk, which `undo` can put back later. They go by the strips' numbers, since a
// strip that's put back gets a new id.
part of desk

// Each of these holds none if there was no such strip or route.
pub data StripExcerpt { number: Int, strip: Strip? }
pub data RouteExcerpt { from: Int, to: Int, route: Route? }

pub data Excerpt { strips: List<StripExcerpt> = [], routes: List<RouteExcerpt> = [] }

fn id_at(places: [StripId?], number: Int) -> StripId? { try places.get(number) }

fn route_between(places: [StripId?], routes: Routes, from: Int, to: Int) -> Route? {
  routes.get(try id_at(places, from), try id_at(places, to))
}

fn Desk.strip_at(self, number: Int) -> read Strip? { @strips.get(try id_at(@places, number)) }

fn Desk.route_at(self, from: Int, to: Int) -> Route? { route_between(@places, @routes, from, to) }

// True if they have the same strips in the same order, with the same routes. Only ids may differ.
pub spec fn is_alike(a: Desk, b: Desk) -> Bool {
  (every number: Int { a.strip_at(number) == b.strip_at(number) }) and every from: Int {
    every to: Int { a.route_at(from, to) == b.route_at(from, to) }
  }
}

// The same, in a user's terms: each name has its kind, place, fader and mute, and its routes.
pub proof fn alike_by_name(a: Desk, b: Desk, name: Str, bus: Str) {
  require is_alike(a, b)
  claim strip_named(a, name) == strip_named(b, name)
  claim route_named(a, name, bus) == route_named(b, name, bus)

  same_strip(a, b, name)
  same_strip(a, b, bus)
}

proof fn same_strip(a: Desk, b: Desk, name: Str) {
  require is_alike(a, b)
  claim strip_named(a, name) == strip_named(b, name)

  prove if strip_named(a, name) is some(strip) { b.strip_at(strip.number) == strip }
  prove if strip_named(b, name) is some(strip) { a.strip_at(strip.number) == strip }
}

spec fn strip_named(desk: Desk, name: Str) -> Strip? { desk.strips.get(try desk.find(name)) }

spec fn route_named(desk: Desk, source: Str, bus: Str) -> Route? {
  desk.routes.get(try desk.find(source), try desk.find(bus))
}

pub spec fn Excerpt.is_from(self, desk: Desk) -> Bool {
  (every kept in @strips { desk.strip_at(kept.number) == kept.strip })
    and every kept in @routes { desk.route_at(kept.from, kept.to) == kept.route }
}

// True if the excerpt is from `was`, and has all that's different in `now`.
pub spec fn Excerpt.leads_back(self, now: Desk, was: Desk) -> Bool {
  @is_from(was)
    and covers_strips(@strips, now, was)
    and covers_routes(@routes, now, was)
    and routes_no_new_strip(now, was)
}

// A strip that has just been added has no routes, so taking it away needs no question.
spec fn routes_no_new_strip(now: Desk, was: Desk) -> Bool {
  every from: Int {
    every to: Int {
      if now.route_at(from, to) is not none {
        was.strip_at(from) is not none and was.strip_at(to) is not none
      }
    }
  }
}

// A strip's name and kind never change.
spec fn covers_strips(excerpts: [StripExcerpt], now: Desk, was: Desk) -> Bool {
  every number: Int {
    (now.strip_at(number) == was.strip_at(number) or any kept in excerpts { kept.number == number })
      and if now.strip_at(number) is some(a) and was.strip_at(number) is some(b) {
        a.name == b.name and a.kind == b.kind
      }
  }
}

spec fn covers_routes(excerpts: [RouteExcerpt], now: Desk, was: Desk) -> Bool {
  every from: Int {
    every to: Int {
      now.route_at(from, to) == was.route_at(from, to)
        or any kept in excerpts { kept.from == from and kept.to == to }
    }
  }
}

// Returns the empty places that the next strips to be added will take.
pub fn Desk.excerpt_next_places(self, count: Size) -> List<StripExcerpt> {
  claim every kept in result { kept.strip is none and kept.number >= @places.size }
  claim every number in @places.size..@places.size + count {
    any kept in result { kept.number == number }
  }

  List.filled_by(count, at => StripExcerpt { number: @places.size + at, strip: none })
}

pub fn Desk.excerpt_strip(self, id: StripId) -> StripExcerpt {
  strip = @strips.at(id)
  StripExcerpt { number: strip.number, strip }
}

pub fn Desk.excerpt_route(self, from: StripId, to: StripId) -> RouteExcerpt {
  RouteExcerpt {
    from: @strips.at(from).number,
    to: @strips.at(to).number,
    route: @routes.get(from, to),
  }
}

// Returns true if all that's in the excerpt is still the same on the desk.
pub fn Desk.agrees_with(self, excerpt: Excerpt) -> Bool {
  claim result == excerpt.is_from(self)

  excerpt.strips.all(kept => @strip_at(kept.number) == kept.strip)
    and excerpt.routes.all(kept => @route_at(kept.from, kept.to) == kept.route)
}

// Puts the excerpt back. There's no search for a loop, since `was` had none.
pub fn Desk.restore(edit self, excerpt: Excerpt, was: ProofOnly<Desk>) {
  proved require excerpt.leads_back(self, was)
  claim is_alike(self, was)

  for at, kept in excerpt.strips {
    invariant covers_strips(excerpt.strips, self, was) and covers_routes(excerpt.routes, self, was)
    invariant routes_no_new_strip(self, was)
    invariant every done in excerpt.strips[..at] { @strip_at(done.number) == done.strip }

    @restore_strip(kept, was)
  }

  @restore_routes(excerpt.routes, was)
}

fn Desk.restore_strip(edit self, kept: StripExcerpt, was: ProofOnly<Desk>) {
  proved require was.strip_at(kept.number) == kept.strip and routes_no_new_strip(self, was)
  proved require if @strip_at(kept.number) is some(a) and kept.strip is some(b) {
    a.name == b.name and a.kind == b.kind
  }

  claim every number: Int {
    @strip_at(number)
      == if number == kept.number { kept.strip } else { (old self).strip_at(number) }
  }

  claim every from: Int {
    every to: Int {
      @route_at(from, to) == (old self).route_at(from, to)
        or @route_at(from, to) == was.route_at(from, to)
    }
  }

  match (id_at(@places, kept.number), kept.strip) {
    (some(id), some(strip)) => @strips.at(id) = strip
    (some(id), none) => @remove(id)
    (none, some(strip)) => @places[kept.number] =
      @strips.add(unicode.name_key(strip.name), strip) else panic("its name is free again")
    (none, none) => {}
  }
}

fn Desk.restore_routes(edit self, excerpts: [RouteExcerpt], was: ProofOnly<Desk>) {
  proved require every number: Int { @strip_at(number) == was.strip_at(number) }
  proved require every kept in excerpts { was.route_at(kept.from, kept.to) == kept.route }
  proved require covers_routes(excerpts, self, was)
  claim is_alike(self, was)

  for at, kept in excerpts {
    invariant @routes.joins(@strips.by_id, @strips.by_id)
    invariant every done in excerpts[..at] {
      route_between(@places, @routes, done.from, done.to) == done.route
    }

    invariant every from: Int {
      every to: Int {
        route_between(@places, @routes, from, to) == was.route_at(from, to)
          or route_between(@places, @routes, from, to) == (old self).route_at(from, to)
      }
    }

    from = id_at(@places, kept.from) else panic("a route's source is back")
    to = id_at(@places, kept.to) else panic("a route's bus is back")
    _ = @routes.remove(from, to)
    if kept.route is some(route) { _ = @routes.add(from, to, route) }
  }

  prove every from: Int {
    every to: Int {
      route_between(@places, @routes, from, to) == was.route_at(from, to)
    }
  }

  prove every from: StripId {
    every to: StripId {
      if @routes.has(from, to) {
        was.routes.has(twin(old self, was, from), twin(old self, was, to))
      }
    }
  }

  prove every chain: List<StripId> { not routing.is_loop(@routes, chain) } by {
    no_loop_among_twins(old self, was, @routes, chain)
  }
}

// The id that this strip's place has in `was`.
spec fn twin(now: Desk, was: Desk, id: StripId) -> StripId {
  strip = now.strips.get(id) else return id
  id_at(was.places, strip.number) else id
}

proof fn no_loop_among_twins(now: Desk, was: Desk, routes: Routes, chain: List<StripId>) {
  require every from: StripId {
    every to: StripId {
      if routes.has(from, to) { was.routes.has(twin(now, was, from), twin(now, was, to)) }
    }
  }

  claim not routing.is_loop(routes, chain)

  prove not routing.is_loop(was.routes, chain.map(id => twin(now, was, id)))
}
