// Copies of a small part of a desk, which can be put back later. They go by the strips' numbers,
// since a strip that's put back gets a new id.
part of desk

// Each of these holds none if there was no such strip or route.
pub data StripCopy { number: Int, strip: Strip? }
pub data RouteCopy { from: Int, to: Int, route: Route? }

pub data Excerpt { strips: List<StripCopy> = [], routes: List<RouteCopy> = [] }

pub fn Desk.strip_at(self, number: Int) -> read Strip? { @strips.get(try @id_at(number)) }

pub fn Desk.route_at(self, from: Int, to: Int) -> Route? {
  @routes.get(try @id_at(from), try @id_at(to))
}

fn Desk.id_at(self, number: Int) -> StripId? { try @places.get(number) }

// Returns the empty places that the next strips to be added will take.
pub fn Desk.copy_next_places(self, count: Size) -> List<StripCopy> {
  List.filled_by(count, at => StripCopy { number: @places.size + at, strip: none })
}

pub fn Desk.copy_strip(self, id: StripId) -> StripCopy {
  strip = @strips.at(id)
  StripCopy { number: strip.number, strip }
}

pub fn Desk.copy_route(self, from: StripId, to: StripId) -> RouteCopy {
  RouteCopy {
    from: @strips.at(from).number,
    to: @strips.at(to).number,
    route: @routes.get(from, to),
  }
}

// Returns true if all that's in the excerpt is still the same on the desk.
pub fn Desk.agrees_with(self, excerpt: Excerpt) -> Bool {
  excerpt.strips.all(kept => @strip_at(kept.number) == kept.strip)
    and excerpt.routes.all(kept => @route_at(kept.from, kept.to) == kept.route)
}

// Puts the excerpt back. It has to hold all that has changed since it was copied.
pub fn Desk.restore(edit self, excerpt: Excerpt) {
  for kept in excerpt.strips { @restore_strip(kept) }
  for kept in excerpt.routes {
    from = @id_at(kept.from) else panic("a route's source is back")
    to = @id_at(kept.to) else panic("a route's bus is back")
    _ = @routes.remove(from, to)
    if kept.route is some(route) { _ = @routes.add(from, to, route) }
  }
}

fn Desk.restore_strip(edit self, kept: StripCopy) {
  match (@id_at(kept.number), kept.strip) {
    (some(id), some(strip)) => @strips.at(id) = strip
    (some(id), none) => @remove(id)
    (none, some(strip)) => @places[kept.number] =
      @strips.add(unicode.name_key(strip.name), strip) else panic("its name is free again")
    (none, none) => {}
  }
}
