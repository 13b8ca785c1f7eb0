// Carries out commands on the desk, and says what each one did.
import sockets { Signals }
import unicode
import ./command { Command, Refused, Verb }
import ./desk { Desk, Refusal, StripId, has_added, has_removed, has_set_fader, has_set_muted }
import ./input { Input }
import ./level { Level }
import ./output
import ./report
import ./routing { Feedback, Route, Routes, Tap }

pub type Next = go_on | quit

pub fn run_line(edit desk: Desk, edit input: Input, line: [u8]) -> Next {
  // A command that's refused leaves the desk as it was.
  claim if fails { identical(desk, old desk) }

  // Any other line does just what it was read as.
  claim if succeeds {
    any command.parse(_, _) returned read_as {
      if read_as is some(parsed) {
        is_carried_out(parsed, old desk, desk)
      } else {
        identical(desk, old desk)
      }
    }
  }

  parsed = command.parse(desk, line) else return :go_on
  run(edit desk, edit input, parsed) catch e {
    match e {
      Refusal(refusal) => fail Refused { message: explain(desk, refusal) }
      Feedback(feedback) => fail Refused { message: explain_loop(desk, feedback.chain) }
      else => fail e
    }
  }
}

fn run(edit desk: Desk, edit input: Input, parsed: Command) -> Next {
  claim if fails { identical(desk, old desk) }
  claim if succeeds { is_carried_out(parsed, old desk, desk) }
  claim if succeeds and parsed is :delete(id) {
    not desk.strips.has(id) or Input.confirm returned false
  }

  // No command in a script catches or ignores a signal, so Ctrl-C is left to end the program.
  claim if not (old input).is_typed {
    Signals.catch never called and Signals.open_queue never called
  }

  // A bus that has a route in or out is only deleted after a yes.
  claim before Desk.remove(was, id) {
    last Input.confirm returned true
      or (was.strips.get(id) is some(strip) and strip.kind is :track)
      or every other: StripId {
        not was.routes.has(other, id) and not was.routes.has(id, other)
      }
  }

  match parsed {
    :add(kind, names) => {
      desk.add(kind, names)
      Console.print("added {kind} {names.join(", ")}")
    }
    :set_fader(id, fader) => {
      desk.set_fader(id, fader)
      Console.print("{desk.name_of(id)} fader at {fader} dB")
    }
    :set_muted(id, is_muted) => {
      desk.set_muted(id, is_muted)
      Console.print("{desk.name_of(id)} {if is_muted { "muted" } else { "unmuted" }}")
    }
    :route(source, buses) => {
      desk.connect(source, buses)
      print_routes(desk, source, buses)
    }
    :tick_buses(source) => tick_buses(edit desk, input, source)
    :send(source, bus, level, tap) => send(edit desk, source, bus, level, tap)
    :unroute(source, buses) => {
      desk.disconnect(source, buses)
      print_unrouted(desk, source, buses)
    }
    :delete(id) => delete(edit desk, edit input, id)
    :gains([]) => Console.print("no outputs yet; add a main or an aux")
    :gains(outputs) =>
      _ = output.print_lines(input.is_typed, print => report.gains(desk, outputs, print))
    :show => _ = output.print_lines(input.is_typed, print => report.plan(desk, print))
    :help => Console.print(help())
    :quit => return :quit
  }

  :go_on
}

// True if the command has made its own change to the desk, and no other.
spec fn is_carried_out(parsed: Command, was: Desk, now: Desk) -> Bool {
  has_same_strips = identical(now.strips, was.strips)
  match parsed {
    :add(kind, names) => has_added(was, now, kind, names)
    :set_fader(id, fader) => has_set_fader(was, now, id, fader)
    :set_muted(id, is_muted) => has_set_muted(was, now, id, is_muted)
    :route(source, buses) =>
      has_same_strips and routing.adds_only(was.routes, now.routes, source, buses)
    :tick_buses(source) => has_same_strips and changes_only_ticks(was.routes, now.routes, source)
    :send(source, bus, level, tap) => {
      route = Route { level, tap: tap else was.routes.get(source, bus)?.tap else :post }
      has_same_strips and routing.sets_only(was.routes, now.routes, source, bus, route)
    }
    :unroute(source, buses) =>
      has_same_strips and routing.removes_only(was.routes, now.routes, source, buses)
    :delete(id) => has_removed(was, now, id) or identical(now, was)
    :gains(_) | :show | :help | :quit => identical(now, was)
  }
}

// True if only this source's routes have come or gone, and those that came are plain.
spec fn changes_only_ticks(was: Routes, now: Routes, source: StripId) -> Bool {
  every from: StripId {
    every to: StripId {
      now.get(from, to) == was.get(from, to)
        or (from == source and not now.has(from, to))
        or (from == source and not was.has(from, to) and now.get(from, to) == routing.plain)
    }
  }
}

// Changing only the level of a send keeps its tap.
fn send(edit desk: Desk, source: StripId, bus: StripId, level: Level, tap: Tap?) {
  desk.send(source, bus, Route {
    level,
    tap: tap else desk.routes.get(source, bus)?.tap else :post,
  })

  print_routes(desk, source, [bus])
}

// The list starts as the source's row of the routing matrix, so unticking a bus removes its route.
fn tick_buses(edit desk: Desk, input: Input, source: StripId) {
  if not input.has_prompt {
    fail Refused { message: "name the buses, since ticking them needs a terminal" }
  }

  buses = desk.buses().filter(bus => bus != source)
  if buses.is_empty() {
    fail Refused { message: "there's no bus to route to; add one first" }
  }

  had = desk.buses_of(source)
  labels = buses.map(bus => "{desk.name_of(bus)} ({desk.strips.at(bus).kind})")
  positions = input.tick(
    "Route {desk.name_of(source)} to",
    labels,
    buses.map(bus => had.has(bus)),
  ) else {
    Console.print("the routing is unchanged")
    return
  }

  ticked = positions.map(at => buses[at])

  // allow(slow-guard): it looks up each ticked bus once.
  desk.connect_only(source, ticked)
  print_unrouted(desk, source, had.filter(bus => not ticked.has(bus)))
  print_routes(desk, source, ticked)
}

fn print_routes(desk: Desk, source: StripId, buses: [StripId]) {
  for bus in buses { Console.print(report.path_text(desk, [source, bus])) }
}

fn print_unrouted(desk: Desk, source: StripId, buses: [StripId]) {
  for bus in buses {
    Console.print("{desk.name_of(source)} no longer feeds {desk.name_of(bus)}")
  }
}

fn delete(edit desk: Desk, edit input: Input, id: StripId) {
  // It asks just about a bus that has a route in or out, and keeps it only if the answer is no.
  claim Input.confirm.calls.size == Int(is_bus_in_use(old desk, id))
  claim if fails or Input.confirm returned false {
    identical(desk, old desk)
  } else {
    has_removed(old desk, desk, id)
  }

  name: Text = desk.name_of(id)
  if desk.is_depended_on(id) and not input.confirm(delete_question(desk, id)) {
    Console.print("kept {name}")
    return
  }

  desk.remove(id)
  Console.print("deleted {name}")
}

spec fn is_bus_in_use(desk: Desk, id: StripId) -> Bool {
  desk.strips.get(id) is some(strip)
    and strip.kind is not :track
    and any other: StripId { desk.routes.has(other, id) or desk.routes.has(id, other) }
}

fn delete_question(desk: Desk, bus: StripId) -> Text {
  var links = List<Text>()
  for (verb, others) in [("is fed by", desk.feeders_of(bus)), ("feeds", desk.buses_of(bus))] {
    if not others.is_empty() { links.push("{verb} {desk.names_of(others).join(", ")}") }
  }

  "{desk.name_of(bus)} {links.join(" and ")}. Delete it and its routes?"
}

fn help() -> Text {
  unicode.format_table(Verb.all.map(verb => [verb.usage(), verb.summary]), []).trim_end()
}

fn explain(desk: Desk, refusal: Refusal) -> Text {
  match refusal {
    :name_taken(name) => "the name {name} is taken"
    :not_a_bus(id) => "{desk.name_of(id)} is a track, and only a bus can be fed"
    :not_routed(source, bus) => "{desk.name_of(source)} doesn't feed {desk.name_of(bus)}"
  }
}

fn explain_loop(desk: Desk, chain: [StripId]) -> Text {
  source = desk.name_of(chain[chain.size - 1])
  "that would make a loop: {source} -> {desk.names_of(chain).join(" -> ")}"
}
