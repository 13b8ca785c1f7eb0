// Carries out commands on the desk, and says what each one did.
import sockets { Signals }
import unicode
import ./change { Change }
import ./command { Command, Verb }
import ./desk { Desk, StripId, has_removed }
import ./input { Input }
import ./keyboard
import ./output { Lost, Replies, Stopped }
import ./plan { Plan, is_recorded, is_unchanged, is_undone }
import ./refused { Refused }
import ./report
import ./routing { Routes }

pub type Next = go_on | quit

pub fn run_line(edit plan: Plan, edit input: Input, line: [u8]) -> Next {
  // A command that's refused leaves the desk as it was.
  claim if fails { is_unchanged(old plan, plan) }

  // Any other line does just what it was read as.
  claim if succeeds {
    any command.parse(_, _) returned read_as {
      if read_as is some(parsed) {
        is_carried_out(parsed, line, old plan, plan)
      } else {
        is_unchanged(old plan, plan)
      }
    }
  }

  parsed = command.parse(plan.desk, line) else return :go_on
  run(edit plan, edit input, parsed, line)
}

fn run(edit plan: Plan, edit input: Input, parsed: Command, line: [u8]) -> Next {
  claim if fails { is_unchanged(old plan, plan) }
  claim if succeeds { is_carried_out(parsed, line, old plan, plan) }
  claim if succeeds and parsed is :change(:delete(id)) {
    not plan.desk.strips.has(id) or Input.confirm returned false
  }

  // No command in a script catches or ignores a signal, so Ctrl-C is left to end the program.
  claim if (old input).kind is :script {
    Signals.catch never called and Signals.open_queue never called
  }

  // A bus that has a route in or out is only deleted after a yes.
  claim before Desk.remove(was, id) {
    last Input.confirm returned true
      or (was.strips.get(id) is some(strip) and strip.kind is :track)
      or every other: StripId {
        not was.routes.has(other, id) and not was.routes.has(id, other)
      }
  }

  match parsed {
    :change(:delete(id)) => delete(edit plan, edit input, id, line)
    :change(change) => make_change(edit plan, change, line)
    :tick_buses(source) => tick_buses(edit plan, input, source, line)
    :undo => Replies.print("undid {command.words_of(plan.undo())}")
    :gains([]) => Replies.print("no outputs yet; add a main or an aux")
    :gains(outputs) => print_report(input, print => report.gains(plan.desk, outputs, print))
    :show => print_report(input, print => report.show(plan.desk, print))
    :help => Replies.print(help())
    :quit => return :quit
  }

  :go_on
}

fn print_report(input: Input, write: fn(fn(Str) fails Stopped | Lost) fails Stopped | Lost) {
  // A Ctrl-C that was pressed during the replies to earlier lines doesn't stop this one.
  if input.is_mid_paste { keyboard.queue_waiting_keys() }
  output.print_lines(input.kind, write)
}

// True if the command has made its own change to the desk and no other, and `undo` knows of it.
spec fn is_carried_out(parsed: Command, line: [u8], was: Plan, now: Plan) -> Bool {
  match parsed {
    :change(change) => (change.is_made(was.desk, now.desk) and is_recorded(was, now, line))
      or (change is :delete(_) and is_unchanged(was, now))
    :tick_buses(source) => identical(now.desk.strips, was.desk.strips)
      and changes_only_ticks(was.desk.routes, now.desk.routes, source)
      and is_recorded(was, now, line)
    :undo => is_undone(was, now)
    :gains(_) | :show | :help | :quit => is_unchanged(was, now)
  }
}

// True if only this source's routes have come or gone, and those that came are plain.
spec fn changes_only_ticks(was: Routes, now: Routes, source: StripId) -> Bool {
  every from: StripId {
    every to: StripId {
      now.get(from, to) == was.get(from, to)
        or (from == source and not now.has(from, to))
        or (from == source and not was.has(from, to) and now.get(from, to) == routing.plain)
    }
  }
}

fn make_change(edit plan: Plan, change: Change, line: [u8]) {
  claim if fails { is_unchanged(old plan, plan) }
  claim if succeeds {
    change.is_made(old plan.desk, plan.desk) and is_recorded(old plan, plan, line)
  }

  // No reply is printed until the change has been made, and so saved.
  claim before Replies.print(_) { Plan.make returned _ }

  removals = describe_removals(plan.desk, change)
  plan.make(change, line)
  for removal in removals { Replies.print(removal) }
  desk = plan.desk
  match change {
    :add(kind, names) => Replies.print("added {kind} {names.join(", ")}")
    :set_fader(id, fader) => Replies.print("{desk.name_of(id)} fader at {fader} dB")
    :set_muted(id, is_muted) =>
      Replies.print("{desk.name_of(id)} {if is_muted { "muted" } else { "unmuted" }}")
    :route(source, buses) | :route_only(source, buses) => print_routes(desk, source, buses)
    :send(source, bus, _, _) => print_routes(desk, source, [bus])
    :copy_mix(_, target) => for source in desk.feeders_of(target) {
      print_routes(desk, source, [target])
    }
    :unroute(_, _) | :delete(_) => {}
  }
}

// Returns the part of a reply that has to be worked out before the change is made.
fn describe_removals(desk: Desk, change: Change) -> List<Text> {
  match change {
    :route_only(source, buses) =>
      describe_unrouted(desk, source, desk.buses_of(source).filter(bus => not buses.has(bus)))
    :unroute(source, buses) => describe_unrouted(desk, source, buses)
    :copy_mix(original, target) => desk.feeders_of(target)
      .filter(source => not desk.routes.has(source, original))
      .flat_map(source => describe_unrouted(desk, source, [target]))
    :delete(id) => ["deleted {desk.name_of(id)}"]
    else => []
  }
}

fn describe_unrouted(desk: Desk, source: StripId, buses: [StripId]) -> List<Text> {
  buses.map(bus => "{desk.name_of(source)} no longer feeds {desk.name_of(bus)}")
}

// The list starts as the source's row of the routing matrix, so unticking a bus removes its route.
fn tick_buses(edit plan: Plan, input: Input, source: StripId, line: [u8]) {
  if input.kind is not :prompt {
    fail Refused { message: "name the buses, since ticking them needs a terminal" }
  }

  desk = plan.desk
  buses = desk.buses().filter(bus => bus != source)
  if buses.is_empty() {
    fail Refused { message: "there's no bus to route to; add one first" }
  }

  had = desk.buses_of(source)
  labels = buses.map(bus => "{desk.name_of(bus)} ({desk.strips.at(bus).kind})")
  positions = input.tick(
    "Route {desk.name_of(source)} to",
    labels,
    buses.map(bus => had.has(bus)),
  ) else {
    Replies.print("the routing is unchanged")
    return
  }

  make_change(edit plan, :route_only(source, positions.map(at => buses[at])), line)
}

fn print_routes(desk: Desk, source: StripId, buses: [StripId]) {
  for bus in buses { Replies.print(report.path_text(desk, [source, bus])) }
}

fn delete(edit plan: Plan, edit input: Input, id: StripId, line: [u8]) {
  // It asks just about a bus that has a route in or out, and keeps it only if the answer is no.
  claim Input.confirm.calls.size == Int(is_bus_in_use(old plan.desk, id))
  claim if fails or Input.confirm returned false {
    is_unchanged(old plan, plan)
  } else {
    has_removed(old plan.desk, plan.desk, id) and is_recorded(old plan, plan, line)
  }

  desk = plan.desk
  if desk.is_depended_on(id) and not input.confirm(delete_question(desk, id)) {
    Replies.print("kept {desk.name_of(id)}")
    return
  }

  make_change(edit plan, :delete(id), line)
}

spec fn is_bus_in_use(desk: Desk, id: StripId) -> Bool {
  desk.strips.get(id) is some(strip)
    and strip.kind is not :track
    and any other: StripId { desk.routes.has(other, id) or desk.routes.has(id, other) }
}

fn delete_question(desk: Desk, bus: StripId) -> Text {
  var links = List<Text>()
  for (verb, others) in [("is fed by", desk.feeders_of(bus)), ("feeds", desk.buses_of(bus))] {
    if not others.is_empty() { links.push("{verb} {desk.names_of(others).join(", ")}") }
  }

  "{desk.name_of(bus)} {links.join(" and ")}. Delete it and its routes?"
}

fn help() -> Text {
  unicode.format_table(Verb.all.map(verb => [verb.usage(), verb.summary]), []).trim_end()
}
