// The table of gains, and the plan. They're printed a line at a time, since a desk can have very
// many paths, and `print` can stop them by failing.
import unicode
import ./desk { Desk, StripId }
import ./gain
import ./level
import ./mix { Mix }
import ./paths { Paths }
import ./routing

const gain_width = 7

// Prints each output's gain from every track, and beside it the paths that produce it.
pub fn gains<E>(desk: Desk, outputs: [StripId], print: fn(Str) fails E) {
  tracks = desk.ids().filter(id => not desk.strips.at(id).kind.is_bus)
  name_width = tracks.map(id => unicode.display_width(desk.name_of(id))).max() else 0
  for output in outputs {
    strip = desk.strips.at(output)
    print("{strip.name} ({strip.kind}{if strip.is_muted { ", muted" } else { "" }})")
    if tracks.is_empty() { print("  no tracks yet") }
    mix = Mix(desk, output)
    for track in tracks { print_track(desk, mix, track, name_width, print) }
  }
}

fn print_track<E>(desk: Desk, mix: Mix, track: StripId, name_width: Int, print: fn(Str) fails E) {
  proved require identical(mix.desk, desk)

  // Each path that's heard is printed once, unless `print` fails, and no other is.
  claim before print_path(path: shown) {
    gain.is_heard(desk, shown, track, mix.output) and print_path(path: shown) never called
  }

  claim every heard: List<StripId> {
    if succeeds and gain.is_heard(desk, heard, track, mix.output) { print_path(path: heard) called }
  }

  total = mix.gain_from(track)
  name = unicode.pad_end(desk.name_of(track), name_width)
  var margin = "  {name}  {level.format_gain(total).pad_start(gain_width)} dB  "
  if total is none {
    print(margin + if mix.is_routed(track) { "routed, but silent" } else { "not routed" })
  }

  blank = " ".repeat(unicode.display_width(margin))
  var paths = Paths(mix, track)
  while paths.advance() {
    invariant identical(paths.mix, mix) and paths.source == track
    invariant every other: List<StripId> {
      (print_path(path: other) called)
        == (gain.is_heard(desk, other, track, mix.output) and not paths.is_ahead(other))
    }

    print_path(desk, margin, paths.current, print)
    margin = blank
  }
}

fn print_path<E>(desk: Desk, margin: Str, path: [StripId], print: fn(Str) fails E) {
  print("{margin}{path_text(desk, path)} ({level.format_gain(gain.along(desk, path))} dB)")
}

// Writes a path as in "Kick -> Drums -[-6 pre]-> Wedge", where the second route is a send.
pub fn path_text(desk: Desk, path: [StripId]) -> Text {
  var text = ""
  for at, id in path {
    if at > 0 {
      route = desk.routes.at(path[at - 1], id)
      text += if route == routing.plain { " -> " } else { " -[{route.level} {route.tap}]-> " }
    }

    text += desk.name_of(id)
  }

  text
}

// Prints the commands that rebuild this desk from an empty one.
pub fn show<E>(desk: Desk, print: fn(Str) fails E) {
  ids = desk.ids()
  if ids.is_empty() { print("# the desk is empty") }
  for alike in ids.chunks_by(id => desk.strips.at(id).kind) {
    print("add {desk.strips.at(alike[0]).kind} {desk.names_of(alike).join(" ")}")
  }

  for id in ids { print_settings(desk, id, print) }
}

fn print_settings<E>(desk: Desk, id: StripId, print: fn(Str) fails E) {
  strip = desk.strips.at(id)
  if strip.fader != level.unity { print("fader {strip.name} {strip.fader}") }
  if strip.is_muted { print("mute {strip.name}") }

  buses = desk.buses_of(id)
  assigned = buses.filter(bus => desk.routes.at(id, bus) == routing.plain)
  if not assigned.is_empty() {
    print("route {strip.name} {desk.names_of(assigned).join(" ")}")
  }

  for bus in buses {
    route = desk.routes.at(id, bus)
    if route != routing.plain {
      print("send {strip.name} {desk.name_of(bus)} {route.level} {route.tap}")
    }
  }
}
