// The table of gains. It's printed a line at a time, since a desk can have very many paths.
import unicode
import ./desk { Desk, StripId }
import ./gain
import ./level
import ./mix { Mix }
import ./routing

const gain_width = 7

// Prints each output's gain from every track, and beside it the paths that produce it.
pub fn gains(desk: Desk, outputs: [StripId], print: fn(Str)) {
  tracks = desk.ids().filter(id => not desk.strips.at(id).kind.is_bus)
  name_width = tracks.map(id => unicode.display_width(desk.name_of(id))).max() else 0
  for output in outputs {
    strip = desk.strips.at(output)
    print("{strip.name} ({strip.kind}{if strip.is_muted { ", muted" } else { "" }})")
    if tracks.is_empty() { print("  no tracks yet") }
    mix = Mix(desk, output)
    for track in tracks { print_track(desk, mix, track, name_width, print) }
  }
}

fn print_track(desk: Desk, mix: Mix, track: StripId, name_width: Int, print: fn(Str)) {
  total = mix.gain_from(track)
  name = unicode.pad_end(desk.name_of(track), name_width)
  var margin = "  {name}  {level.format_gain(total).pad_start(gain_width)} dB  "
  if total is none {
    print(margin + if mix.is_routed(track) { "routed, but silent" } else { "not routed" })
  }

  blank = " ".repeat(unicode.display_width(margin))
  mix.each_path(track, path => {
    print("{margin}{path_text(desk, path)} ({level.format_gain(gain.along(desk, path))} dB)")
    margin = blank
  })
}

// Writes a path as in "Kick -> Drums -[-6 pre]-> Wedge", where the second route is a send.
pub fn path_text(desk: Desk, path: [StripId]) -> Text {
  var text = ""
  for at, id in path {
    if at > 0 {
      route = desk.routes.at(path[at - 1], id)
      text += if route == routing.plain { " -> " } else { " -[{route.level} {route.tap}]-> " }
    }

    text += desk.name_of(id)
  }

  text
}
