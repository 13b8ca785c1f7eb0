import ./helpers { connect, id, ids, names, send, small_desk }
import ./paths { Paths }

// Returns the gain from Kick to the mains, and its paths.
fn kick_in_mains(desk: Desk) -> (Db?, List<Text>) {
  mix = Mix(desk, id(desk, "Mains"))
  var paths = List<Text>()
  var walk = Paths(mix, id(desk, "Kick"))
  while walk.advance() { paths.push(names(desk, walk.current)) }
  (mix.gain_from(id(desk, "Kick")), paths)
}

fn parallel_desk() -> Desk {
  var desk = small_desk()
  connect(edit desk, "Kick", "B A")
  connect(edit desk, "A", "Mains")
  connect(edit desk, "B", "Mains")
  desk
}

test "separate paths sum as amplitudes" {
  var desk = parallel_desk()
  expect kick_in_mains(desk) == (6.02, ["Kick A Mains", "Kick B Mains"])
  send(edit desk, "A", "B", :db(-20), :post)
  expect kick_in_mains(desk) == (6.44, ["Kick A B Mains", "Kick A Mains", "Kick B Mains"])
}

test "a muted bus takes away only the paths through it" {
  var desk = parallel_desk()
  desk.set_muted(id(desk, "A"), true)
  expect kick_in_mains(desk) == (0, ["Kick B Mains"])
}

test "a muted output hears nothing of what's routed to it" {
  var desk = parallel_desk()
  desk.set_muted(id(desk, "Mains"), true)
  expect kick_in_mains(desk) == (none, [])
  mix = Mix(desk, id(desk, "Mains"))
  expect mix.is_routed(id(desk, "Kick")) and not mix.is_routed(id(desk, "C"))
}

test "a gain is found without walking its paths, of which there are 2^60" {
  var desk = small_desk(), sources = "Kick"
  for n in 0..60 {
    desk.add(:group, ["G{n}"])
    for source in sources.words() { connect(edit desk, source, "G{n}") }
    sources += " G{n}"
  }

  for source in sources.words() { connect(edit desk, source, "Mains") }
  expect Mix(desk, id(desk, "Mains")).gain_from(id(desk, "Kick")) == 361.24
}

const strip_names = ["Kick", "A", "B", "C", "D", "E", "Mains"]

// Each strip feeds all the later ones, which makes 32 paths from Kick to the mains.
fn tangled_desk(faders: [level.Setting; 7], sends: [[(level.Setting, routing.Tap); 7]; 7]) -> Desk {
  var desk = small_desk()
  desk.add(:group, ["D", "E"])
  for from, source in strip_names {
    desk.set_fader(id(desk, source), :db(faders[from]))
    for to in from + 1..strip_names.size {
      (db, tap) = sends[from][to]
      send(edit desk, source, strip_names[to], :db(db), tap)
    }
  }

  desk
}

test "a total is the sum as amplitudes of the gains beside its paths" (
  faders: [level.Setting; 7],
  sends: [[(level.Setting, routing.Tap); 7]; 7],
) {
  desk = tangled_desk(faders, sends)
  (total, paths) = kick_in_mains(desk)
  expect paths.size == 32
  gains = paths.map(path => gain.along(desk, ids(desk, path)) else panic("nothing is silent"))

  // Amplitudes are taken relative to the loudest, so that they fit in a float.
  loudest = gains.max() else panic("there are paths")
  var amplitude = 0.0
  for db in gains { amplitude += F64(10).pow(F64((db - loudest).units) / 2000.0) }
  above_loudest = (total else panic("Kick is heard")) - loudest
  expect (F64(above_loudest.units) - 2000.0 * amplitude.log10()).abs() <= 0.500_001
}
