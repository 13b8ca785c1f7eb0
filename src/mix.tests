import ./helpers { connect, id, names, send, small_desk }

// Returns the gain from Kick to the mains, and its paths.
fn kick_in_mains(desk: Desk) -> (Db?, List<Text>) {
  mix = Mix(desk, id(desk, "Mains"))
  var paths = List<Text>()
  mix.each_path(id(desk, "Kick"), path => paths.push(names(desk, path)))
  (mix.gain_from(id(desk, "Kick")), paths)
}

fn parallel_desk() -> Desk {
  var desk = small_desk()
  connect(edit desk, "Kick", "B A")
  connect(edit desk, "A", "Mains")
  connect(edit desk, "B", "Mains")
  desk
}

test "separate paths sum as amplitudes" {
  var desk = parallel_desk()
  expect kick_in_mains(desk) == (6.02, ["Kick A Mains", "Kick B Mains"])
  send(edit desk, "A", "B", :db(-20), :post)
  expect kick_in_mains(desk) == (6.44, ["Kick A B Mains", "Kick A Mains", "Kick B Mains"])
}

test "a muted bus takes away only the paths through it" {
  var desk = parallel_desk()
  desk.set_muted(id(desk, "A"), true)
  expect kick_in_mains(desk) == (0, ["Kick B Mains"])
}

test "a muted output hears nothing of what's routed to it" {
  var desk = parallel_desk()
  desk.set_muted(id(desk, "Mains"), true)
  expect kick_in_mains(desk) == (none, [])
  mix = Mix(desk, id(desk, "Mains"))
  expect mix.is_routed(id(desk, "Kick")) and not mix.is_routed(id(desk, "C"))
}

test "a gain is found without walking its paths, of which there are 2^60" {
  var desk = small_desk(), sources = "Kick"
  for n in 0..60 {
    desk.add(:group, ["G{n}"])
    for source in sources.words() { connect(edit desk, source, "G{n}") }
    sources += " G{n}"
  }

  for source in sources.words() { connect(edit desk, source, "Mains") }
  expect Mix(desk, id(desk, "Mains")).gain_from(id(desk, "Kick")) == 361.24
}
