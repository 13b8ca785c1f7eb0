import ./helpers { connect, id, ids, send, small_desk }

// Kick feeds A by a send at -10 dB, and A feeds the mains.
fn desk_with_send(tap: routing.Tap) -> Desk {
  var desk = small_desk()
  send(edit desk, "Kick", "A", :db(-10), tap)
  connect(edit desk, "A", "Mains")
  desk.set_fader(id(desk, "Kick"), :db(-3))
  desk.set_fader(id(desk, "A"), :db(1.5))
  desk.set_fader(id(desk, "Mains"), :db(-0.25))
  desk
}

fn kick_gain(desk: Desk) -> Db? { along(desk, ids(desk, "Kick A Mains")) }

test "gains add along a path, and only a post-fader send includes its fader" {
  expect kick_gain(desk_with_send(:post)) == -11.75
  expect kick_gain(desk_with_send(:pre)) == -8.75
}

test "a fader at minus infinity cuts only a post-fader send" (tap: routing.Tap) {
  var desk = desk_with_send(tap)
  desk.set_fader(id(desk, "Kick"), :off)
  expect kick_gain(desk) == if tap is :pre { -8.75 } else { none }
}

test "a mute anywhere on a path cuts it" (tap: routing.Tap) {
  var desk = desk_with_send(tap)
  desk.set_muted(id(desk, each("Kick", "A", "Mains")), true)
  expect kick_gain(desk) is none
}

test "a send at minus infinity cuts its path" (tap: routing.Tap) {
  var desk = desk_with_send(tap)
  send(edit desk, "Kick", "A", :off, tap)
  expect kick_gain(desk) is none
}
