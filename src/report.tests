import ./helpers { connect, id, ids, send, small_desk }

fn gains_text(desk: Desk, outputs: Str) -> Text {
  var lines = List<Text>()
  gains(desk, ids(desk, outputs), line => lines.push(line))
  lines.join("\n")
}

test "every track has a gain, with its paths or the reason that there's none" {
  var desk = small_desk()
  desk.add(:track, ["Flöte", "Vox"])
  connect(edit desk, "Kick", "A")
  send(edit desk, "Kick", "Mains", :db(-6), :pre)
  connect(edit desk, "A", "Mains")
  send(edit desk, "Vox", "A", :off, :post)
  expect gains_text(desk, "Mains") == """
    Mains (main)
      Kick     +3.53 dB  Kick -> A -> Mains (0.00 dB)
                         Kick -[-6 pre]-> Mains (-6.00 dB)
      Flöte     -inf dB  not routed
      Vox       -inf dB  routed, but silent
    """
}

test "paths line up after a name that has more bytes than columns" {
  var desk = Desk.new()
  desk.add(:track, ["Flöte"])
  desk.add(:main, ["A", "B"])
  connect(edit desk, "Flöte", "A B")
  connect(edit desk, "A", "B")
  expect gains_text(desk, "B") == """
    B (main)
      Flöte    +6.02 dB  Flöte -> A -> B (0.00 dB)
                         Flöte -> B (0.00 dB)
    """
}

test "an output says if it's muted, or if there are no tracks" {
  var desk = Desk.new()
  desk.add(:aux, ["Wedge"])
  desk.set_muted(id(desk, "Wedge"), true)
  expect gains_text(desk, "Wedge") == "Wedge (aux, muted)\n  no tracks yet"
}
