// The table of gains.
import server/scenarios { CommandResult, run_command }
import ../main { with_tool }
import ../model { Model, Step }
import ./harness { run_after, run_on_small_desk }
import ./samples { mesh, unrouted_table }

test "a desk is routed, and its gains are printed" with scenarios {
  commands = """
    route Kick Drums Mains
    route Drums Mains
    send Kick Wedge -3 pre
    fader Kick -10
    gains
    """
  stdout = """
    Kick -> Drums
    Kick -> Mains
    Drums -> Mains
    Kick -[-3 pre]-> Wedge
    Kick fader at -10 dB
    Wedge (aux)
      Kick    -3.00 dB  Kick -[-3 pre]-> Wedge (-3.00 dB)
    Mains (main)
      Kick    -3.98 dB  Kick -> Drums -> Mains (-10.00 dB)
                        Kick -> Mains (-10.00 dB)

    """
  with_tool(() => {
    expect run_on_small_desk(commands) == CommandResult { stdout }
  })
}

test "gains prints every output, or just those named" with scenarios {
  (wedge, mains, ears) =
    (unrouted_table("Wedge (aux)"), unrouted_table("Mains (main)"), unrouted_table("Ears (aux)"))
  with_tool(() => {
    expect run_on_small_desk("add aux Ears\ngains").stdout == "added aux Ears\n{wedge}{mains}{ears}"
    expect run_on_small_desk("add aux Ears\ngains Ears Wedge").stdout
      == "added aux Ears\n{ears}{wedge}"
  })
}

test "a track's three ways to the mains are summed, and a mute takes one away" with scenarios {
  input = """
    add track Kick
    add group Drums Crush
    add main PA
    route Kick Drums Crush PA
    route Drums PA
    send Crush PA -6
    fader Drums -3
    fader PA -1
    gains
    mute Crush
    gains

    """
  stdout = """
    added track Kick
    added group Drums, Crush
    added main PA
    Kick -> Drums
    Kick -> Crush
    Kick -> PA
    Drums -> PA
    Crush -[-6 post]-> PA
    Drums fader at -3 dB
    PA fader at -1 dB
    PA (main)
      Kick    +5.88 dB  Kick -> Drums -> PA (-4.00 dB)
                        Kick -> Crush -[-6 post]-> PA (-7.00 dB)
                        Kick -> PA (-1.00 dB)
    Crush muted
    PA (main)
      Kick    +3.65 dB  Kick -> Drums -> PA (-4.00 dB)
                        Kick -> PA (-1.00 dB)

    """
  with_tool(() => {
    expect run_command("", input: input) == CommandResult { stdout }
  })
}

test "a fader that's off leaves only a pre-fader send, and a mute leaves nothing" with scenarios {
  input = """
    add track Vox
    add aux Wedge Verb
    add main PA
    send Vox Wedge -3 pre
    send Vox Verb -10
    route Verb PA
    route Vox PA
    gains PA
    fader Vox off
    gains PA Wedge
    mute Vox
    gains Wedge
    unmute Vox
    mute Wedge
    gains Wedge

    """
  stdout = """
    added track Vox
    added aux Wedge, Verb
    added main PA
    Vox -[-3 pre]-> Wedge
    Vox -[-10 post]-> Verb
    Verb -> PA
    Vox -> PA
    PA (main)
      Vox    +2.39 dB  Vox -[-10 post]-> Verb -> PA (-10.00 dB)
                       Vox -> PA (0.00 dB)
    Vox fader at -inf dB
    PA (main)
      Vox     -inf dB  routed, but silent
    Wedge (aux)
      Vox    -3.00 dB  Vox -[-3 pre]-> Wedge (-3.00 dB)
    Vox muted
    Wedge (aux)
      Vox     -inf dB  routed, but silent
    Vox unmuted
    Wedge muted
    Wedge (aux, muted)
      Vox     -inf dB  routed, but silent

    """
  with_tool(() => {
    expect run_command("", input: input) == CommandResult { stdout }
  })
}

test "the gains and refusals are those of a plain model" (starts_routed: Bool, steps: List<Step>)
    with scenarios {
  var expected = Model.new()
  if starts_routed {
    for step in mesh { expected.apply(step) }
  }

  for step in steps { expected.apply(step) }
  with_tool(() => {
    ran = run_after(expected.script, "gains")
    expect ran.stdout == expected.gains()
    expect ran.stderr.lines().map(line => "{line.cut(':').0}")
      == expected.refused_lines.map(number => "line {number}")
    expect ran.exit_code == if expected.refused_lines.is_empty() { 0 } else { 1 }

    // What `show` prints is the whole desk, is accepted, and gives the same gains.
    shown = run_after(expected.script, "show").stdout
    expect shown == expected.show()
    rebuilt = run_command("", input: shown + "gains")
    expect rebuilt.exit_code == 0 and rebuilt.stdout.ends_with(expected.gains())
  })
}
