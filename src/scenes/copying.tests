// `copy`, which gives one bus the mix of another.
import server/scenarios { CommandResult, read_file, run_command, set_disk_fault, write_file }
import ../main { with_tool }
import ../model { Model, Name, Step }
import ./harness { press, run_after, run_on_small_desk, setup, start_at_prompt }
import ./samples { mesh }

test "a copy gives a bus another's mix, and the two aren't linked afterwards" with scenarios {
  input = """
    add track Kick Bass Vox
    add aux Mon1 Mon2
    fader Kick -5
    fader Vox -10
    send Vox Mon1 -3 pre
    send Kick Mon1 -6
    fader Mon1 -2
    copy Mon1 Mon2
    gains Mon2
    send Vox Mon2 0
    send Kick Mon1 -20
    show
    """
  stdout = """
    added track Kick, Bass, Vox
    added aux Mon1, Mon2
    Kick fader at -5 dB
    Vox fader at -10 dB
    Vox -[-3 pre]-> Mon1
    Kick -[-6 post]-> Mon1
    Mon1 fader at -2 dB
    Kick -[-6 post]-> Mon2
    Vox -[-3 pre]-> Mon2
    Mon2 (aux)
      Kick   -11.00 dB  Kick -[-6 post]-> Mon2 (-11.00 dB)
      Bass     -inf dB  not routed
      Vox     -3.00 dB  Vox -[-3 pre]-> Mon2 (-3.00 dB)
    Vox -[0 pre]-> Mon2
    Kick -[-20 post]-> Mon1
    add track Kick Bass Vox
    add aux Mon1 Mon2
    fader Kick -5
    send Kick Mon1 -20 post
    send Kick Mon2 -6 post
    fader Vox -10
    send Vox Mon1 -3 pre
    send Vox Mon2 0 pre
    fader Mon1 -2

    """
  with_tool(() => {
    expect run_command("", input: input) == CommandResult { stdout }
  })
}

test "a copy replaces only the routes into a bus, and one undo takes it back" with scenarios {
  input = """
    add track Kick Bass Keys Vox
    add aux Mon1 Mon2
    add main Rec
    route Bass Mon1
    send Vox Mon1 -3 pre
    send Keys Mon2 -8 pre
    send Vox Mon2 -12 post
    send Bass Mon2 -4 pre
    route Kick Mon2
    fader Mon2 -6
    mute Mon2
    send Mon2 Rec -1 pre
    COPY mon1 MON2 # same as the singer
    show
    undo
    show
    """
  stdout = """
    added track Kick, Bass, Keys, Vox
    added aux Mon1, Mon2
    added main Rec
    Bass -> Mon1
    Vox -[-3 pre]-> Mon1
    Keys -[-8 pre]-> Mon2
    Vox -[-12 post]-> Mon2
    Bass -[-4 pre]-> Mon2
    Kick -> Mon2
    Mon2 fader at -6 dB
    Mon2 muted
    Mon2 -[-1 pre]-> Rec
    Kick no longer feeds Mon2
    Keys no longer feeds Mon2
    Bass -> Mon2
    Vox -[-3 pre]-> Mon2
    add track Kick Bass Keys Vox
    add aux Mon1 Mon2
    add main Rec
    route Bass Mon1 Mon2
    send Vox Mon1 -3 pre
    send Vox Mon2 -3 pre
    fader Mon2 -6
    mute Mon2
    send Mon2 Rec -1 pre
    undid COPY mon1 MON2
    add track Kick Bass Keys Vox
    add aux Mon1 Mon2
    add main Rec
    route Kick Mon2
    route Bass Mon1
    send Bass Mon2 -4 pre
    send Keys Mon2 -8 pre
    send Vox Mon1 -3 pre
    send Vox Mon2 -12 post
    fader Mon2 -6
    mute Mon2
    send Mon2 Rec -1 pre

    """
  with_tool(() => {
    expect run_command("", input: input) == CommandResult { stdout }
  })
}

test "a copy takes buses, silent sends and muted sources, and drops the bus that it's from"
    with scenarios {
  input = """
    add track Kick Vox Sax
    add group Drums
    add main PA Fill
    route Kick Drums
    send Drums PA -2
    send Vox PA -inf pre
    route Sax PA
    mute Sax
    send PA Fill -6
    copy PA Fill
    gains Fill
    show
    """
  stdout = """
    added track Kick, Vox, Sax
    added group Drums
    added main PA, Fill
    Kick -> Drums
    Drums -[-2 post]-> PA
    Vox -[-inf pre]-> PA
    Sax -> PA
    Sax muted
    PA -[-6 post]-> Fill
    PA no longer feeds Fill
    Vox -[-inf pre]-> Fill
    Sax -> Fill
    Drums -[-2 post]-> Fill
    Fill (main)
      Kick    -2.00 dB  Kick -> Drums -[-2 post]-> Fill (-2.00 dB)
      Vox      -inf dB  routed, but silent
      Sax      -inf dB  routed, but silent
    add track Kick Vox Sax
    add group Drums
    add main PA Fill
    route Kick Drums
    send Vox PA -inf pre
    send Vox Fill -inf pre
    mute Sax
    route Sax PA Fill
    send Drums PA -2 post
    send Drums Fill -2 post

    """
  with_tool(() => {
    expect run_command("", input: input) == CommandResult { stdout }
  })
}

test "a copy needs two different buses, and something that feeds the first" with scenarios {
  input = """
    add track Vox
    add aux Mon1 Mon2
    send Vox Mon1 -3 pre
    copy Mon1
    copy Mon1 Mon2 Mon2
    copy Mon1 mon1
    copy Vox Mon2
    copy Mon1 Vox
    copy Mon1 Mon3
    copy mon2 Mon1
    show
    """
  stdout = """
    added track Vox
    added aux Mon1, Mon2
    Vox -[-3 pre]-> Mon1
    add track Vox
    add aux Mon1 Mon2
    send Vox Mon1 -3 pre

    """
  stderr = """
    line 4: usage: copy FROM TO
    line 5: usage: copy FROM TO
    line 6: can't copy Mon1 to itself
    line 7: Vox is a track, and only a bus can be fed
    line 8: Vox is a track, and only a bus can be fed
    line 9: nothing is named "Mon3"
    line 10: nothing feeds Mon2

    """
  with_tool(() => {
    expect run_command("", input: input) == CommandResult { exit_code: 1, stdout, stderr }
  })
}

test "a copy that would make a loop drops nothing, and leaves nothing to undo" with scenarios {
  (target, way_round) = each(("Band", "Band -> Band"), ("Drums", "Band -> Drums -> Band"))
  routes = "route Kick Drums Mains\nroute Drums Band\nroute Band Mains\n"
  replies = "Kick -> Drums\nKick -> Mains\nDrums -> Band\nBand -> Mains\n"
  with_tool(() => {
    expect run_on_small_desk("{routes}copy Mains {target}\nshow\nundo") == CommandResult {
      exit_code: 1,
      stdout: "{replies}{setup}{routes}undid route Band Mains\n",
      stderr: "line 8: that would make a loop: {way_round}\n",
    }
  })
}

test "a copy is saved as routes and sends, and isn't a change if the bus had that mix"
    with scenarios {
  contents = """
    # Town Hall
    add track Kick Vox
    add aux Mon1 Mon2 Mon3
    send Kick Mon1 -9 pre
    send Vox Mon1 +1.5 pre
    route Vox Mon3

    """
  stdout = """
    Kick -[-9 pre]-> Mon2
    Vox -[+1.5 pre]-> Mon2
    Kick -[-9 pre]-> Mon3
    Vox -[+1.5 pre]-> Mon3
    Kick -[-9 pre]-> Mon3
    Vox -[+1.5 pre]-> Mon3
    undid copy Mon1 Mon3

    """
  shown = """
    add track Kick Vox
    add aux Mon1 Mon2 Mon3
    send Kick Mon1 -9 pre
    send Kick Mon2 -9 pre
    route Vox Mon3
    send Vox Mon1 +1.5 pre
    send Vox Mon2 +1.5 pre

    """
  with_tool(() => {
    write_file("gig.mix", contents)
    expect run_command("gig.mix", input: "copy Mon1 Mon2\ncopy Mon1 Mon3\ncopy Mon2 Mon3\nundo\n")
      == CommandResult { stdout }
    expect read_file("gig.mix") == "# Town Hall\n{shown}"
    expect run_command("gig.mix", input: "show\n") == CommandResult { stdout: shown }
  })
}

test "a copy that can't be saved prints no routes, and isn't made" with scenarios {
  with_tool(() => {
    app = start_at_prompt("gig.mix")
    press(app, "route Kick Drums\rroute Band Wedge\r", "Band -> Wedge\nmix>")
    set_disk_fault(:full)
    press(app, "copy Drums Wedge\r", "copy Drums Wedge\nrefused: can't save: ")
    press(app, "show\r", "show\n{setup}route Kick Drums\nroute Band Wedge\nmix>")
  })
}

test "help lists copy, and a plan can't have it" with scenarios {
  with_tool(() => {
    expect run_on_small_desk("help").stdout.contains("\ncopy FROM TO ")
    write_file(
      "bad.mix",
      "add track Vox\nadd aux Mon1 Mon2\nsend Vox Mon1 -3 pre\ncopy Mon1 Mon2\n",
    )
    expect run_command("bad.mix", input: "show\n") == CommandResult {
      exit_code: 2,
      stderr: "bad.mix line 4: a plan can only have add, fader, mute, route and send\n",
    }
  })
}

// Random steps seldom copy one fed bus to another, so this tries every pair on the desk they leave.
test "each copy prints and leaves what a plain model does" (steps: List<Step>) with scenarios {
  var expected = Model.new()
  for step in mesh + steps { expected.apply(step) }
  with_tool(() => {
    start = copy expected.script
    var stdout = ""
    for original in Name.all {
      for target in Name.all {
        was = expected.show()
        stdout += expected.copy_with_replies(original, target)
        if expected.show() != was {
          stdout += expected.look()
          stdout += expected.undo() else panic("the copy was a change")
        }
      }
    }

    stdout += expected.look()
    ran = run_after(start, expected.script[start.size..])
    expect ran.stdout == stdout
    expect ran.stderr.lines().map(line => "{line.cut(':').0}")
      == expected.refused_lines.map(number => "line {number}")
  })
}
