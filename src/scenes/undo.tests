// `undo`.
import server/scenarios { CommandResult, run_command }
import ../main { with_tool }
import ../model { Model, Step }
import ./harness { down, press, run_after, run_on_small_desk, setup, start_at_prompt }
import ./samples { mesh }

test "undo brings a deleted bus back in its place, with all of its settings" with scenarios {
  input = """
    add track Kick
    add group Drums Band
    add main PA
    route Kick Drums Band
    send Drums PA -2 pre
    fader Drums -6
    mute Drums
    delete Drums
    yes
    add track Drums
    undo
    undo
    show
    """
  stdout = """
    added track Kick
    added group Drums, Band
    added main PA
    Kick -> Drums
    Kick -> Band
    Drums -[-2 pre]-> PA
    Drums fader at -6 dB
    Drums muted
    Drums is fed by Kick and feeds PA. Delete it and its routes? [yes/no]
    deleted Drums
    added track Drums
    undid add track Drums
    undid delete Drums
    add track Kick
    add group Drums Band
    add main PA
    route Kick Drums Band
    fader Drums -6
    mute Drums
    send Drums PA -2 pre

    """
  with_tool(() => {
    expect run_command("", input: input) == CommandResult { stdout }
  })
}

test "undo passes over what changed nothing, and gives the words as they were typed"
    with scenarios {
  input = """
    add track Vox
    add aux Wedge Ears
    send Vox Wedge -3 pre
    ROUTE  vox   wedge ears # both
    route Vox Ears
    fader Vox 0
    delete Ears
    no
    route Ears Vox
    undo # oops
    show
    undo
    undo
    undo
    undo
    show
    """
  stdout = """
    added track Vox
    added aux Wedge, Ears
    Vox -[-3 pre]-> Wedge
    Vox -[-3 pre]-> Wedge
    Vox -> Ears
    Vox -> Ears
    Vox fader at 0 dB
    Ears is fed by Vox. Delete it and its routes? [yes/no]
    kept Ears
    undid ROUTE vox wedge ears
    add track Vox
    add aux Wedge Ears
    send Vox Wedge -3 pre
    undid send Vox Wedge -3 pre
    undid add aux Wedge Ears
    undid add track Vox
    # the desk is empty

    """
  stderr = "line 9: Vox is a track, and only a bus can be fed\nline 15: nothing to undo\n"
  with_tool(() => {
    expect run_command("", input: input) == CommandResult { exit_code: 1, stdout, stderr }
  })
}

test "undo takes no other words, and help lists it" with scenarios {
  with_tool(() => {
    expect run_on_small_desk("undo 2")
      == CommandResult { exit_code: 1, stderr: "line 5: usage: undo\n" }
    expect run_on_small_desk("help").stdout.contains("\nundo ")
  })
}

test "a round of ticks is undone whole, unless it changed nothing" with scenarios {
  with_tool(() => {
    app = start_at_prompt()
    press(app, "send Kick Drums -6 pre\r", "]-> Drums\nmix>")
    press(app, "route kick\r", "Mains (main)")
    press(app, " {down} {down} \r", "Kick -> Wedge\nmix>")
    press(app, "route Band\r", "Mains (main)")
    app.type_text("\r")
    press(app, "undo\r", "undid route kick\nmix>")
    press(app, "show\r", setup + "send Kick Drums -6 pre\nmix>")
  })
}

test "each undo leaves what a plain model had before that change" (steps: List<Step>)
    with scenarios {
  var expected = Model.new()
  for step in mesh + steps { expected.apply(step) }
  with_tool(() => {
    start = copy expected.script
    var stdout = ""
    while expected.undo() is some(replies) { stdout += replies + expected.look() }
    expect run_after(start, expected.script[start.size..]).stdout == stdout
  })
}
