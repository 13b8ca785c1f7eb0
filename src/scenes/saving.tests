// Saving each change and the notes, even if the disk fails or something else changes the file.
import server/scenarios {
  CommandResult, check_all_or_nothing, check_concurrent, main_host, read_file, read_file_bytes,
  remove_file, run_command, set_disk_fault, start_command, write_file,
}
import ../main { with_tool }
import ../model { Model, Step }
import ./harness { expect_on_screen, press, setup, start_at_prompt }
import ./samples { Note, hall, hall_shown, mesh, unrouted_table }

test "the first change creates the file, and the next run carries on from it" with scenarios {
  input = """
    add track Kick Vox
    add aux Wedge
    add main PA
    route Vox PA
    send Vox Wedge -3 pre
    fader Vox -10
    delete Vox
    undo
    """
  stdout = """
    added track Kick, Vox
    added aux Wedge
    added main PA
    Vox -> PA
    Vox -[-3 pre]-> Wedge
    Vox fader at -10 dB
    deleted Vox
    undid delete Vox

    """
  gains = """
    Wedge (aux)
      Kick     -inf dB  not routed
      Vox     -3.00 dB  Vox -[-3 pre]-> Wedge (-3.00 dB)
    PA (main)
      Kick     -inf dB  not routed
      Vox    -10.00 dB  Vox -> PA (-10.00 dB)

    """
  shown = hall_shown.replace("Vox Kick", "Kick Vox")
  with_tool(() => {
    expect run_command("gig.mix", input: input) == CommandResult { stdout }
    expect read_file("gig.mix") == shown
    expect run_command("gig.mix", input: "undo\ngains\nshow\n")
      == CommandResult { exit_code: 1, stdout: gains + shown, stderr: "line 1: nothing to undo\n" }
  })
}

const hall_notes = "# Town Hall, Friday\n# add track Vox # lead singer\n# send Vox Wedge -3 pre # she likes it loud\n"

test "a saved file has its notes and then the plan, and no comment that was piped in"
    with scenarios {
  shown = hall_shown.replace("-10", "-4") + "route Kick PA\n"
  with_tool(() => {
    write_file("shows/hall.mix", hall)
    expect run_command(
      "shows/hall.mix",
      input: "route Kick PA\nmute Snare\nfader Vox -4 # louder\n",
    )
      == CommandResult {
        exit_code: 1,
        stdout: "Kick -> PA\nVox fader at -4 dB\n",
        stderr: "line 2: nothing is named \"Snare\"\n",
      }

    expect read_file("shows/hall.mix") == hall_notes + shown
    expect run_command("shows/hall.mix", input: "show\n") == CommandResult { stdout: shown }
  })
}

test "whatever a note says, it's kept as it was by every save" (notes: [Note; 3]) with scenarios {
  top = concat([notes[0].before.text, notes[0].bytes(is_on_own_line: true)])
  beside = concat(["add track F#", notes[1].before.text, notes[1].bytes(is_on_own_line: false)])
  bottom = notes[2].bytes(is_on_own_line: true)
  kept = concat([top, "\n# ", beside, "\n", bottom, "\n"])
  with_tool(() => {
    write_file("gig.mix", concat([top, "\n\n", beside, "\nmute F#\n", bottom]))
    expect run_command("gig.mix", input: "unmute F#").exit_code == 0
    expect read_file_bytes("gig.mix") == concat([kept, "add track F#\n"])
    expect run_command("gig.mix", input: "delete F#").exit_code == 0
    expect read_file_bytes("gig.mix") == kept
  })
}

test "a run with no change leaves the file as it was written" with scenarios {
  input =
    "unmute Vox\nfader Vox -10\nroute Vox PA Wedge\nsend Vox Wedge -3\ndelete PA\nno\nbad\nundo"
  with_tool(() => {
    write_file("hall.mix", hall)
    expect run_command("hall.mix", input: input).stderr.ends_with("line 8: nothing to undo\n")
    expect read_file("hall.mix") == hall
  })
}

test "a file changes no reply, and ends up with what a plain model has" (steps: List<Step>)
    with scenarios {
  var expected = Model.new()
  for step in mesh + steps { expected.apply(step) }
  with_tool(() => {
    expect run_command("gig.mix", input: expected.script) == run_command("", input: expected.script)
    expect read_file("gig.mix") == expected.show()
    expect run_command("gig.mix", input: "show\ngains") == CommandResult { stdout: expected.look() }
  })
}

test "ticking and undo are in the file once they've replied" with scenarios {
  with_tool(() => {
    app = start_at_prompt("gig.mix")
    press(app, "route Kick\r", "Mains (main)")
    press(app, " \r", "Kick -> Drums")
    expect read_file("gig.mix") == setup + "route Kick Drums\n"
    press(app, "undo\r", "undid route Kick")
    expect read_file("gig.mix") == setup
    press(app, "undo\rundo\rundo\rundo\r", "undid add track Kick")
    expect read_file("gig.mix") == ""
  })
}

test "no folder is made, and a change that can't be saved isn't made" with scenarios {
  with_tool(() => {
    expect run_command("nowhere/gig.mix", input: "add track Vox\nundo\nshow\n") == CommandResult {
      exit_code: 1,
      stdout: "# the desk is empty\n",
      stderr: "line 1: can't save: nowhere/gig.mix: no such file or folder\n"
        + "line 2: nothing to undo\n",
    }
  })
}

test "a change or an undo that a full disk refuses can be tried again" with scenarios {
  (keys, reply, saved) = each(
    ("delete Kick\r", "deleted Kick", setup.trim_prefix("add track Kick\n")),
    ("undo\r", "undid add main Mains", setup.trim_suffix("add main Mains\n")),
  )
  with_tool(() => {
    app = start_at_prompt("gig.mix")
    set_disk_fault(:full)
    press(app, keys, "{keys.trim()}\nrefused: can't save: ")
    press(app, "show\r", "show\n{setup}mix>")
    expect read_file("gig.mix") == setup
    set_disk_fault(:ok)
    press(app, keys, reply)
    expect read_file("gig.mix") == saved
  })
}

test "a kill, a power cut or a failing disk leaves the old plan or the new one" with scenarios {
  with_tool(() => {
    if each(true, false) { write_file("hall.mix", hall) }
    check_all_or_nothing("hall.mix", input: "add track Bass")
  })
}

test "whichever step of a save fails, a change is in the file just if it's acknowledged"
    with scenarios {
  was: Text? = each(hall, none)
  passing = each(0..=8)
  with_tool(() => {
    if was is some(text) { write_file("hall.mix", text) }
    main_host().edit_disk((edit disk) => disk.failing_changes = [passing])
    ran = run_command("hall.mix", input: "add track Bass")
    if ran.exit_code == 0 {
      expect read_file("hall.mix")?.contains("add track Bass\n") == true
    } else {
      expect ran.stdout == "" and ran.stderr.starts_with("line 1: can't save: ")
      expect read_file("hall.mix") == was
    }

    // So no step was left out.
    if passing == 8 { expect ran.exit_code == 0 }
  })
}

test "a refused change that a failing disk left in the file is gone after the next save"
    with scenarios {
  with_tool(() => {
    app = start_at_prompt("gig.mix")
    set_disk_fault(:error_after(1))
    press(app, "mute Kick\r", "refused: can't save: ")
    expect read_file("gig.mix") == setup + "mute Kick\n"
    set_disk_fault(:ok)
    press(app, "mute Band\r", "Band muted\nmix>")
    expect read_file("gig.mix") == setup + "mute Band\n"
  })
}

test "once something else has changed the file, only changes are refused" with scenarios {
  theirs: Text? = each(setup + "# mine\n", setup.replace("Kick", "Kack"), "", none)
  keys = each("mute Kick\r", "undo\r")
  with_tool(() => {
    app = start_at_prompt("gig.mix")
    if theirs is some(text) { write_file("gig.mix", text) } else { remove_file("gig.mix") }
    press(app, keys, "{keys.trim()}\nrefused: gig.mix has changed; open it again\nmix>")
    press(app, "unmute Kick\r", "Kick unmuted\nmix>")
    press(app, "show\r", "show\n{setup}mix>")
    press(app, "gains Wedge\r", unrouted_table("Wedge (aux)"))
    expect read_file("gig.mix") == theirs
  })
}

test "a file that a second run has created isn't overwritten" with scenarios {
  with_tool(() => {
    app = start_command("gig.mix", has_terminal: true)
    expect_on_screen(app, "mix>")
    expect run_command("gig.mix", input: "add track Kick").exit_code == 0
    press(app, "add track {each("Kick", "Vox")}\r", "refused: gig.mix has changed; open it again")
    expect read_file("gig.mix") == "add track Kick\n"
  })
}

test "a file that was removed with its folder has changed" with scenarios {
  with_tool(() => {
    write_file("shows/gig.mix", "")
    app = start_at_prompt("shows/gig.mix")
    main_host().edit_disk((edit disk) => {
      disk.files.retain((path, _) => not path.contains("shows"))
      disk.folders.retain((path, _) => not path.contains("shows"))
    })

    press(app, "mute Kick\r", "refused: shows/gig.mix has changed; open it again")
  })
}

test "of two runs at once, neither loses the other's change" with scenarios {
  with_tool(() => {
    if each(true, false) { write_file("hall.mix", hall) }
    check_concurrent(
      "hall.mix",
      "hall.mix",
      busy: ["has changed"],
      first_input: "add track Bass",
      second_input: "add track Keys",
    )
  })
}

test "what an editor saves while a change waits for the disk isn't lost" with scenarios {
  with_tool(() => {
    app = start_at_prompt("gig.mix")
    set_disk_fault(:slow(500ms))
    app.type_text("mute Kick\r")
    scenarios.wait(250ms)
    write_file("gig.mix", hall)
    expect_on_screen(app, "refused: gig.mix has changed; open it again")
    expect read_file("gig.mix") == hall
  })
}
