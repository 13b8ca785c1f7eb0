// These tests run the real main on a simulated machine. So do those in scenes/, which has a file
// for each subject.
import unix
import server/scenarios {
  CommandResult, becomes_true, check_all_or_nothing, check_concurrent, main_host, read_file,
  read_file_bytes, remove_file, run_command, set_disk_fault, start_command, write_file,
}
import ./model { Model, Step }
import ./scenes/harness {
  Entry, Term, enter, expect_on_screen, pasted, press, reasons, run_after, screen, setup,
  start_at_prompt, start_piped,
}
import ./scenes/samples {
  Note, Space, every_kind_of_line, hall, hall_shown, mesh, routed, unrouted_table,
}

pub fn with_tool(scene: fn()) { scenarios.run(main, autostart: false, scene) }

test "Tab completes names, and leaving prints the plan" with scenarios {
  with_tool(() => {
    app = start_at_prompt()
    press(app, "sen\t kk\t wdg\t -6 pr\t\r", "Kick -[-6 pre]-> Wedge\nmix>")
    press(app, "route Band Band\r", "refused: that would make a loop: Band -> Band\nmix>")
    press(app, "delete Kick\u{3}mute Band\r", "Band muted\nmix>")
    press(app, "\u{4}", setup + "send Kick Wedge -6 pre\nmute Band")
    expect app.wait_for_exit(1s) == 0
  })
}

test "quit prints the plan too, and a mistyped line hasn't changed it" with scenarios {
  with_tool(() => {
    app = start_at_prompt()
    press(app, "mute Kick Band\r", "refused: usage: mute NAME\nmix>")
    press(app, "quit\r", "paste these lines at the prompt.\n{setup.trim_end()}")
    expect app.wait_for_exit(1s) == 0
  })
}

test "a signal that ends any question still prints the plan" with scenarios {
  (keys, question) =
    each(("mute Ki", "mute Ki"), ("route Kick\r", "Mains (main)"), ("delete Drums\r", "[y/N]"))
  signal: unix.SignalKind = each(:int, :term)
  with_tool(() => {
    app = start_at_prompt()
    press(app, "route Kick Drums\r", "Kick -> Drums\nmix>")
    press(app, keys, question)
    app.signal(signal)
    expect app.wait_for_exit(1s) == signal.exit_code()
    expect screen(app).contains("paste these lines at the prompt.\n{setup}route Kick Drums")
  })
}

test "a plan opens with no replies, and its lines can't be undone and aren't counted"
    with scenarios {
  with_tool(() => {
    write_file("hall.mix", each(hall, "\u{feff}{hall}", hall.replace("\n", "\r\n").trim_end()))
    expect run_command("hall.mix", input: "show\nundo")
      == CommandResult { exit_code: 1, stdout: hall_shown, stderr: "line 2: nothing to undo\n" }
  })
}

test "the prompt says whether the plan is new, and a missing one is an empty desk" with scenarios {
  with_tool(() => {
    write_file("hall.mix", "")
    expect_on_screen(start_command("hall.mix", has_terminal: true), "opened hall.mix\nType help")
    expect_on_screen(start_command("gig.mix", has_terminal: true), "new plan gig.mix\nType help")
    expect run_command("gig.mix", input: "show")
      == CommandResult { stdout: "# the desk is empty\n" }
    expect read_file("gig.mix") is none
  })
}

test "a plan with a bad line doesn't open, and no command runs" with scenarios {
  only = "a plan can only have add, fader, mute, route and send"
  (line, reason) = each(
    ("route B A", "that would make a loop: B -> A -> B"),
    ("solo Vox", `there's no command "solo"; try help`),
    ("route Vox", "name the buses, since a plan can't tick them"),
    ("unmute Vox", only),
    ("unroute A B", only),
    ("copy B A", only),
    ("delete Vox", only),
    ("undo", only),
    ("gains", only),
    ("show", only),
    ("help", only),
    ("quit", only),
  )
  contents = "add track Vox\nadd group A B\n\n# the stems\nroute A B\n{line}\nadd main PA\nbad\n"
  with_tool(() => {
    write_file("gig.mix", contents)
    expect run_command("gig.mix", input: "add track Kick\nshow\n")
      == CommandResult { exit_code: 2, stderr: "gig.mix line 6: {reason}\n" }
    expect read_file("gig.mix") == contents
  })
}

test "a file that can't be read isn't taken for an empty desk" with scenarios {
  with_tool(() => {
    write_file("shows/hall.mix", hall)
    ran = run_command(each("shows", "shows/hall.mix/gig.mix"), input: "show")
    expect ran.exit_code == 2 and ran.stdout == "" and ran.stderr.starts_with("mixbus: ")
  })
}

test "the first change creates the file, and the next run carries on from it" with scenarios {
  input = """
    add track Kick Vox
    add aux Wedge
    add main PA
    route Vox PA
    send Vox Wedge -3 pre
    fader Vox -10
    delete Vox
    undo
    """
  stdout = """
    added track Kick, Vox
    added aux Wedge
    added main PA
    Vox -> PA
    Vox -[-3 pre]-> Wedge
    Vox fader at -10 dB
    deleted Vox
    undid delete Vox

    """
  gains = """
    Wedge (aux)
      Kick     -inf dB  not routed
      Vox     -3.00 dB  Vox -[-3 pre]-> Wedge (-3.00 dB)
    PA (main)
      Kick     -inf dB  not routed
      Vox    -10.00 dB  Vox -> PA (-10.00 dB)

    """
  shown = hall_shown.replace("Vox Kick", "Kick Vox")
  with_tool(() => {
    expect run_command("gig.mix", input: input) == CommandResult { stdout }
    expect read_file("gig.mix") == shown
    expect run_command("gig.mix", input: "undo\ngains\nshow\n")
      == CommandResult { exit_code: 1, stdout: gains + shown, stderr: "line 1: nothing to undo\n" }
  })
}

const hall_notes = "# Town Hall, Friday\n# add track Vox # lead singer\n# send Vox Wedge -3 pre # she likes it loud\n"

test "a saved file has its notes and then the plan, and no comment that was piped in"
    with scenarios {
  shown = hall_shown.replace("-10", "-4") + "route Kick PA\n"
  with_tool(() => {
    write_file("shows/hall.mix", hall)
    expect run_command(
      "shows/hall.mix",
      input: "route Kick PA\nmute Snare\nfader Vox -4 # louder\n",
    )
      == CommandResult {
        exit_code: 1,
        stdout: "Kick -> PA\nVox fader at -4 dB\n",
        stderr: "line 2: nothing is named \"Snare\"\n",
      }

    expect read_file("shows/hall.mix") == hall_notes + shown
    expect run_command("shows/hall.mix", input: "show\n") == CommandResult { stdout: shown }
  })
}

test "whatever a note says, it's kept as it was by every save" (notes: [Note; 3]) with scenarios {
  top = concat([notes[0].before.text, notes[0].bytes(is_on_own_line: true)])
  beside = concat(["add track F#", notes[1].before.text, notes[1].bytes(is_on_own_line: false)])
  bottom = notes[2].bytes(is_on_own_line: true)
  kept = concat([top, "\n# ", beside, "\n", bottom, "\n"])
  with_tool(() => {
    write_file("gig.mix", concat([top, "\n\n", beside, "\nmute F#\n", bottom]))
    expect run_command("gig.mix", input: "unmute F#").exit_code == 0
    expect read_file_bytes("gig.mix") == concat([kept, "add track F#\n"])
    expect run_command("gig.mix", input: "delete F#").exit_code == 0
    expect read_file_bytes("gig.mix") == kept
  })
}

test "a run with no change leaves the file as it was written" with scenarios {
  input =
    "unmute Vox\nfader Vox -10\nroute Vox PA Wedge\nsend Vox Wedge -3\ndelete PA\nno\nbad\nundo"
  with_tool(() => {
    write_file("hall.mix", hall)
    expect run_command("hall.mix", input: input).stderr.ends_with("line 8: nothing to undo\n")
    expect read_file("hall.mix") == hall
  })
}

test "a file changes no reply, and ends up with what a plain model has" (steps: List<Step>)
    with scenarios {
  var expected = Model.new()
  for step in mesh + steps { expected.apply(step) }
  with_tool(() => {
    expect run_command("gig.mix", input: expected.script) == run_command("", input: expected.script)
    expect read_file("gig.mix") == expected.show()
    expect run_command("gig.mix", input: "show\ngains") == CommandResult { stdout: expected.look() }
  })
}

test "ticking and undo are in the file once they've replied" with scenarios {
  with_tool(() => {
    app = start_at_prompt("gig.mix")
    press(app, "route Kick\r", "Mains (main)")
    press(app, " \r", "Kick -> Drums")
    expect read_file("gig.mix") == setup + "route Kick Drums\n"
    press(app, "undo\r", "undid route Kick")
    expect read_file("gig.mix") == setup
    press(app, "undo\rundo\rundo\rundo\r", "undid add track Kick")
    expect read_file("gig.mix") == ""
  })
}

test "no folder is made, and a change that can't be saved isn't made" with scenarios {
  with_tool(() => {
    expect run_command("nowhere/gig.mix", input: "add track Vox\nundo\nshow\n") == CommandResult {
      exit_code: 1,
      stdout: "# the desk is empty\n",
      stderr: "line 1: can't save: nowhere/gig.mix: no such file or folder\n"
        + "line 2: nothing to undo\n",
    }
  })
}

test "a change or an undo that a full disk refuses can be tried again" with scenarios {
  (keys, reply, saved) = each(
    ("delete Kick\r", "deleted Kick", setup.trim_prefix("add track Kick\n")),
    ("undo\r", "undid add main Mains", setup.trim_suffix("add main Mains\n")),
  )
  with_tool(() => {
    app = start_at_prompt("gig.mix")
    set_disk_fault(:full)
    press(app, keys, "{keys.trim()}\nrefused: can't save: ")
    press(app, "show\r", "show\n{setup}mix>")
    expect read_file("gig.mix") == setup
    set_disk_fault(:ok)
    press(app, keys, reply)
    expect read_file("gig.mix") == saved
  })
}

test "once something else has changed the file, only changes are refused" with scenarios {
  theirs: Text? = each(setup + "# mine\n", setup.replace("Kick", "Kack"), "", none)
  keys = each("mute Kick\r", "undo\r")
  with_tool(() => {
    app = start_at_prompt("gig.mix")
    if theirs is some(text) { write_file("gig.mix", text) } else { remove_file("gig.mix") }
    press(app, keys, "{keys.trim()}\nrefused: gig.mix has changed; open it again\nmix>")
    press(app, "unmute Kick\r", "Kick unmuted\nmix>")
    press(app, "show\r", "show\n{setup}mix>")
    press(app, "gains Wedge\r", unrouted_table("Wedge (aux)"))
    expect read_file("gig.mix") == theirs
  })
}

test "a file that a second run has created isn't overwritten" with scenarios {
  with_tool(() => {
    app = start_command("gig.mix", has_terminal: true)
    expect_on_screen(app, "mix>")
    expect run_command("gig.mix", input: "add track Kick").exit_code == 0
    press(app, "add track {each("Kick", "Vox")}\r", "refused: gig.mix has changed; open it again")
    expect read_file("gig.mix") == "add track Kick\n"
  })
}

test "a kill, a power cut or a failing disk leaves the old plan or the new one" with scenarios {
  with_tool(() => {
    if each(true, false) { write_file("hall.mix", hall) }
    check_all_or_nothing("hall.mix", input: "add track Bass")
  })
}

test "whichever step of a save fails, a change is in the file just if it's acknowledged"
    with scenarios {
  was: Text? = each(hall, none)
  passing = each(0..=8)
  with_tool(() => {
    if was is some(text) { write_file("hall.mix", text) }
    main_host().edit_disk((edit disk) => disk.failing_changes = [passing])
    ran = run_command("hall.mix", input: "add track Bass")
    if ran.exit_code == 0 {
      expect read_file("hall.mix")?.contains("add track Bass\n") == true
    } else {
      expect ran.stdout == "" and ran.stderr.starts_with("line 1: can't save: ")
      expect read_file("hall.mix") == was
    }

    // So no step was left out.
    if passing == 8 { expect ran.exit_code == 0 }
  })
}

test "a refused change that a failing disk left in the file is gone after the next save"
    with scenarios {
  with_tool(() => {
    app = start_at_prompt("gig.mix")
    set_disk_fault(:error_after(1))
    press(app, "mute Kick\r", "refused: can't save: ")
    expect read_file("gig.mix") == setup + "mute Kick\n"
    set_disk_fault(:ok)
    press(app, "mute Band\r", "Band muted\nmix>")
    expect read_file("gig.mix") == setup + "mute Band\n"
  })
}

test "a file that was removed with its folder has changed" with scenarios {
  with_tool(() => {
    write_file("shows/gig.mix", "")
    app = start_at_prompt("shows/gig.mix")
    main_host().edit_disk((edit disk) => {
      disk.files.retain((path, _) => not path.contains("shows"))
      disk.folders.retain((path, _) => not path.contains("shows"))
    })

    press(app, "mute Kick\r", "refused: shows/gig.mix has changed; open it again")
  })
}

test "of two runs at once, neither loses the other's change" with scenarios {
  with_tool(() => {
    if each(true, false) { write_file("hall.mix", hall) }
    check_concurrent(
      "hall.mix",
      "hall.mix",
      busy: ["has changed"],
      first_input: "add track Bass",
      second_input: "add track Keys",
    )
  })
}

test "what an editor saves while a change waits for the disk isn't lost" with scenarios {
  with_tool(() => {
    app = start_at_prompt("gig.mix")
    set_disk_fault(:slow(500ms))
    app.type_text("mute Kick\r")
    scenarios.wait(250ms)
    write_file("gig.mix", hall)
    expect_on_screen(app, "refused: gig.mix has changed; open it again")
    expect read_file("gig.mix") == hall
  })
}

test "leaving prints the plan only if the file no longer holds it" with scenarios {
  (theirs, is_printed): (Text?, Bool) = each(
    (setup, false),
    ("# checked\n{setup}", false),
    (setup + "mute Kick\n", true),
    (setup + "mute\n", true),
    (none, true),
  )
  way = each("quit\r", "\u{4}", "SIGTERM")
  with_tool(() => {
    app = start_at_prompt("gig.mix")
    if theirs is some(text) { write_file("gig.mix", text) } else { remove_file("gig.mix") }
    if way == "SIGTERM" { app.signal(:term) } else { app.type_text(way) }
    expect app.wait_for_exit(1s) == if way == "SIGTERM" { 143 } else { 0 }
    expect screen(app).contains("at the prompt.\n{setup.trim_end()}") == is_printed
    expect screen(app).contains("To carry on") == is_printed
    expect read_file("gig.mix") == theirs
  })
}

const farewell = "# To carry on another time, paste these lines at the prompt.\n"
const closed = "mixbus: can't write to standard output: it's closed\n"

type FewSteps = List<Step> where it.size <= 5

test "whenever a typed session's output is lost, it stops there, and the plan is kept" (
  steps: FewSteps,
  term: Term,
  has_file: Bool,
) with scenarios {
  var expected = Model.new()
  for step in steps { expected.apply(step) }
  last_line = each("add track Last\n", "gains\n", "show\n", "help\n")
  with_tool(() => {
    // The command whose reply is lost has been carried out, and no later one is.
    shown = run_after(expected.script + last_line, "show").stdout

    app = start_piped(term, if has_file { "gig.mix" } else { "" })
    enter(app, expected.script)
    app.close_output()
    enter(app, "{last_line}add track Late\nquit\n")
    expect app.wait_for_exit(1s) == 2
    expect app.stderr().cut_text(closed).1 == if has_file { "" } else { farewell + shown }
    expect read_file("gig.mix") == if has_file { shown } else { none }
  })
}

test "if leaving can't print the plan on standard output, it's on standard error" with scenarios {
  (term, keys): (Term, Str) = each((:xterm, "quit\r"), (:xterm, "\u{4}"), (:dumb, "quit\r"))
  with_tool(() => {
    app = start_piped(term)
    enter(app, setup)
    app.close_output()
    app.type_text(keys)
    expect app.wait_for_exit(1s) == 2
    expect app.stderr().cut_text(closed).1 == farewell + setup
  })
}

test "a question that couldn't be printed isn't answered" with scenarios {
  with_tool(() => {
    app = start_piped(:dumb)
    enter(app, setup + routed)
    app.close_output()
    enter(app, "delete Drums\nyes\n")
    expect app.wait_for_exit(1s) == 2
    expect app.stderr() == closed + farewell + setup + routed
  })
}

const not_utf8 = "refused: the line isn't UTF-8\nmix>"

test "the prompt refuses a name that isn't UTF-8, and doesn't alter it" with scenarios {
  (o_umlaut, u_umlaut, e_acute): (List<u8>, List<u8>, List<u8>) = ([0xf6], [0xfc], [0xe9])
  keys = each(
    concat(["add track Fl", o_umlaut, "te\r"]),
    concat(["mute Ki", u_umlaut, "ck\r"]),
    pasted(concat(["add track Caf", e_acute])),
  )
  with_tool(() => {
    app = start_at_prompt()
    press(app, keys, not_utf8)
    press(app, "show\r", "show\n{setup}mix>")
  })
}

// Pieces of a line that are no editing keys. Bytes are seldom whole characters, and often parts.
type HighByte = u8 where it >= 0x80
type Piece = byte(HighByte) | letter | accented | wide | replacement | space | mark
type Pieces = List<Piece> where it.size <= 8

fn bytes_of(pieces: Pieces) -> List<u8> {
  pieces.flat_map(piece => match piece {
    :byte(byte) => List.filled(1, u8(byte))
    :letter => concat(["x"])
    :accented => concat(["é"])
    :wide => concat(["🎸"])
    :replacement => concat(["\u{fffd}"])
    :space => concat([" "])
    :mark => concat([" # "])
  })
}

test "a line's bytes mean at the prompt what they do in a script" (pieces: Pieces, entry: Entry)
    with scenarios {
  line = concat(["add track A", bytes_of(pieces)])
  with_tool(() => {
    script = run_command("script.mix", input: line)
    app = start_piped(:xterm, "typed.mix")
    enter(app, line, entry)
    expect read_file_bytes("typed.mix") == read_file_bytes("script.mix")
    expect reasons(app.stderr(), "refused: ") == reasons(script.stderr, "line 1: ")
  })
}

test "at the prompt, a bad byte can be in a comment or be erased, but spoils an answer"
    with scenarios {
  e_acute: List<u8> = [0xe9]
  with_tool(() => {
    app = start_at_prompt()
    press(app, concat(["route Kick Drums # caf", e_acute, "\r"]), "Kick -> Drums\nmix>")
    press(app, concat(["add track Caf", e_acute, "\u{7f}e\r"]), "added track Cafe\nmix>")
    press(app, "delete Drums\r", "[y/N]")
    app.type_bytes(concat(["y", e_acute, "\r"]))
    press(app, "\u{3}", "kept Drums\nmix>")
  })
}

test "CR alone ends a line of a script, and its comment" with scenarios {
  input = "# Town Hall\radd track Kick Vox\radd main PA # front of house\rroute Vox PA\r"
    + "fader Vox -6\rgains\r"
  stdout = """
    added track Kick, Vox
    added main PA
    Vox -> PA
    Vox fader at -6 dB
    PA (main)
      Kick     -inf dB  not routed
      Vox     -6.00 dB  Vox -> PA (-6.00 dB)

    """
  with_tool(() => {
    expect run_command("", input: input) == CommandResult { stdout }
  })
}

test "a script can mix its line endings, and CR LF counts as one" with scenarios {
  input = "add track Vox\r\nadd aux Wedge Side\r\rroute Vox Wedge Side\ndelete Wedge\r"
    + "yes # sure\r\ndelete Side\rno\rmute Sax\r\nundo\rshow"
  stdout = """
    added track Vox
    added aux Wedge, Side
    Vox -> Wedge
    Vox -> Side
    Wedge is fed by Vox. Delete it and its routes? [yes/no]
    deleted Wedge
    Side is fed by Vox. Delete it and its routes? [yes/no]
    kept Side
    undid delete Wedge
    add track Vox
    add aux Wedge Side
    route Vox Wedge Side

    """
  stderr = "line 9: nothing is named \"Sax\"\n"
  with_tool(() => {
    expect run_command("", input: input) == CommandResult { exit_code: 1, stdout, stderr }
  })
}

test "a plan whose lines end in CR opens, and its notes are saved ending in LF" with scenarios {
  names = "add track Kick Vox\nadd aux Wedge\n"
  (kick, vox) = ("send Kick Wedge -9 post\n", "send Vox Wedge -3 pre\n")
  with_tool(() => {
    write_file(
      "gig.mix",
      "# Town Hall\radd track Kick Vox\radd aux Wedge # stage left\rsend Vox Wedge -3 pre\r",
    )
    expect run_command("gig.mix", input: "show\nsend Kick Wedge -9\n")
      == CommandResult { stdout: "{names}{vox}Kick -[-9 post]-> Wedge\n" }
    expect read_file("gig.mix") == "# Town Hall\n# add aux Wedge # stage left\n{names}{kick}{vox}"
    expect run_command("gig.mix", input: "show\n") == CommandResult { stdout: names + kick + vox }

    write_file("bad.mix", "# Town Hall\radd track Vox\r\n\rroute Vox PA\radd main PA\r")
    expect run_command("bad.mix", input: "show\n")
      == CommandResult { exit_code: 2, stderr: "bad.mix line 4: nothing is named \"PA\"\n" }
  })
}

test "a note that ends in CR LF is saved that way" with scenarios {
  with_tool(() => {
    write_file("gig.mix", "# Town Hall\r\nadd track Vox # lead\r\n")
    expect run_command("gig.mix", input: "mute Vox").exit_code == 0
    expect read_file("gig.mix")
      == "# Town Hall\r\n# add track Vox # lead\r\nadd track Vox\nmute Vox\n"
  })
}

const broken_line = "a command can't have a line break inside it"

test "any other line break between a command's words is refused" with scenarios {
  input = "add track Kick\u{b}add main PA\nadd track Bass\u{c}Keys\nadd track Sax \u{85} Horn\n"
    + "add\u{2028}track Gtr\nadd track Tom\u{2029}Hat\nadd track Vox\nshow\n"
  stderr = [1, 2, 3, 4, 5].map(number => "line {number}: {broken_line}\n").join("")
  with_tool(() => {
    expect run_command("", input: input)
      == CommandResult { exit_code: 1, stdout: "added track Vox\nadd track Vox\n", stderr }

    write_file("word.mix", "# from the rider\nadd track Kick Vox\u{2028}add main PA\n")
    expect run_command("word.mix", input: "show\n")
      == CommandResult { exit_code: 2, stderr: "word.mix line 2: {broken_line}\n" }
  })
}

test "a line break that isn't between a command's words is a space, and ends no comment"
    with scenarios {
  input = "\u{c}\n\u{c}add track Kick Vox\u{b}\nmute Kick\u{2028}# old\u{b}mute Vox\n"
    + "# note\u{2029}delete Vox\nshow\n"
  stdout = "added track Kick, Vox\nKick muted\nadd track Kick Vox\nmute Kick\n"
  with_tool(() => {
    expect run_command("", input: input) == CommandResult { stdout }
  })
}

table Ending | text: Str {
  lf         | "\n"
  cr_lf      | "\r\n"
  cr         | "\r"
}

// Each line gets a space at its end, so that a blank one's LF doesn't join the CR before it.
fn with_endings(text: Str, endings: [Ending]) -> Text {
  var ended = ""
  for at, line in text.lines() { ended += "{line} {endings[at % endings.size].text}" }
  ended
}

test "a script means the same however its lines end, and however it arrives" (endings: [Ending; 5])
    with scenarios {
  script = "\u{feff}# Town Hall\n{every_kind_of_line}"
  with_tool(() => {
    expected = run_command("", input: script)
    expect run_command("", input: with_endings(script, endings)) == expected

    app = start_command("")
    for byte in with_endings(script, endings).bytes {
      app.type_bytes([byte])
      scenarios.wait(10ms)
    }

    expect app.wait_for_exit(1s) == expected.exit_code
    expect (app.stdout(), app.stderr()) == (expected.stdout, expected.stderr)
  })
}

test "a line that ends in CR is carried out without waiting for an LF" with scenarios {
  with_tool(() => {
    app = start_command("")
    app.type_text("add track Vox\r")
    expect becomes_true(1s, () => app.stdout() == "added track Vox\n")
  })
}

test "a plan means the same however its lines end" (endings: [Ending; 5], is_bad: Bool)
    with scenarios {
  contents = if is_bad { hall + "route PA PA\n" } else { hall }
  with_tool(() => {
    write_file("hall.mix", with_endings(contents, [:lf]))
    expected = run_command("hall.mix", input: "show\nmute Vox")
    saved = read_file("hall.mix")

    write_file("hall.mix", with_endings(contents, endings))
    expect run_command("hall.mix", input: "show\nmute Vox") == expected
    if not is_bad { expect read_file("hall.mix")?.replace("\r\n", "\n") == saved }
  })
}

// At the prompt, a tab is the Tab key.
type TypedSpace = Space where it is not :tab

test "a line break is refused just if it's between a command's words, wherever the line comes from" (
  gap: TypedSpace,
  is_padded: Bool,
  is_pasted: Bool,
) with scenarios {
  place = each(0..7)
  var line = ""
  for at, word in ["add", "track", "Kick", "Vox", "#", "lead", ""] {
    line += if at != place { " " } else if is_padded { " {gap.text} " } else { gap.text }
    line += word
  }

  is_refused = gap.is_break and 1 <= place <= 3
  refusals: List<Text> = if is_refused { [broken_line] } else { [] }
  saved: Text? = if is_refused { none } else { "add track Kick Vox\n" }
  with_tool(() => {
    expect reasons(run_command("script.mix", input: line).stderr, "line 1: ") == refusals
    expect read_file("script.mix") == saved

    write_file("plan.mix", line)
    opened = run_command("plan.mix", input: "show")
    expect reasons(opened.stderr, "plan.mix line 1: ") == refusals
    expect opened.stdout == (saved else "")

    app = start_piped(:xterm, "typed.mix")
    enter(app, line, if is_pasted { :pasted } else { :typed })
    expect reasons(app.stderr(), "refused: ") == refusals
    expect read_file("typed.mix") == saved
  })
}

test "Ctrl-K and Ctrl-L are still keys, when they come alone or after another editing key"
    with scenarios {
  with_tool(() => {
    app = start_at_prompt()
    press(app, "delete Kick\u{1}\u{b}mute Band\r", "Band muted\nmix>")
    enter(app, "mute Ki\u{c}c\u{b}k", :typed_slowly)
    expect_on_screen(app, "Kick muted\nmix>")
  })
}

test "a plan and a script can have a byte-order mark, and names in any alphabet" with scenarios {
  contents = "\u{feff}add track Flöte 鼓\r\nadd main PA\r\nroute flöte PA\r\nsend 鼓 PA -2 pre"
  stdout = """
    Flöte fader at -4.5 dB
    PA (main)
      Flöte    -4.50 dB  Flöte -> PA (-4.50 dB)
      鼓       -2.00 dB  鼓 -[-2 pre]-> PA (-2.00 dB)

    """
  with_tool(() => {
    write_file("hall.mix", contents)
    expect run_command("hall.mix", input: "\u{feff}fader FLÖTE -4.5\ngains\n")
      == CommandResult { stdout }
  })
}

test "only one file can be named" with scenarios {
  with_tool(() => {
    ran = run_command("gig.mix other.mix", input: "add track Vox\n")
    expect ran.exit_code == 2 and ran.stdout == "" and ran.stderr.starts_with("mixbus: ")
  })
}
