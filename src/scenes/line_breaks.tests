// Line endings, the byte-order mark and the other line breaks, wherever a line comes from.
import server/scenarios {
  CommandResult, becomes_true, read_file, run_command, start_command, write_file,
}
import ../main { with_tool }
import ./harness { enter, expect_on_screen, press, reasons, start_at_prompt, start_piped }
import ./samples { Space, every_kind_of_line, hall }

test "CR alone ends a line of a script, and its comment" with scenarios {
  input = "# Town Hall\radd track Kick Vox\radd main PA # front of house\rroute Vox PA\r"
    + "fader Vox -6\rgains\r"
  stdout = """
    added track Kick, Vox
    added main PA
    Vox -> PA
    Vox fader at -6 dB
    PA (main)
      Kick     -inf dB  not routed
      Vox     -6.00 dB  Vox -> PA (-6.00 dB)

    """
  with_tool(() => {
    expect run_command("", input: input) == CommandResult { stdout }
  })
}

test "a script can mix its line endings, and CR LF counts as one" with scenarios {
  input = "add track Vox\r\nadd aux Wedge Side\r\rroute Vox Wedge Side\ndelete Wedge\r"
    + "yes # sure\r\ndelete Side\rno\rmute Sax\r\nundo\rshow"
  stdout = """
    added track Vox
    added aux Wedge, Side
    Vox -> Wedge
    Vox -> Side
    Wedge is fed by Vox. Delete it and its routes? [yes/no]
    deleted Wedge
    Side is fed by Vox. Delete it and its routes? [yes/no]
    kept Side
    undid delete Wedge
    add track Vox
    add aux Wedge Side
    route Vox Wedge Side

    """
  stderr = "line 9: nothing is named \"Sax\"\n"
  with_tool(() => {
    expect run_command("", input: input) == CommandResult { exit_code: 1, stdout, stderr }
  })
}

test "a line that ends in CR is carried out without waiting for an LF" with scenarios {
  with_tool(() => {
    app = start_command("")
    app.type_text("add track Vox\r")
    expect becomes_true(1s, () => app.stdout() == "added track Vox\n")
  })
}

test "a plan whose lines end in CR opens, and its notes are saved ending in LF" with scenarios {
  names = "add track Kick Vox\nadd aux Wedge\n"
  (kick, vox) = ("send Kick Wedge -9 post\n", "send Vox Wedge -3 pre\n")
  with_tool(() => {
    write_file(
      "gig.mix",
      "# Town Hall\radd track Kick Vox\radd aux Wedge # stage left\rsend Vox Wedge -3 pre\r",
    )
    expect run_command("gig.mix", input: "show\nsend Kick Wedge -9\n")
      == CommandResult { stdout: "{names}{vox}Kick -[-9 post]-> Wedge\n" }
    expect read_file("gig.mix") == "# Town Hall\n# add aux Wedge # stage left\n{names}{kick}{vox}"
    expect run_command("gig.mix", input: "show\n") == CommandResult { stdout: names + kick + vox }

    write_file("bad.mix", "# Town Hall\radd track Vox\r\n\rroute Vox PA\radd main PA\r")
    expect run_command("bad.mix", input: "show\n")
      == CommandResult { exit_code: 2, stderr: "bad.mix line 4: nothing is named \"PA\"\n" }
  })
}

test "a note that ends in CR LF is saved that way" with scenarios {
  with_tool(() => {
    write_file("gig.mix", "# Town Hall\r\nadd track Vox # lead\r\n")
    expect run_command("gig.mix", input: "mute Vox").exit_code == 0
    expect read_file("gig.mix")
      == "# Town Hall\r\n# add track Vox # lead\r\nadd track Vox\nmute Vox\n"
  })
}

test "a plan and a script can have a byte-order mark, and names in any alphabet" with scenarios {
  contents = "\u{feff}add track Flöte 鼓\r\nadd main PA\r\nroute flöte PA\r\nsend 鼓 PA -2 pre"
  stdout = """
    Flöte fader at -4.5 dB
    PA (main)
      Flöte    -4.50 dB  Flöte -> PA (-4.50 dB)
      鼓       -2.00 dB  鼓 -[-2 pre]-> PA (-2.00 dB)

    """
  with_tool(() => {
    write_file("hall.mix", contents)
    expect run_command("hall.mix", input: "\u{feff}fader FLÖTE -4.5\ngains\n")
      == CommandResult { stdout }
  })
}

table Ending | text: Str {
  lf         | "\n"
  cr_lf      | "\r\n"
  cr         | "\r"
}

// Each line gets a space at its end, so that a blank one's LF doesn't join the CR before it.
fn with_endings(text: Str, endings: [Ending]) -> Text {
  var ended = ""
  for at, line in text.lines() { ended += "{line} {endings[at % endings.size].text}" }
  ended
}

test "a script means the same however its lines end, and however it arrives" (endings: [Ending; 5])
    with scenarios {
  script = "\u{feff}# Town Hall\n{every_kind_of_line}"
  with_tool(() => {
    expected = run_command("", input: script)
    expect run_command("", input: with_endings(script, endings)) == expected

    app = start_command("")
    for byte in with_endings(script, endings).bytes {
      app.type_bytes([byte])
      scenarios.wait(10ms)
    }

    expect app.wait_for_exit(1s) == expected.exit_code
    expect (app.stdout(), app.stderr()) == (expected.stdout, expected.stderr)
  })
}

test "a plan means the same however its lines end" (endings: [Ending; 5], is_bad: Bool)
    with scenarios {
  contents = if is_bad { hall + "route PA PA\n" } else { hall }
  with_tool(() => {
    write_file("hall.mix", with_endings(contents, [:lf]))
    expected = run_command("hall.mix", input: "show\nmute Vox")
    saved = read_file("hall.mix")

    write_file("hall.mix", with_endings(contents, endings))
    expect run_command("hall.mix", input: "show\nmute Vox") == expected
    if not is_bad { expect read_file("hall.mix")?.replace("\r\n", "\n") == saved }
  })
}

const broken_line = "a command can't have a line break inside it"

test "any other line break between a command's words is refused" with scenarios {
  input = "add track Kick\u{b}add main PA\nadd track Bass\u{c}Keys\nadd track Sax \u{85} Horn\n"
    + "add\u{2028}track Gtr\nadd track Tom\u{2029}Hat\nadd track Vox\nshow\n"
  stderr = [1, 2, 3, 4, 5].map(number => "line {number}: {broken_line}\n").join("")
  with_tool(() => {
    expect run_command("", input: input)
      == CommandResult { exit_code: 1, stdout: "added track Vox\nadd track Vox\n", stderr }

    write_file("word.mix", "# from the rider\nadd track Kick Vox\u{2028}add main PA\n")
    expect run_command("word.mix", input: "show\n")
      == CommandResult { exit_code: 2, stderr: "word.mix line 2: {broken_line}\n" }
  })
}

test "a line break that isn't between a command's words is a space, and ends no comment"
    with scenarios {
  input = "\u{c}\n\u{c}add track Kick Vox\u{b}\nmute Kick\u{2028}# old\u{b}mute Vox\n"
    + "# note\u{2029}delete Vox\nshow\n"
  stdout = "added track Kick, Vox\nKick muted\nadd track Kick Vox\nmute Kick\n"
  with_tool(() => {
    expect run_command("", input: input) == CommandResult { stdout }
  })
}

// At the prompt, a tab is the Tab key.
type TypedSpace = Space where it is not :tab

test "a line break is refused just if it's between a command's words, wherever the line comes from" (
  gap: TypedSpace,
  is_padded: Bool,
  is_pasted: Bool,
) with scenarios {
  place = each(0..7)
  var line = ""
  for at, word in ["add", "track", "Kick", "Vox", "#", "lead", ""] {
    line += if at != place { " " } else if is_padded { " {gap.text} " } else { gap.text }
    line += word
  }

  is_refused = gap.is_break and 1 <= place <= 3
  refusals: List<Text> = if is_refused { [broken_line] } else { [] }
  saved: Text? = if is_refused { none } else { "add track Kick Vox\n" }
  with_tool(() => {
    expect reasons(run_command("script.mix", input: line).stderr, "line 1: ") == refusals
    expect read_file("script.mix") == saved

    write_file("plan.mix", line)
    opened = run_command("plan.mix", input: "show")
    expect reasons(opened.stderr, "plan.mix line 1: ") == refusals
    expect opened.stdout == (saved else "")

    app = start_piped(:xterm, "typed.mix")
    enter(app, line, if is_pasted { :pasted } else { :typed })
    expect reasons(app.stderr(), "refused: ") == refusals
    expect read_file("typed.mix") == saved
  })
}

test "Ctrl-K and Ctrl-L are still keys, when they come alone or after another editing key"
    with scenarios {
  with_tool(() => {
    app = start_at_prompt()
    press(app, "delete Kick\u{1}\u{b}mute Band\r", "Band muted\nmix>")
    enter(app, "mute Ki\u{c}c\u{b}k", :typed_slowly)
    expect_on_screen(app, "Kick muted\nmix>")
  })
}
