// Comments in a script and at the prompt. Those in a plan's file are in saving.tests.
import server/scenarios { CommandResult, run_command }
import ../main { with_tool }
import ./harness { pasted, press, run_on_small_desk, setup, start_at_prompt }
import ./samples { Note, every_kind_of_line }

test "blank lines and comments are passed over, and still count as lines" with scenarios {
  with_tool(() => {
    expect run_on_small_desk("\n# mute Band\nunmute Kick\nmute") == CommandResult {
      exit_code: 1,
      stdout: "Kick unmuted\n",
      stderr: "line 8: usage: mute NAME\n",
    }
  })
}

test "a note after a command adds no tracks, and isn't kept" with scenarios {
  input = """
    add track Vox # lead singer
    add track Gtr # stage left
    add main PA # house
    route Vox PA # straight in
    fader Vox -6 # for now
    gains # all of them
    show # no notes in this
    """
  stdout = """
    added track Vox
    added track Gtr
    added main PA
    Vox -> PA
    Vox fader at -6 dB
    PA (main)
      Vox    -6.00 dB  Vox -> PA (-6.00 dB)
      Gtr     -inf dB  not routed
    add track Vox Gtr
    add main PA
    fader Vox -6
    route Vox PA

    """
  with_tool(() => {
    expect run_command("", input: input) == CommandResult { stdout }
  })
}

test "a note is never taken for an operand" with scenarios {
  input = """
    #monitors
    add track Vox
    add aux Wedge Ears #
    send Vox Wedge -3 # pre
    route Vox Wedge\t#\tEars
    fader Vox -10 # "was" #2 # -4
    gains Wedge # Ears
    quit # done
    mute Vox
    """
  stdout = """
    added track Vox
    added aux Wedge, Ears
    Vox -[-3 post]-> Wedge
    Vox -[-3 post]-> Wedge
    Vox fader at -10 dB
    Wedge (aux)
      Vox   -13.00 dB  Vox -[-3 post]-> Wedge (-13.00 dB)

    """
  with_tool(() => {
    expect run_command("", input: input) == CommandResult { stdout }
  })
}

test "an answer can have a note, but a note is no answer" with scenarios {
  kit = "add track Kick\nadd group Drums\nroute Kick Drums\n"
  replies = "added track Kick\nadded group Drums\nKick -> Drums\n"
  question = "Drums is fed by Kick. Delete it and its routes? [yes/no]\n"
  with_tool(() => {
    answered = "delete Drums # yes\nno # yes, keep it\ndelete Drums\nyes # no kit tonight\nshow\n"
    expect run_command("", input: kit + answered) == CommandResult {
      stdout: "{replies}{question}kept Drums\n{question}deleted Drums\nadd track Kick\n",
    }

    expect run_command("", input: kit + "delete Drums\n# yes\nshow\n") == CommandResult {
      exit_code: 1,
      stdout: replies + question + kit,
      stderr: "line 4: not done, since the next line isn't yes or no\n",
    }
  })
}

test "a note needn't be UTF-8, though its command has to be" with scenarios {
  latin_1: List<u8> = [0xe9]
  input = concat(["#", latin_1, "\nadd track Vox # Ren", latin_1, "\nadd track Ren", latin_1, " #"])
  with_tool(() => {
    expect run_command("", input: input) == CommandResult {
      exit_code: 1,
      stdout: "added track Vox\n",
      stderr: "line 3: the line isn't UTF-8\n",
    }
  })
}

test "whatever a note says, its line is read as if it ended there" (notes: [Note; 3])
    with scenarios {
  var bare = "", annotated = List<u8>()
  for at, line in every_kind_of_line.lines() {
    note = notes[at % notes.size]
    bare += "{line}{note.before.text}\n"
    annotated += concat([line, note.before.text, note.bytes(is_on_own_line: line == ""), "\n"])
  }

  with_tool(() => {
    expect run_command("", input: annotated) == run_command("", input: bare)
  })
}

test "a note is left out at the prompt and in a paste, and Tab offers nothing in it"
    with scenarios {
  with_tool(() => {
    app = start_at_prompt()
    press(app, "add track Vox # lead singer\r", "added track Vox\nmix>")
    press(app, "route Vox Band # wdg\t\r", "route Vox Band # wdg\nVox -> Band\nmix>")
    press(app, pasted("mute Vox # Kick\rfader Vox -6 # -3"), "at -6 dB\nmix>")
    press(app, "show\r", setup + "add track Vox\nfader Vox -6\nmute Vox\nroute Vox Band\nmix>")
  })
}
