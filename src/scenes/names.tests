// Which words can be names, and that `show` rebuilds a desk with them.
import server/scenarios { CommandResult, run_command }
import ../main { with_tool }
import ./harness { run_after, setup }

test "a name can have a # or a quote after its first letter" with scenarios {
  input = """
    add track Tom#2 F# Tom12" Bob's # all four are names
    fader F# -3 # keys
    mute Tom#2
    show
    """
  stdout = """
    added track Tom#2, F#, Tom12", Bob's
    F# fader at -3 dB
    Tom#2 muted
    add track Tom#2 F# Tom12" Bob's
    mute Tom#2
    fader F# -3

    """
  with_tool(() => {
    expect run_command("", input: input) == CommandResult { stdout }
  })
}

test "a later word that only begins with # is neither a comment nor a new name" with scenarios {
  with_tool(() => {
    expect run_command("", input: "add track Vox #lead singer\nshow\n") == CommandResult {
      exit_code: 1,
      stdout: "# the desk is empty\n",
      stderr: "line 1: a name can't begin with #\n",
    }

    input = "add track Tom\nmute Tom #2\nfader Tom # -6\nadd track # Snare\nshow\n"
    expect run_command("", input: input) == CommandResult {
      exit_code: 1,
      stdout: "added track Tom\nadd track Tom\n",
      stderr: "line 2: usage: mute NAME\nline 3: usage: fader NAME DB\n"
        + "line 4: usage: add track|group|aux|main NAME...\n",
    }
  })
}

test "a name in quotes is refused, with the rest of its line" with scenarios {
  input = "add track Kick \"Lead Vox\"\nadd aux 'Drum Fill'\nshow\n"
  with_tool(() => {
    expect run_command("", input: input) == CommandResult {
      exit_code: 1,
      stdout: "# the desk is empty\n",
      stderr: "line 1: a name is one word, without quotes\n"
        + "line 2: a name is one word, without quotes\n",
    }
  })
}

test "show prints commands that rebuild the desk" with scenarios {
  commands = """
    add track Kick Snare
    add group Drums
    add aux Wedge
    add main Mains
    add track Vox
    fader Kick -2.5
    route Kick Drums Mains
    send Kick Wedge 0 pre
    mute Snare
    send Snare Wedge -inf post
    fader Mains -inf

    """
  with_tool(() => {
    expect run_after(commands, "show").stdout == commands
    expect run_command("", input: "show").stdout == "# the desk is empty\n"
  })
}

// With so few letters, names often begin or end with a mark, or are nothing else.
type Letter = mark | quote | apostrophe | x | other(Char)
type Spelling = List<Letter> where 1 <= it.size <= 3

fn spell(letters: Spelling) -> Text {
  letters
    .map(letter => match letter {
      :mark => "#"
      :quote => "\""
      :apostrophe => "'"
      :x => "x"
      :other(c) => "{c}"
    })
    .join("")
}

test "show rebuilds the desk, whichever names were accepted" (spellings: [Spelling; 4])
    with scenarios {
  [a, b, bus, aux] = spellings.map(letters => spell(letters)) else panic("there are four")
  script = """
    {setup}add track {a}
    add track {b}
    add group {bus}
    add aux {aux}
    add aux Ears
    fader {a} -3
    mute {b}
    route {a} {bus}
    route {bus} Mains
    route Kick {bus}
    route Kick Mains
    send {a} {aux} -6 pre

    """
  with_tool(() => {
    shown = run_after(script, "show").stdout
    gains = run_after(script, "gains").stdout
    rebuilt = run_command("", input: shown + "gains\nshow")
    expect rebuilt.exit_code == 0 and rebuilt.stdout.ends_with(gains + shown)
  })
}
