// Bytes that aren't UTF-8, at the prompt.
import server/scenarios { read_file_bytes, run_command }
import ../main { with_tool }
import ./harness { Entry, enter, pasted, press, reasons, setup, start_at_prompt, start_piped }

const not_utf8 = "refused: the line isn't UTF-8\nmix>"

test "the prompt refuses a name that isn't UTF-8, and doesn't alter it" with scenarios {
  (o_umlaut, u_umlaut, e_acute): (List<u8>, List<u8>, List<u8>) = ([0xf6], [0xfc], [0xe9])
  keys = each(
    concat(["add track Fl", o_umlaut, "te\r"]),
    concat(["mute Ki", u_umlaut, "ck\r"]),
    pasted(concat(["add track Caf", e_acute])),
  )
  with_tool(() => {
    app = start_at_prompt()
    press(app, keys, not_utf8)
    press(app, "show\r", "show\n{setup}mix>")
  })
}

// Pieces of a line that are no editing keys. Bytes are seldom whole characters, and often parts.
type HighByte = u8 where it >= 0x80
type Piece = byte(HighByte) | letter | accented | wide | replacement | space | mark
type Pieces = List<Piece> where it.size <= 8

fn bytes_of(pieces: Pieces) -> List<u8> {
  pieces.flat_map(piece => match piece {
    :byte(byte) => List.filled(1, u8(byte))
    :letter => concat(["x"])
    :accented => concat(["é"])
    :wide => concat(["🎸"])
    :replacement => concat(["\u{fffd}"])
    :space => concat([" "])
    :mark => concat([" # "])
  })
}

test "a line's bytes mean at the prompt what they do in a script" (pieces: Pieces, entry: Entry)
    with scenarios {
  line = concat(["add track A", bytes_of(pieces)])
  with_tool(() => {
    script = run_command("script.mix", input: line)
    app = start_piped(:xterm, "typed.mix")
    enter(app, line, entry)
    expect read_file_bytes("typed.mix") == read_file_bytes("script.mix")
    expect reasons(app.stderr(), "refused: ") == reasons(script.stderr, "line 1: ")
  })
}

test "at the prompt, a bad byte can be in a comment or be erased, but spoils an answer"
    with scenarios {
  e_acute: List<u8> = [0xe9]
  with_tool(() => {
    app = start_at_prompt()
    press(app, concat(["route Kick Drums # caf", e_acute, "\r"]), "Kick -> Drums\nmix>")
    press(app, concat(["add track Caf", e_acute, "\u{7f}e\r"]), "added track Cafe\nmix>")
    press(app, "delete Drums\r", "[y/N]")
    app.type_bytes(concat(["y", e_acute, "\r"]))
    press(app, "\u{3}", "kept Drums\nmix>")
  })
}
