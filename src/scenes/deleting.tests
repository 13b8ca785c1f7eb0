// `delete`, and its question in a script and at the prompt.
import server/scenarios { CommandResult }
import ../main { with_tool }
import ./harness { pasted, press, run_on_small_desk, start_at_prompt }
import ./samples { routed }

const asked = "Kick -> Drums\nDrums -> Mains\n"
  + "Drums is fed by Kick and feeds Mains. Delete it and its routes? [yes/no]\n"

test "a bus in use is deleted only after a yes" with scenarios {
  with_tool(() => {
    expect run_on_small_desk(routed + "delete Drums\nYes\nmute Drums") == CommandResult {
      exit_code: 1,
      stdout: asked + "deleted Drums\n",
      stderr: "line 9: nothing is named \"Drums\"\n",
    }

    expect run_on_small_desk(routed + "delete Drums\nn\nmute Drums")
      == CommandResult { stdout: asked + "kept Drums\nDrums muted\n" }
  })
}

test "with no answer the bus is kept, and the next command isn't lost" with scenarios {
  stderr = "line 7: not done, since the next line isn't yes or no\n"
  with_tool(() => {
    expect run_on_small_desk(routed + "delete Drums\nmute Drums")
      == CommandResult { exit_code: 1, stdout: asked + "Drums muted\n", stderr }
    expect run_on_small_desk(routed + "delete Drums")
      == CommandResult { exit_code: 1, stdout: asked, stderr }
  })
}

test "in a script, only a whole yes or no is an answer" with scenarios {
  (answer, reply) = each(
    ("y", "deleted Drums\n"),
    (" YES ", "deleted Drums\n"),
    ("no", "kept Drums\n"),
    ("N", "kept Drums\n"),
    ("", ""),
    ("# yes", ""),
    ("yes no", ""),
    ("yesterday", ""),
  )
  with_tool(() => {
    ran = run_on_small_desk(routed + "delete Drums\n{answer}\n")
    expect ran.stdout == asked + reply
    expect ran.exit_code == if reply == "" { 1 } else { 0 }
  })
}

test "a track or an unused bus is deleted with no question" with scenarios {
  with_tool(() => {
    expect run_on_small_desk("route Kick Drums\ndelete Kick\ndelete Drums")
      == CommandResult { stdout: "Kick -> Drums\ndeleted Kick\ndeleted Drums\n" }
  })
}

test "at the prompt, only a yes deletes a bus in use" with scenarios {
  (keys, reply) = each(("y\r", "deleted"), ("n\r", "kept"), ("\r", "kept"), ("\u{3}", "kept"))
  with_tool(() => {
    app = start_at_prompt()
    press(app, "route Kick Drums\r", "Kick -> Drums\nmix>")
    press(app, "delete Drums\r", "Drums is fed by Kick. Delete it and its routes? [y/N]")
    press(app, keys, "{reply} Drums\nmix>")
  })
}

test "a yes in a paste doesn't answer a question that hasn't been asked" with scenarios {
  with_tool(() => {
    app = start_at_prompt()
    press(app, pasted("{routed}delete Drums\nyes\n"), "its routes? [y/N]")
    press(app, "\r", "kept Drums\nrefused: there's no command \"yes\"; try help\nmix>")
  })
}
