// Opening the plan that the command line names.
import server/scenarios { CommandResult, read_file, run_command, start_command, write_file }
import ../main { with_tool }
import ./harness { expect_on_screen }
import ./samples { hall, hall_shown }

test "a plan opens with no replies, and its lines can't be undone and aren't counted"
    with scenarios {
  with_tool(() => {
    write_file("hall.mix", each(hall, "\u{feff}{hall}", hall.replace("\n", "\r\n").trim_end()))
    expect run_command("hall.mix", input: "show\nundo")
      == CommandResult { exit_code: 1, stdout: hall_shown, stderr: "line 2: nothing to undo\n" }
  })
}

test "the prompt says whether the plan is new, and a missing one is an empty desk" with scenarios {
  with_tool(() => {
    write_file("hall.mix", "")
    expect_on_screen(start_command("hall.mix", has_terminal: true), "opened hall.mix\nType help")
    expect_on_screen(start_command("gig.mix", has_terminal: true), "new plan gig.mix\nType help")
    expect run_command("gig.mix", input: "show")
      == CommandResult { stdout: "# the desk is empty\n" }
    expect read_file("gig.mix") is none
  })
}

test "a plan with a bad line doesn't open, and no command runs" with scenarios {
  only = "a plan can only have add, fader, mute, route and send"
  (line, reason) = each(
    ("route B A", "that would make a loop: B -> A -> B"),
    ("solo Vox", `there's no command "solo"; try help`),
    ("route Vox", "name the buses, since a plan can't tick them"),
    ("unmute Vox", only),
    ("unroute A B", only),
    ("copy B A", only),
    ("delete Vox", only),
    ("undo", only),
    ("gains", only),
    ("show", only),
    ("help", only),
    ("quit", only),
  )
  contents = "add track Vox\nadd group A B\n\n# the stems\nroute A B\n{line}\nadd main PA\nbad\n"
  with_tool(() => {
    write_file("gig.mix", contents)
    expect run_command("gig.mix", input: "add track Kick\nshow\n")
      == CommandResult { exit_code: 2, stderr: "gig.mix line 6: {reason}\n" }
    expect read_file("gig.mix") == contents
  })
}

test "a file that can't be read isn't taken for an empty desk" with scenarios {
  with_tool(() => {
    write_file("shows/hall.mix", hall)
    ran = run_command(each("shows", "shows/hall.mix/gig.mix"), input: "show")
    expect ran.exit_code == 2 and ran.stdout == "" and ran.stderr.starts_with("mixbus: ")
  })
}
