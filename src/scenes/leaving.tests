// Leaving a typed session, or losing its output, and the plan that's then printed.
import unix
import server/scenarios { read_file, remove_file, write_file }
import ../main { with_tool }
import ../model { Model, Step }
import ./harness { Term, enter, press, run_after, screen, setup, start_at_prompt, start_piped }
import ./samples { routed }

const farewell = "# To carry on another time, paste these lines at the prompt.\n"
const closed = "mixbus: can't write to standard output: it's closed\n"

test "Tab completes names, and leaving prints the plan" with scenarios {
  with_tool(() => {
    app = start_at_prompt()
    press(app, "sen\t kk\t wdg\t -6 pr\t\r", "Kick -[-6 pre]-> Wedge\nmix>")
    press(app, "route Band Band\r", "refused: that would make a loop: Band -> Band\nmix>")
    press(app, "delete Kick\u{3}mute Band\r", "Band muted\nmix>")
    press(app, "\u{4}", setup + "send Kick Wedge -6 pre\nmute Band")
    expect app.wait_for_exit(1s) == 0
  })
}

test "quit prints the plan too, and a mistyped line hasn't changed it" with scenarios {
  with_tool(() => {
    app = start_at_prompt()
    press(app, "mute Kick Band\r", "refused: usage: mute NAME\nmix>")
    press(app, "quit\r", "paste these lines at the prompt.\n{setup.trim_end()}")
    expect app.wait_for_exit(1s) == 0
  })
}

test "a signal that ends any question still prints the plan" with scenarios {
  (keys, question) =
    each(("mute Ki", "mute Ki"), ("route Kick\r", "Mains (main)"), ("delete Drums\r", "[y/N]"))
  signal: unix.SignalKind = each(:int, :term)
  with_tool(() => {
    app = start_at_prompt()
    press(app, "route Kick Drums\r", "Kick -> Drums\nmix>")
    press(app, keys, question)
    app.signal(signal)
    expect app.wait_for_exit(1s) == signal.exit_code()
    expect screen(app).contains("paste these lines at the prompt.\n{setup}route Kick Drums")
  })
}

test "leaving prints the plan only if the file no longer holds it" with scenarios {
  (theirs, is_printed): (Text?, Bool) = each(
    (setup, false),
    ("# checked\n{setup}", false),
    (setup + "mute Kick\n", true),
    (setup + "mute\n", true),
    (none, true),
  )
  way = each("quit\r", "\u{4}", "SIGTERM")
  with_tool(() => {
    app = start_at_prompt("gig.mix")
    if theirs is some(text) { write_file("gig.mix", text) } else { remove_file("gig.mix") }
    if way == "SIGTERM" { app.signal(:term) } else { app.type_text(way) }
    expect app.wait_for_exit(1s) == if way == "SIGTERM" { 143 } else { 0 }
    expect screen(app).contains("at the prompt.\n{setup.trim_end()}") == is_printed
    expect screen(app).contains("To carry on") == is_printed
    expect read_file("gig.mix") == theirs
  })
}

type FewSteps = List<Step> where it.size <= 5

test "whenever a typed session's output is lost, it stops there, and the plan is kept" (
  steps: FewSteps,
  term: Term,
  has_file: Bool,
) with scenarios {
  var expected = Model.new()
  for step in steps { expected.apply(step) }
  last_line = each("add track Last\n", "gains\n", "show\n", "help\n")
  with_tool(() => {
    // The command whose reply is lost has been carried out, and no later one is.
    shown = run_after(expected.script + last_line, "show").stdout

    app = start_piped(term, if has_file { "gig.mix" } else { "" })
    enter(app, expected.script)
    app.close_output()
    enter(app, "{last_line}add track Late\nquit\n")
    expect app.wait_for_exit(1s) == 2
    expect app.stderr().cut_text(closed).1 == if has_file { "" } else { farewell + shown }
    expect read_file("gig.mix") == if has_file { shown } else { none }
  })
}

test "if leaving can't print the plan on standard output, it's on standard error" with scenarios {
  (term, keys): (Term, Str) = each((:xterm, "quit\r"), (:xterm, "\u{4}"), (:dumb, "quit\r"))
  with_tool(() => {
    app = start_piped(term)
    enter(app, setup)
    app.close_output()
    app.type_text(keys)
    expect app.wait_for_exit(1s) == 2
    expect app.stderr().cut_text(closed).1 == farewell + setup
  })
}

test "a question that couldn't be printed isn't answered" with scenarios {
  with_tool(() => {
    app = start_piped(:dumb)
    enter(app, setup + routed)
    app.close_output()
    enter(app, "delete Drums\nyes\n")
    expect app.wait_for_exit(1s) == 2
    expect app.stderr() == closed + farewell + setup + routed
  })
}
