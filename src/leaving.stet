// How a typed session ends. Unless a file holds the plan, this run has the only copy, so it's
// printed however the commands end: by `quit` or Ctrl-D, by a failure, or by losing their output.
import sockets
import ./keyboard
import ./output { Lost, Stream }
import ./plan { Plan }
import ./report
import ./session_kind { SessionKind }

const heading = "# To carry on another time, paste these lines at the prompt."

// Runs the commands and then prints the plan, with no moment at which Ctrl-C could end the program.
// Returns their exit code, or 2 if output was lost.
pub fn with_plan_printed<E>(
  edit plan: Plan,
  kind: SessionKind,
  run_commands: fn(edit Plan) -> u8 fails E | Lost,
) -> u8 {
  sockets.ignore_signals([:int], () => {
    {
      if kind is :prompt { keyboard.set_mode(:between_prompts) }
      exit_code = run_commands(edit plan) catch e {
        if e is not Lost(_) { print_plan(plan, :output) }
        fail e
      }

      // With no more prompts, what's typed from here on is left for the shell.
      if kind is :prompt { keyboard.set_mode(:shell) }
      print_plan(plan, :output)
      exit_code
    } catch Lost(lost) {
      report_loss(plan, lost)
      2
    }
  })
}

// Standard error may have gone the way of standard output, as in `mixbus 2>&1 | tee log`, so the
// terminal gets the plan in any case.
fn report_loss(plan: Plan, lost: Lost) {
  streams: List<Stream> = if Terminal.is_terminal(:error) { [:error] } else { [:terminal, :error] }
  for stream in streams {
    {
      output.send(stream, "mixbus: can't write to {lost.reason}\n")
      print_plan(plan, stream)
    } catch Lost(_) {}  // There's nowhere left to say so.
  }
}

// Prints the plan if this is the only copy.
fn print_plan(plan: Plan, stream: Stream) {
  desk = plan.desk
  if desk.ids().is_empty() or (plan.file is some(file) and file.holds(desk)) { return }
  output.print_whole(stream, heading, print => report.show(desk, print))
}
