// mixbus: plans a mixing desk's routing and gains, from commands at a prompt or in a pipe.
import cli
import io
import screen_io { ScreenIo }
import sockets
import terminal
import ./command { Refused }
import ./input { Input }
import ./keyboard
import ./output { Lost, Printer, Replies, Stream }
import ./plan { Plan }
import ./plan_file { BadLine, PlanFile }
import ./report
import ./session
import ./session_kind

// Only saving writes to a file.
claim never uses files except [files.read, PlanFile.save]

// Plans a mixing desk's routing and gains. It reads commands, which `help` lists.
data Options {
  file: cli.File?,  // the plan to open, and to save each change in
}

Options is cli.Cli { file as "FILE" }

// Returns the exit code, which is 1 if a script had a command refused.
fn run_commands(edit plan: Plan, edit input: Input) -> u8 {
  var exit_code: u8 = 0
  if input.kind is :prompt {
    if plan.file is some(file) {
      Replies.print("{if file.is_new() { "new plan" } else { "opened" }} {file.name()}")
    }

    Replies.print("Type help to list the commands. Tab completes names.")
  }

  while input.next_line(plan.desk) is some(line) {
    next = session.run_line(edit plan, edit input, line) catch Refused(refused) {
      if input.kind is :prompt {
        io.print_error("refused: {refused.message}")
      } else {
        io.print_error("line {input.line_number}: {refused.message}")
        exit_code = 1
      }

      continue
    }

    if next is :quit { break }
  }

  exit_code
}

// If the plan isn't in a file, a stray Ctrl-C or Ctrl-D would otherwise lose an evening's work.
fn run_typed_commands(edit plan: Plan, edit input: Input) -> u8 {
  sockets.ignore_signals([:int], () => {
    run_and_print_plan(edit plan, edit input) catch Lost(lost) {
      rescue(plan, "mixbus: can't write to {lost.reason}\n")
      2
    }
  })
}

fn run_and_print_plan(edit plan: Plan, edit input: Input) -> u8 {
  if input.kind is :prompt { keyboard.keep_keys() }
  exit_code = run_commands(edit plan, edit input) catch e {
    if e is not Lost(_) { print_last_plan(plan, :output) }
    fail e
  }

  // With no more prompts, what's typed from here on is left for the shell.
  if input.kind is :prompt { keyboard.allow_signals() }
  print_last_plan(plan, :output)
  exit_code
}

// Standard error may have gone the way of standard output, as in `mixbus 2>&1 | tee log`, so the
// terminal gets the plan in any case.
fn rescue(plan: Plan, message: Str) {
  if not Terminal.is_terminal(:error) {
    terminal.take_over_output(() => {
      output.send(:output, message)
      print_last_plan(plan, :output)
    }) catch _ {}
  }

  {
    output.send(:error, message)
    print_last_plan(plan, :error)
  } catch Lost(_) {}  // There's nowhere left to say so.
}

// Prints the plan if this is the only copy.
fn print_last_plan(plan: Plan, stream: Stream) {
  desk = plan.desk
  if desk.ids().is_empty() or (plan.file is some(file) and file.holds(desk)) { return }
  heading = "# To carry on another time, paste these lines at the prompt."
  output.print_whole(stream, heading, print => report.plan(desk, print))
}

fn run(path: Path?) -> u8 {
  // `Console` can't say that a line was lost, so only a script's replies go through it.
  claim never uses Console except [Printer.print, output.send, terminal.prompt, ScreenIo]

  var plan = Plan.new()
  if path is some(named) {
    plan = Plan.open(named) catch BadLine(bad) {
      io.print_error("{named.display()} line {bad.number}: {bad.reason}")
      return 2
    }
  }

  kind = session_kind.detect()
  var input = Input.new(kind)
  with Replies = Printer.new(kind) {
    match kind {
      :script => run_commands(edit plan, edit input)
      :dumb_terminal | :prompt => run_typed_commands(edit plan, edit input)
    }
  }
}

fn main() -> u8 {
  options = cli.read<Options>("mixbus") catch e { return cli.report(e) }
  run(options.file?.path()) catch e { io.report(2, "mixbus: {e}") }
}
