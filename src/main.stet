// mixbus: plans a mixing desk's routing and gains, from commands at a prompt or in a pipe.
import cli
import io
import screen_io { ScreenIo }
import terminal
import ./input { Input }
import ./leaving
import ./output { Printer, Replies }
import ./plan { Plan }
import ./plan_file { BadLine, PlanFile }
import ./refused { Refused }
import ./session
import ./session_kind

// Only saving writes to a file.
claim never uses files except [files.read, PlanFile.save]

// Plans a mixing desk's routing and gains. It reads commands, which `help` lists.
data Options {
  file: cli.File?,  // the plan to open, and to save each change in
}

Options is cli.Cli { file as "FILE" }

// Returns the exit code, which is 1 if a script had a command refused.
fn run_commands(edit plan: Plan, edit input: Input) -> u8 {
  var exit_code: u8 = 0
  if input.kind is :prompt {
    if plan.file is some(file) {
      Replies.print("{if file.is_new() { "new plan" } else { "opened" }} {file.name()}")
    }

    Replies.print("Type help to list the commands. Tab completes names.")
  }

  while input.next_line(plan.desk) is some(line) {
    next = session.run_line(edit plan, edit input, line) catch Refused(refused) {
      if input.kind is :prompt {
        io.print_error("refused: {refused.message}")
      } else {
        io.print_error("line {input.line_number}: {refused.message}")
        exit_code = 1
      }

      continue
    }

    if next is :quit { break }
  }

  exit_code
}

fn run(path: Path?) -> u8 {
  // `Console` can't say that a line was lost, so only a script's replies go through it.
  claim never uses Console except [Printer.print, output.send, terminal.prompt, ScreenIo]

  var plan = Plan.new()
  if path is some(named) {
    plan = Plan.open(named) catch BadLine(bad) {
      io.print_error("{named.display()} line {bad.number}: {bad.reason}")
      return 2
    }
  }

  kind = session_kind.detect()
  var input = Input.new(kind)
  with Replies = Printer.new(kind) {
    match kind {
      :script => run_commands(edit plan, edit input)
      :dumb_terminal | :prompt => leaving.with_plan_printed(
        edit plan,
        kind,
        (edit current) => run_commands(edit current, edit input),
      )
    }
  }
}

fn main() -> u8 {
  options = cli.read<Options>("mixbus") catch e { return cli.report(e) }
  run(options.file?.path()) catch e { io.report(2, "mixbus: {e}") }
}
