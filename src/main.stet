// mixbus: plans a mixing desk's routing and gains, from commands at a prompt or in a pipe.
import cli
import io
import sockets
import ./command { Refused }
import ./input { Input }
import ./output
import ./plan { Plan }
import ./plan_file { BadLine, PlanFile }
import ./report
import ./session

// Only saving writes to a file.
claim never uses files except [files.read, PlanFile.save]

// Plans a mixing desk's routing and gains. It reads commands, which `help` lists.
data Options {
  file: cli.File?,  // the plan to open, and to save each change in
}

Options is cli.Cli { file as "FILE" }

// Returns the exit code, which is 1 if a script had a command refused.
fn run_commands(edit plan: Plan, edit input: Input) -> u8 {
  var exit_code: u8 = 0
  if input.has_prompt {
    if plan.file is some(file) {
      Console.print("{if file.is_new() { "new plan" } else { "opened" }} {file.name()}")
    }

    Console.print("Type help to list the commands. Tab completes names.")
  }

  while input.next_line(plan.desk) is some(line) {
    next = session.run_line(edit plan, edit input, line) catch Refused(refused) {
      if input.has_prompt {
        io.print_error("refused: {refused.message}")
      } else {
        io.print_error("line {input.line_number}: {refused.message}")
        exit_code = 1
      }

      continue
    }

    if next is :quit { break }
  }

  exit_code
}

// If the plan isn't in a file, a stray Ctrl-C or Ctrl-D would otherwise lose an evening's work.
fn run_typed_commands(edit plan: Plan, edit input: Input) -> u8 {
  sockets.ignore_signals([:int], () => {
    exit_code = run_commands(edit plan, edit input) catch e {
      print_last_plan(plan)
      fail e
    }

    print_last_plan(plan)
    exit_code
  })
}

// Prints the plan if this is the only copy, and so starts again if Ctrl-C cuts it short.
fn print_last_plan(plan: Plan) {
  desk = plan.desk
  if desk.ids().is_empty() or (plan.file is some(file) and file.holds(desk)) { return }
  loop {
    Console.print("# To carry on another time, paste these lines at the prompt.")
    if output.print_lines(is_typed: true, print => report.plan(desk, print)) { return }
  }
}

fn run(path: Path?) -> u8 {
  var plan = Plan.new()
  if path is some(named) {
    plan = Plan.open(named) catch BadLine(bad) {
      io.print_error("{named.display()} line {bad.number}: {bad.reason}")
      return 2
    }
  }

  var input = Input.new()
  if input.is_typed {
    run_typed_commands(edit plan, edit input)
  } else {
    run_commands(edit plan, edit input)
  }
}

fn main() -> u8 {
  options = cli.read<Options>("mixbus") catch e { return cli.report(e) }
  run(options.file?.path()) catch e { io.report(2, "mixbus: {e}") }
}
