// mixbus: plans a mixing desk's routing and gains, from commands at a prompt or in a pipe.
import cli
import io
import ./command { Refused }
import ./desk { Desk }
import ./input { Input }
import ./report
import ./session

// Plans a mixing desk's routing and gains. It reads commands, which `help` lists.
data Options {}

Options is cli.Cli

// Returns the exit code, which is 1 if a script had a command refused.
fn run_commands() -> u8 {
  var desk = Desk.new(), input = Input.new(), exit_code: u8 = 0
  if input.has_prompt {
    Console.print("Type help to list the commands. Tab completes names.")
  }

  while input.next_line(desk) is some(line) {
    next = session.run_line(edit desk, edit input, line) catch Refused(refused) {
      if input.has_prompt {
        io.print_error("refused: {refused.message}")
      } else {
        io.print_error("line {input.line_number}: {refused.message}")
        exit_code = 1
      }

      continue
    }

    if next is :quit { break }
  }

  // Nothing is saved, so a stray Ctrl-D would otherwise lose an evening's work.
  if input.has_prompt and not desk.ids().is_empty() {
    Console.print("# To carry on another time, paste these lines at the prompt.")
    report.plan(desk, line => Console.print(line))
  }

  exit_code
}

fn main() -> u8 {
  _ = cli.read<Options>("mixbus") catch e { return cli.report(e) }
  run_commands() catch e { io.report(2, "mixbus: {e}") }
}
