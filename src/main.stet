// mixbus: plans a mixing desk's routing and gains, from commands on standard input.
import cli
import io
import ./command { Refused }
import ./desk { Desk }
import ./input { Input }
import ./session

// Plans a mixing desk's routing and gains. It reads commands, which `help` lists.
data Options {}

Options is cli.Cli

// Returns the exit code, which is 1 if any command was refused.
fn run_commands() -> u8 {
  var desk = Desk.new(), input = Input.new(), exit_code: u8 = 0
  while input.next_line() is some(line) {
    next = session.run_line(edit desk, edit input, line) catch Refused(refused) {
      io.print_error("line {input.line_number}: {refused.message}")
      exit_code = 1
      continue
    }

    if next is :quit { break }
  }

  exit_code
}

fn main() -> u8 {
  _ = cli.read<Options>("mixbus") catch e { return cli.report(e) }
  run_commands() catch e { io.report(2, "mixbus: {e}") }
}
