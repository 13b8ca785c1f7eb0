// Long output that Ctrl-C can stop, without ending the program and losing the plan.
import sockets

pub type Stopped {}

// Prints the lines that `write` gives it. Returns false if Ctrl-C stopped that, which only a person
// who's typing can do. A script is ended by Ctrl-C as usual.
pub fn print_lines(is_typed: Bool, write: fn(fn(Str) fails Stopped) fails Stopped) -> Bool {
  {
    if is_typed { print_until_ctrl_c(write) } else { write(line => Console.print(line)) }
  } catch Stopped(_) {
    Console.print("\n# stopped by Ctrl-C, so that's incomplete")
    return false
  }

  true
}

fn print_until_ctrl_c(write: fn(fn(Str) fails Stopped) fails Stopped) {
  sockets.receive_signals([:int], signals => write(line => {
    Console.print(line)
    if signals.next(wait: 0s) is not none { fail Stopped {} }
  }))
}
