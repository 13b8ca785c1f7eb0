// The keyboard of a session that has a prompt. Ctrl-C is kept a key between one prompt and the
// next, since a SIGINT that comes as a prompt opens would end the program.
import unix { InputMode }

// This is the terminal's usual mode, but with no echo and no signals.
pub fn keep_keys() { set_mode(:no_echo) }

pub fn allow_signals() { set_mode(:normal) }

// This only fails if the terminal has gone, which the next read reports.
fn set_mode(mode: InputMode) { _ = Terminal.set_input_mode(mode) }
