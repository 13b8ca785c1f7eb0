// Who gives the commands, and how. Input, output and leaving all go by this.
import terminal { NoTerminal }

pub type SessionKind =
  | script         // standard input is a pipe or a file
  | dumb_terminal  // someone is typing, but there's nowhere to draw a prompt
  | prompt         // someone is typing at the line editor

pub fn detect() -> SessionKind {
  if not Terminal.is_terminal(:input) { return :script }
  terminal.prompt(_ => SessionKind.prompt) catch NoTerminal(_) { :dumb_terminal }
}
