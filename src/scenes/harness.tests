// Ways to run the program in a scene, as a script or on a terminal.
import extra/tui
import server/scenarios { CommandResult, HostProcess, becomes_true, run_command, start_command }

pub const setup = "add track Kick\nadd group Drums Band\nadd aux Wedge\nadd main Mains\n"

const setup_replies =
  "added track Kick\nadded group Drums, Band\nadded aux Wedge\nadded main Mains\n"

// Runs the commands on a small desk, and leaves out the replies to setting that up.
pub fn run_on_small_desk(commands: Str) -> CommandResult {
  ran = run_command("", input: setup + commands)
  CommandResult { ..ran, stdout: ran.stdout.trim_prefix(setup_replies) }
}

// Runs a script and then the commands, and leaves out what the script alone prints.
pub fn run_after(script: Str, commands: Str) -> CommandResult {
  replies = run_command("", input: script).stdout
  ran = run_command("", input: script + commands)
  expect ran.stdout.starts_with(replies)
  CommandResult { ..ran, stdout: ran.stdout.trim_prefix(replies) }
}

// Returns a script's refusals, or the prompt's, without what comes before each.
pub fn reasons(stderr: Str, label: Str) -> List<Text> {
  stderr.lines().filter_map(line => line.cut_text(label).1).map(reason => reason)
}

pub fn screen(app: HostProcess) -> Text {
  var pane = tui.Pane.new(80, 60, 0)
  _ = pane.push(app.terminal_output().bytes)
  pane.frame(0).text()
}

pub fn expect_on_screen(app: HostProcess, expected: Str) {
  _ = becomes_true(1s, () => screen(app).contains(expected))
  expect screen(app).contains(expected)
}

// For a test of what the screen shows. It sends exactly these keys, and waits for the text.
pub fn press(app: HostProcess, keys: [u8], expected: Str) {
  app.type_bytes(keys)
  expect_on_screen(app, expected)
}

pub const down = "\u{1b}[B"

// Returns the keys of a bracketed paste, and then Enter.
pub fn pasted(bytes: [u8]) -> List<u8> { concat(["\u{1b}[200~", bytes, "\u{1b}[201~\r"]) }

pub type Entry = typed | typed_slowly | pasted

// For a test of what lines do. It ends each with Enter, and waits until they must all have run.
pub fn enter(app: HostProcess, lines: [u8], entry: Entry = :typed) {
  keys = (lines.strip_suffix("\n") else lines).replace("\n", "\r")
  match entry {
    :typed => app.type_bytes(concat([keys, "\r"]))
    :typed_slowly => for key in concat([keys, "\r"]) {
      app.type_bytes([key])
      scenarios.wait(2s)
    }
    :pasted => app.type_bytes(pasted(keys))
  }

  scenarios.wait(10m)
}

// Starts the program on a terminal, and pastes the lines that set up a small desk.
pub fn start_at_prompt(file: Str = "") -> HostProcess {
  app = start_command(file, has_terminal: true)
  app.resize(80, 60)
  expect_on_screen(app, "mix>")
  press(app, pasted(setup), "added main Mains\nmix>")
  app
}

pub type Term = xterm | dumb

pub fn start_piped(term: Term, file: Str = "") -> HostProcess {
  start_command("TERM={term} {file}", has_piped_output: true, has_terminal: true)
}
