// The keyboard of a session that has a prompt. Ctrl-C stays a key from one prompt to the next. As a
// signal, it would end the program if it came as a prompt opened, and the terminal would throw away
// the lines that were waiting.
import screen_io { ScreenIo }
import sockets
import tasks
import unix { InputMode }
import ./keys { Keys }
import ./lines

const ctrl_c: u8 = 0x03
const ctrl_d: u8 = 0x04
const ctrl_q: u8 = 0x11
const ctrl_s: u8 = 0x13
const ctrl_z: u8 = 0x1a
const ctrl_backslash: u8 = 0x1c

// A long paste comes in pieces, with about this long between them at most.
const paste_gap = 5ms

// How long Ctrl-C may go unseen while output goes to a pipe.
const peek_period = 100ms

// Which mode the terminal is in, and when.
// - `shell` holds before the first prompt and after the last. Ctrl-C is a signal.
// - `between_prompts` holds while a command runs. Nothing is echoed, Ctrl-C is a key, and keys wait
//   in the terminal.
// - `reading` holds while keys are read with no prompt open, by a Watch or `queue_waiting_keys`.
// - `suspended` stops the program, and gives the shell its mode until `fg`.
// While a prompt or a question is open, `terminal.prompt` has a raw mode of its own. It puts
// `between_prompts` back when it closes.
pub table Mode    | input_mode: InputMode {
  shell           | :normal
  between_prompts | :no_echo
  reading         | :raw
  suspended       | :stopped
}

// This only fails if the terminal has gone, which the next read reports.
pub fn set_mode(mode: Mode) { _ = Terminal.set_input_mode(mode.input_mode) }

// The keys that have been read from the terminal, and that no prompt has had yet.
shared port KeyQueue = Keys { add, is_empty, next }

default KeyQueue = Keys.new()

// Wraps the provider that `terminal.prompt` gives, so that every key reaches the prompt through
// `KeyQueue`, in the order that it was typed.
pub data Keyboard {}

pub Keyboard is ScreenIo {
  forward size, palette, is_full_screen, hold, release, draw, write, wait_for_resize

  fn read(self, max_bytes: Size) -> ScreenIo.read {
    while KeyQueue.is_empty() {
      read = ScreenIo.read(max_bytes)
      :bytes(first) = read else return read
      var bytes = copy first
      while keys.may_end_in_break(bytes) and read_within(paste_gap, 1) is some(next) {
        bytes += next
      }

      KeyQueue.add(bytes)
    }

    :bytes(KeyQueue.next(max_bytes))
  }

  // After `fg`, the terminal has the shell's mode for a moment.
  fn suspend(self) -> ScreenIo.suspend { sockets.ignore_signals([:int], () => ScreenIo.suspend()) }
}

// Only in `reading` mode does the terminal give up keys before their line has ended. But the lines
// that a reader such as `tee` prints in that mode don't start at the left. So with a pipe, a Watch
// only enters it now and then, and stays once there are keys, which a later Backspace has to reach.
type WatchState =
  | not_started
  | peeking(last_peek: MonotonicTime)  // the mode is `between_prompts`
  | reading                            // the mode is `reading`, until the Watch is dropped

// Looks for Ctrl-C during long output, and queues the other keys for the prompt. `is_half_typed`
// says that the last of those were typed by hand, and not pasted.
pub unique type Watch { state: WatchState = :not_started, is_half_typed: Bool = false }
  cleanup stop_watching()

pub fn Watch.new() -> Watch { Watch {} }

fn stop_watching() { set_mode(:between_prompts) }

pub fn Watch.sees_ctrl_c(edit self) -> Bool {
  came_with_command = @state is :not_started
  typed = match @state {
    :reading => read_and_obey_keys()
    :peeking(last_peek) if Clock.monotonic() - last_peek < peek_period => return false
    :not_started | :peeking(_) => @peek()
  }

  (before, after) = typed.cut(ctrl_c)
  @queue_keys(before, is_pasted: came_with_command or lines.has_ending(before))
  rest = after else return false

  // Ctrl-C also discards a line that was being typed, but not the last line of a paste.
  if @is_half_typed { KeyQueue.add([ctrl_c]) }
  KeyQueue.add(rest)
  true
}

// Enters `reading` mode, and returns the keys that were waiting.
fn Watch.peek(edit self) -> List<u8> {
  is_piped = not Terminal.is_terminal(:output)
  if is_piped { _ = tasks.sleep(1ms) }  // This lets the pipe's reader catch up.
  now = Clock.monotonic()
  set_mode(:reading)
  typed = read_and_obey_keys()
  if is_piped and typed.is_empty() {
    set_mode(:between_prompts)
    @state = :peeking(now)
  } else {
    @state = :reading
  }

  typed
}

// A Ctrl-D that wasn't pasted was meant for the output, and mustn't end the session later.
fn Watch.queue_keys(edit self, typed: [u8], is_pasted: Bool) {
  wanted = typed.filter(key => is_pasted or key != ctrl_d)
  if not wanted.is_empty() { @is_half_typed = not is_pasted }
  KeyQueue.add(wanted)
}

// Returns the text as it has to be written to standard output.
pub fn Watch.with_line_ends(self, text: Str) -> Text {
  if @state is :reading and Terminal.is_terminal(:output) {
    text.replace("\n", "\r\n")
  } else {
    text
  }
}

// Queues what has been typed so far for the prompt, so that no Watch sees it.
pub fn queue_waiting_keys() {
  set_mode(:reading)
  KeyQueue.add(read_and_obey_keys())
  set_mode(:between_prompts)
}

// In `reading` mode the terminal no longer pauses, suspends or quits, so this does that in its
// place. It returns the other keys that are waiting, once any pause is over.
fn read_and_obey_keys() -> List<u8> {
  var typed = List<u8>(), is_paused = false, wait = 0s
  while read_within(wait, 4096) is some(piece) {
    for key in piece {
      if not obey(key, edit is_paused) { typed.push(key) }
    }

    wait = if is_paused { forever } else { paste_gap }
  }

  typed
}

// Does what the terminal would with this key. Returns false if it's still to be passed on.
fn obey(key: u8, edit is_paused: Bool) -> Bool {
  match key {
    keyboard.ctrl_s => is_paused = true
    keyboard.ctrl_q => is_paused = false
    keyboard.ctrl_z => suspend_until_fg()
    keyboard.ctrl_backslash => exit_with_sigquit()
    keyboard.ctrl_c => {
      is_paused = false
      return false
    }
    else => return false
  }

  true
}

fn suspend_until_fg() {
  set_mode(:suspended)
  set_mode(:reading)
}

fn exit_with_sigquit() {
  Signals.exit_with_signal(:quit)
  tasks.quit(unix.SignalKind.quit.exit_code())
}

fn read_within(wait: Duration, max_bytes: Size) -> List<u8>? {
  read = tasks.cancel_when(() => Stdin.read(max_bytes), () => { _ = tasks.sleep(wait) })
  if read is :ok(bytes) { bytes } else { none }
}
