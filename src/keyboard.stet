// The keyboard of a session that has a prompt. Ctrl-C stays a key from one prompt to the next. As a
// signal, it would end the program if it came as a prompt opened, and the terminal would throw away
// the lines that were waiting.
import screen_io { ScreenIo }
import sockets
import tasks
import unix { InputMode }
import ./keys { Keys }
import ./lines { line_ends }

const ctrl_c: u8 = 0x03
const ctrl_d: u8 = 0x04
const ctrl_q: u8 = 0x11
const ctrl_s: u8 = 0x13
const ctrl_z: u8 = 0x1a
const ctrl_backslash: u8 = 0x1c

// A long paste comes in pieces, with about this long between them at most.
const paste_gap = 5ms

// How long Ctrl-C may go unseen while output goes to a pipe.
const peek_period = 100ms

// This is the terminal's usual mode, but with no echo and no signals.
pub fn keep_keys() { set_mode(:no_echo) }

pub fn allow_signals() { set_mode(:normal) }

// This only fails if the terminal has gone, which the next read reports.
fn set_mode(mode: InputMode) { _ = Terminal.set_input_mode(mode) }

shared port Unread = Keys { add, is_empty, next }

default Unread = Keys.new()

// Goes between the terminal and a prompt, so that every key reaches it through `Unread`.
pub data Keyboard {}

pub Keyboard is ScreenIo {
  forward size, palette, is_full_screen, hold, release, draw, write, wait_for_resize

  fn read(self, max_bytes: Size) -> ScreenIo.read {
    while Unread.is_empty() {
      read = ScreenIo.read(max_bytes)
      :bytes(first) = read else return read
      var bytes = copy first
      while keys.may_end_in_break(bytes) and read_within(paste_gap, 1) is some(next) {
        bytes += next
      }

      Unread.add(bytes)
    }

    :bytes(Unread.next(max_bytes))
  }

  // After `fg`, the terminal has its usual mode for a moment.
  fn suspend(self) -> ScreenIo.suspend { sockets.ignore_signals([:int], () => ScreenIo.suspend()) }
}

// Looks for Ctrl-C during long output, and keeps the other keys for the prompt.
pub unique type Watch {
  has_looked: Bool = false,
  is_half_typed: Bool = false,
  is_raw: Bool = false,
  peeked_at: MonotonicTime? = none,
} cleanup keep_keys()

pub fn Watch.new() -> Watch { Watch {} }

pub fn Watch.sees_ctrl_c(edit self) -> Bool {
  typed = if @is_raw { read_keys() } else { @peek() }
  (before, after) = typed.cut(ctrl_c)
  @keep(before)
  rest = after else return false

  // Ctrl-C also discards a line that was being typed, but not the last line of a paste.
  if @is_half_typed { Unread.add([ctrl_c]) }
  Unread.add(rest)
  true
}

// Only a raw terminal gives up keys before their line has ended. But the lines that a reader such
// as `tee` prints on one don't start at the left. So with a pipe it's made raw seldom, once the
// reader has caught up, and only stays so if there are keys, which a later Backspace has to reach.
fn Watch.peek(edit self) -> List<u8> {
  is_piped = not Terminal.is_terminal(:output)
  if is_piped {
    if @peeked_at is some(at) and Clock.monotonic() - at < peek_period { return [] }
    _ = tasks.sleep(1ms)
    @peeked_at = Clock.monotonic()
  }

  set_mode(:raw)
  typed = read_keys()
  @is_raw = not is_piped or not typed.is_empty()
  if not @is_raw { keep_keys() }
  typed
}

// Keys that came with the command, or with the end of a line, are taken for a paste. A Ctrl-D that
// didn't was meant for the output, and mustn't end the session later.
fn Watch.keep(edit self, typed: [u8]) {
  is_pasted = not @has_looked or typed.find_in(line_ends) is not none
  kept = typed.filter(key => is_pasted or key != ctrl_d)
  if not kept.is_empty() { @is_half_typed = not is_pasted }
  @has_looked = true
  Unread.add(kept)
}

// Returns the lines as they have to be written to standard output.
pub fn Watch.with_line_ends(self, lines: Str) -> Text {
  if @is_raw and Terminal.is_terminal(:output) { lines.replace("\n", "\r\n") } else { lines }
}

// Keeps what has been typed so far for the prompt, so that no Watch sees it.
pub fn set_aside_keys() {
  set_mode(:raw)
  Unread.add(read_keys())
  keep_keys()
}

// Returns the keys that are waiting, except for those that the terminal would have acted on in its
// usual mode.
fn read_keys() -> List<u8> {
  var typed = List<u8>(), is_paused = false, wait = 0s
  while read_within(wait, 4096) is some(piece) {
    for key in piece {
      match key {
        keyboard.ctrl_s => is_paused = true
        keyboard.ctrl_q => is_paused = false
        keyboard.ctrl_z => {
          set_mode(:stopped)
          set_mode(:raw)
        }
        keyboard.ctrl_backslash => {
          Signals.exit_with_signal(:quit)
          tasks.quit(unix.SignalKind.quit.exit_code())
        }
        else => {
          typed.push(key)
          if key == ctrl_c { is_paused = false }
        }
      }
    }

    wait = if is_paused { forever } else { paste_gap }
  }

  typed
}

fn read_within(wait: Duration, max_bytes: Size) -> List<u8>? {
  read = tasks.cancel_when(() => Stdin.read(max_bytes), () => { _ = tasks.sleep(wait) })
  if read is :ok(bytes) { bytes } else { none }
}
