// Replies and long output. When someone is typing, neither Ctrl-C nor a reader that has gone may
// end the program at once, since it may have the only copy of the plan.
import io
import sockets { SignalQueue }
import terminal
import ./keyboard { Watch }
import ./session_kind { SessionKind }

const batch_bytes = 4096
const batch_time = 20ms

const stopped_notice = "\n# stopped by Ctrl-C, so that's incomplete\n"

pub type Stopped {}

// Says why some output couldn't be written.
pub data Lost { reason: Text }

// Where a plan can be printed. `terminal` reaches the screen even if both of the others are
// redirected.
pub type Stream = output | error | terminal

pub port Replies {
  print(line: Str)

  // Returns the lines that haven't been written yet, and forgets them.
  collect() -> Text
}

// A script's replies go straight to standard output, and a closed pipe ends it as usual. A typed
// session's wait in `queued` for `send_replies`, which can tell that they were lost.
pub type Printer { kind: SessionKind, queued: Text = "" }

pub fn Printer.new(kind: SessionKind) -> Printer { Printer { kind } }

pub Printer is Replies {
  fn print(edit self, line: Str) {
    claim if old @kind is not :script { Console.print never called }

    if @kind is :script { Console.print(line) } else { @queued += "{line}\n" }
  }

  fn collect(edit self) -> Text { replace(edit @queued, "") }
}

// Call this before reading anything more, so that nothing is taken once a reply has been lost.
pub fn send_replies() {
  queued = Replies.collect()
  if not queued.is_empty() { send(:output, queued) }
}

pub fn send(stream: Stream, text: Str) {
  if text.is_empty() { return }
  match stream {
    :output => io.write_stdout(text) catch e { fail Lost { reason: e.unquoted() } }
    :error => if Stderr.write(text) is :failed(_) { fail Lost { reason: "standard error" } }
    :terminal => terminal.take_over_output(() => io.write_stdout(text)) catch _ {
      fail Lost { reason: "the terminal" }
    }
  }
}

// Prints the lines that `write` gives it on standard output. Ctrl-C stops them if someone is
// typing, and ends a script as usual.
pub fn print_lines(
  kind: SessionKind,
  write: fn(fn(Str) fails Stopped | Lost) fails Stopped | Lost,
) {
  {
    match kind {
      :script => write(line => Replies.print(line))
      :dumb_terminal => print_until_signal(:output, write)
      :prompt => print_until_key(write)
    }
  } catch Stopped(_) {
    send(:output, stopped_notice)
  }
}

// Prints the heading and the lines, and starts again whenever Ctrl-C cuts them short.
pub fn print_whole(
  stream: Stream,
  heading: Str,
  write: fn(fn(Str) fails Stopped | Lost) fails Stopped | Lost,
) {
  loop {
    send(stream, "{heading}\n")
    print_until_signal(stream, write) catch Stopped(_) {
      send(stream, stopped_notice)
      continue
    }

    return
  }
}

// For when Ctrl-C is a signal.
fn print_until_signal(
  stream: Stream,
  write: fn(fn(Str) fails Stopped | Lost) fails Stopped | Lost,
) {
  sockets.receive_signals([:int], signals => {
    var batch = Batch.new()
    write(line => {
      if batch.add(line) { send_and_check(stream, batch.take_text(), signals) }
    })

    send_and_check(stream, batch.take_text(), signals)
  })
}

// For when Ctrl-C is a key. A SIGINT from another program stops the lines too.
fn print_until_key(write: fn(fn(Str) fails Stopped | Lost) fails Stopped | Lost) {
  sockets.receive_signals([:int], signals => {
    var watch = Watch.new(), batch = Batch.new()
    write(line => {
      if not batch.add(line) { return }
      if watch.sees_ctrl_c() { fail Stopped {} }
      send_and_check(:output, watch.with_line_ends(batch.take_text()), signals)
    })

    send_and_check(:output, watch.with_line_ends(batch.take_text()), signals)
  })
}

fn send_and_check(stream: Stream, text: Str, signals: SignalQueue) {
  send(stream, text)
  if signals.next(wait: 0s) is not none { fail Stopped {} }
}

// Long output is written in batches, with a look for Ctrl-C at each. Less than a batch is over too
// soon to stop, so what was typed after its command is left alone.
type Batch { text: Text = "", started: MonotonicTime }

fn Batch.new() -> Batch { Batch { started: Clock.monotonic() } }

// Returns true if it's time to write the batch.
fn Batch.add(edit self, line: Str) -> Bool {
  @text += "{line}\n"
  @text.size >= batch_bytes or Clock.monotonic() - @started >= batch_time
}

fn Batch.take_text(edit self) -> Text {
  @started = Clock.monotonic()
  replace(edit @text, "")
}
