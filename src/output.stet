// Replies and long output. When someone is typing, neither Ctrl-C nor a reader that has gone may
// end the program at once, since it may have the only copy of the plan.
import io
import sockets
import ./keyboard { Watch }

// Long output is written in batches, with a look at the keys before each. Less than a batch is over
// too soon to stop, so what was typed after its command is left alone.
const batch_bytes = 4096
const batch_time = 20ms

pub type Stopped {}

// Says why some output couldn't be written.
pub data Lost { reason: Text }

// Where a plan can be printed.
pub type Stream = output | error

pub port Replies {
  print(line: Str)

  // Returns the lines that haven't been written yet, and forgets them.
  collect() -> Text
}

// A script's replies go straight to standard output, and a closed pipe ends it as usual.
pub data Direct {}

pub Direct is Replies {
  fn print(self, line: Str) { Console.print(line) }
  fn collect(self) -> Text { "" }
}

// A typed session's replies wait for `send_replies`, which can tell that they were lost.
pub data Queued { text: Text = "" }

pub Queued is Replies {
  fn print(edit self, line: Str) { @text += "{line}\n" }
  fn collect(edit self) -> Text { replace(edit @text, "") }
}

// Call this before reading anything more, so that nothing is taken once a reply has been lost.
pub fn send_replies() { send(:output, Replies.collect()) }

pub fn send(stream: Stream, text: Str) {
  if text.is_empty() { return }
  match stream {
    :output => io.write_stdout(text) catch e { fail Lost { reason: e.unquoted() } }
    :error => if Stderr.write(text) is :failed(_) { fail Lost { reason: "standard error" } }
  }
}

// Prints the lines that `write` gives it. Returns false if Ctrl-C stopped that, which only a person
// who's typing can do. It's a key if `reads_keys`, and otherwise a signal, which ends a script as
// usual.
pub fn print_lines(
  is_typed: Bool,
  reads_keys: Bool,
  stream: Stream,
  write: fn(fn(Str) fails Stopped | Lost) fails Stopped | Lost,
) -> Bool {
  {
    if is_typed {
      print_until_ctrl_c(reads_keys, stream, write)
    } else {
      write(line => Replies.print(line))
    }
  } catch Stopped(_) {
    send(stream, "\n# stopped by Ctrl-C, so that's incomplete\n")
    return false
  }

  true
}

fn print_until_ctrl_c(
  reads_keys: Bool,
  stream: Stream,
  write: fn(fn(Str) fails Stopped | Lost) fails Stopped | Lost,
) {
  sockets.receive_signals([:int], signals => {
    var watch = Watch.new(reads_keys), batch = "", started = Clock.monotonic()
    write(line => {
      batch += "{line}\n"
      if batch.size < batch_bytes and Clock.monotonic() - started < batch_time { return }
      if watch.sees_ctrl_c() { fail Stopped {} }
      started = Clock.monotonic()
      send(stream, watch.with_line_ends(replace(edit batch, "")))
      if signals.next(wait: 0s) is not none { fail Stopped {} }
    })

    send(stream, watch.with_line_ends(batch))
    if signals.next(wait: 0s) is not none { fail Stopped {} }
  })
}
