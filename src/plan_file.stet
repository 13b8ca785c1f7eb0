// The file that a plan is kept in.
import file_changes { Snapshot }
import io
import ./change { Change }
import ./command
import ./comment
import ./desk { Desk }
import ./lines
import ./refused { Refused }
import ./report

// `notes` are the lines that had a comment when the file was opened. `seen` is what it held when
// this run opened or last saved it.
pub type PlanFile { path: Path, notes: List<u8>, seen: Snapshot }

// The first line that keeps a plan from opening.
pub data BadLine { number: Int, reason: Text }

// A missing file is an empty desk.
pub fn open(path: Path) -> (PlanFile, Desk) {
  seen = file_changes.snapshot(path)
  (desk, notes) = read_plan(seen.bytes else [])
  (PlanFile { path, notes, seen }, desk)
}

pub fn PlanFile.name(self) -> Text { @path.display() }

pub fn PlanFile.is_new(self) -> Bool { @seen.bytes is none }

// Returns true if the file would open to this desk now, even if someone has edited its notes.
pub fn PlanFile.holds(self, desk: Desk) -> Bool {
  (_, opened) = open(@path) catch _ { return false }
  plan_lines(opened) == plan_lines(desk)
}

// Replaces the file in one step, unless something else has changed it.
pub fn PlanFile.save(edit self, desk: Desk) {
  claim @notes == old @notes
  claim never uses files except [
    files.read,
    Snapshot.replace_if_unchanged,
    Snapshot.remove_if_unchanged,
  ]
  claim if succeeds {
    any Snapshot.replace_if_unchanged(_, _, contents, _) returned _ {
      @seen.bytes == contents and any plan_lines(shown) returned lines {
        identical(shown, desk) and contents == @notes + lines
      }
    }
  }

  // It only writes the notes and a plan over what it last saw, or takes that back.
  claim before Snapshot.replace_if_unchanged(expected, _, contents, _) {
    (expected.bytes == old @seen.bytes and contents.starts_with(old @notes))
      or (old @seen.bytes == contents
        and any Snapshot.replace_if_unchanged(_, _, tried, _) failed { expected.bytes == tried })
  }

  claim before Snapshot.remove_if_unchanged(expected, _) {
    old @seen.bytes is none
      and any Snapshot.replace_if_unchanged(_, _, tried, _) failed { expected.bytes == tried }
  }

  // Replies to a pipe are buffered, so a kill could otherwise leave the file many changes ahead of
  // them.
  if Stdout.flush() is :failed(_) {
    fail Refused { message: "can't save: replies are being lost" }
  }

  @replace(@notes + plan_lines(desk)) catch e {
    fail Refused {
      message: if e.reason is :changed | :is_folder | :not_folder | :not_file {
        "{@name()} has changed; open it again"
      } else {
        "can't save: {e.unquoted()}"
      },
    }
  }
}

fn PlanFile.replace(edit self, contents: [u8]) {
  // This comes first so that a changed file is reported even if it couldn't be written.
  if file_changes.snapshot(@path).bytes != @seen.bytes { fail io.error(@path, :changed) }

  written = Snapshot { bytes: contents }
  @seen.replace_if_unchanged(@path, contents, mode: 0o666) catch e {
    // A disk can fail once the new file is in place, and a change that's refused mustn't stay in
    // it. If it can't be taken out now, the next save does that.
    if e.reason is not :changed and @holds_bytes(contents) {
      @take_back(written) catch _ {
        if @holds_bytes(contents) { @seen = written }
      }
    }

    fail e
  }

  @seen = written
}

fn PlanFile.holds_bytes(self, contents: [u8]) -> Bool {
  (io.read(@path) catch _ { return false }) == contents
}

fn PlanFile.take_back(self, written: Snapshot) {
  if @seen.bytes is some(earlier) {
    written.replace_if_unchanged(@path, earlier)
  } else {
    written.remove_if_unchanged(@path)
  }
}

// Returns what `show` prints, or nothing for an empty desk.
fn plan_lines(desk: Desk) -> List<u8> {
  var lines = List<u8>()
  if desk.ids().is_empty() { return lines }
  report.show(desk, line => {
    lines.extend(line)
    lines.push('\n')
  })

  lines
}

// Returns the desk, and the notes as they'll be saved.
fn read_plan(contents: [u8]) -> (Desk, List<u8>) {
  var desk = Desk.new(), notes = List<u8>()
  for at, line in lines.split(contents) {
    has_command = apply_line(edit desk, line.text) catch Refused(refused) {
      fail BadLine { number: at + 1, reason: refused.message }
    }

    if comment.find(line.text) is not none {
      if has_command { notes.extend("# ") }
      notes.extend(line.text)
      notes.extend(if line.ending is :cr_lf { "\r\n" } else { "\n" })
    }
  }

  (desk, notes)
}

// Returns false for a blank line or a comment.
fn apply_line(edit desk: Desk, line: [u8]) -> Bool {
  match command.parse(desk, line) else return false {
    :change(change) if may_be_in_plan(change) => change.apply(edit desk)
    :tick_buses(_) => fail Refused { message: "name the buses, since a plan can't tick them" }
    else => fail Refused { message: "a plan can only have add, fader, mute, route and send" }
  }

  true
}

fn may_be_in_plan(change: Change) -> Bool {
  match change {
    :add(_, _) | :set_fader(_, _) | :route(_, _) | :send(_, _, _, _) => true
    :set_muted(_, is_muted) => is_muted
    :route_only(_, _) | :unroute(_, _) | :copy_mix(_, _) | :delete(_) => false
  }
}
