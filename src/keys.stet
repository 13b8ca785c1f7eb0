// The keys that have been read from the terminal, and that the prompt hasn't had yet. Its editor
// only holds text, so a byte that it would drop or alter is given to it as a character that stands
// for it.
import system
import ./lines

// `partial` is the start of a character whose other bytes haven't come. `is_editing` is true once
// the line has had a key that isn't text.
pub type Keys { ready: Deque<u8> = Deque(), partial: List<u8> = [], is_editing: Bool = false }

pub fn Keys.new() -> Keys { Keys {} }

// Takes bytes that came together.
pub fn Keys.add(edit self, bytes: [u8]) {
  @partial.extend(bytes)
  whole = @partial.trim_partial_char().size
  chars = with_stand_ins(@partial[..whole]).char_list()
  for at, c in chars {
    is_in_text = not @is_editing and (at + 1 < chars.size or whole < @partial.size)
    for byte in for_editor(c, is_in_text).bytes { @ready.push_back(byte) }
    if lines.is_ending(c) or c == '\u{3}' {
      @is_editing = false
    } else if c < ' ' and c != '\t' and not lines.is_break_and_key(c) {
      @is_editing = true
    }
  }

  @partial.remove_range(0, whole)
}

fn for_editor(c: Char, is_in_text: Bool) -> Text {
  if is_in_text and lines.is_break_and_key(c) { return "{lines.keyless_break}" }

  // The control characters beyond ASCII are valid, but the editor drops them too.
  if c is '\u{80}'..='\u{9f}' {
    return "{c}".bytes.map(byte => with_stand_ins([byte])).join("")
  }

  "{c}"
}

// Returns true if the last byte is a line break or a key, depending on whether more came with it.
pub fn may_end_in_break(bytes: [u8]) -> Bool {
  bytes.last() is some(byte) and lines.is_break_and_key(Char(byte))
}

pub fn Keys.is_empty(self) -> Bool { @ready.is_empty() }

pub fn Keys.next(edit self, max_bytes: Size) -> List<u8> {
  var bytes = List<u8>()
  while bytes.size < max_bytes and @ready.pop_front() is some(byte) { bytes.push(byte) }
  bytes
}

// Returns the bytes as text, with a private character standing in for each that isn't UTF-8. No
// file is involved: file names have the same need, and std's mapping for them can be reversed
// exactly.
fn with_stand_ins(bytes: [u8]) -> Text { system.decode_file_name(bytes) }

// Returns the bytes that were typed, for a line from the editor. It reverses `with_stand_ins`.
pub fn as_typed(line: [u8]) -> List<u8> {
  system.raw_name_bytes(line.utf8() else panic("the editor holds only text"))
}
