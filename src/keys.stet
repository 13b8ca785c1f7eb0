// The keys that have been read from the terminal, and that the prompt hasn't had yet. Its editor
// only holds text, so a byte that it would drop or alter is given to it as a character that stands
// for it.
import system

// `partial` is the start of a character whose other bytes haven't come.
pub type Keys { ready: Deque<u8> = Deque(), partial: List<u8> = [] }

pub fn Keys.new() -> Keys { Keys {} }

pub fn Keys.add(edit self, bytes: [u8]) {
  @partial.extend(bytes)
  whole = @partial.trim_partial_char().size
  for c in system.decode_file_name(@partial[..whole]).chars {
    for byte in for_editor(c).bytes { @ready.push_back(byte) }
  }

  @partial.remove_range(0, whole)
}

// The control characters beyond ASCII are valid, but the editor drops them too.
fn for_editor(c: Char) -> Text {
  if c is not '\u{80}'..='\u{9f}' { return "{c}" }
  "{c}".bytes.map(byte => system.decode_file_name([byte])).join("")
}

pub fn Keys.is_empty(self) -> Bool { @ready.is_empty() }

pub fn Keys.next(edit self, max_bytes: Size) -> List<u8> {
  var bytes = List<u8>()
  while bytes.size < max_bytes and @ready.pop_front() is some(byte) { bytes.push(byte) }
  bytes
}

// Returns the bytes that were typed, for a line from the editor.
pub fn as_typed(line: Str) -> List<u8> { system.raw_name_bytes(line) }
