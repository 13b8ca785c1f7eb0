// What makes a line, in a script, a plan or a paste: where it ends, the byte-order mark that may
// come before the first one, and the other line breaks, which don't end it.
import io

pub table Ending | size: Size {
  lf             | 1
  cr_lf          | 2
  cr             | 1
  end_of_bytes   | 0
}

// `text` is without its ending.
pub data Line { text: [u8], ending: Ending }

const ending_bytes = ascii_set("\r\n")

inline fn first_line(bytes: [u8]) -> Line {
  end = bytes.find_in(ending_bytes) else return Line { text: bytes, ending: :end_of_bytes }
  Line {
    text: bytes[..end],
    ending: if bytes[end] == '\n' {
      :lf
    } else if bytes.get(end + 1) == '\n' {
      :cr_lf
    } else {
      :cr
    },
  }
}

fn without_byte_order_mark(bytes: [u8]) -> [u8] { bytes.strip_prefix("\u{feff}") else bytes }

pub fn is_ending(c: Char) -> Bool { u8.of(Int(c)) is some(byte) and ending_bytes.has(byte) }

pub fn has_ending(bytes: [u8]) -> Bool { first_line(bytes).ending is not :end_of_bytes }

// These don't end a line, but may be drawn as if they did, so that two commands would pass for one.
pub fn is_other_break(c: Char) -> Bool {
  c is '\u{b}' | '\u{c}' | '\u{85}' | '\u{2028}' | '\u{2029}'
}

// A vertical tab and a form feed are also Ctrl-K and Ctrl-L, so the prompt has to tell which is
// meant.
pub fn is_break_and_key(c: Char) -> Bool { c < ' ' and is_other_break(c) }

// The line separator means the same in a line as those two, and is no key.
pub const keyless_break: Char = '\u{2028}'

// Splits the whole of a plan or a paste.
pub fn split(bytes: [u8]) -> Lines { Lines { rest: without_byte_order_mark(bytes) } }

pub type Lines { rest: [u8] }

pub Lines is Iterator {
  fn next(edit self) -> Line? {
    if @rest.is_empty() { return none }
    line = first_line(@rest)
    @rest = @rest[line.text.size + line.ending.size..]
    line
  }
}

// Splits standard input as it arrives. A line that ends in CR is returned without waiting to see if
// an LF follows.
pub unique type LineReader { reader: io.Reader, is_first: Bool = true, is_after_cr: Bool = false }

pub fn LineReader.new() -> LineReader { LineReader { reader: io.stdin() } }

// Returns the line's text, or none when the input has ended.
pub fn LineReader.read_line(edit self) -> List<u8>? {
  if @is_after_cr and @reader.fill(1) > 0 and @reader.buffered()[0] == '\n' { @reader.skip(1) }
  @is_after_cr = false
  if @reader.fill(1) == 0 { return none }

  var text = List<u8>()
  loop {
    piece = first_line(@reader.buffered())
    text.extend(piece.text)
    ending = piece.ending
    @reader.skip(piece.text.size + ending.size)
    @is_after_cr = ending is :cr
    if ending is not :end_of_bytes or @reader.fill(1) == 0 { break }
  }

  if replace(edit @is_first, false) { return without_byte_order_mark(text) }
  text
}
