// Finds the comment in a line. It works on bytes, since a comment needn't be UTF-8.

// Returns the line as if it ended before its comment, or the whole line if it has none.
pub fn strip(line: [u8]) -> [u8] { line[..find(line) else line.size] }

// Returns the position of the `#` that starts the comment. That's one that begins the line's first
// word, or is a word by itself. Words are split as `unicode.words` splits them.
pub fn find(line: [u8]) -> Size? {
  var at = 0, is_first_word = true
  while at < line.size {
    if space_size(line, at) is some(size) {
      at += size
      continue
    }

    start = at
    while at < line.size and space_size(line, at) is none { at += 1 }
    if line[start] == '#' and (is_first_word or at == start + 1) { return start }
    is_first_word = false
  }

  none
}

// Returns none unless a space of some kind begins at this position.
fn space_size(line: [u8], at: Int) -> Size? {
  (c, size) = try line.decode_char(at)
  if c.is_space() { size } else { none }
}
