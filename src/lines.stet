// A line of a script or a plan ends at LF, at CR LF or at CR alone.
import io

pub const line_ends = ascii_set("\r\n")

// Returns the bytes with an LF in place of each CR that's alone.
pub fn without_lone_cr(bytes: [u8]) -> List<u8> {
  List.filled_by(bytes.size, at => {
    if bytes[at] == '\r' and bytes.get(at + 1) != '\n' { '\n' } else { bytes[at] }
  })
}

// Reads standard input. A line that ends in CR is returned without waiting to see if an LF follows.
pub unique type LineReader { reader: io.Reader, is_first: Bool = true, is_after_cr: Bool = false }

pub fn LineReader.new() -> LineReader { LineReader { reader: io.stdin() } }

// Returns the line without its ending, or a byte-order mark at the start of the input.
pub fn LineReader.read_line(edit self) -> List<u8>? {
  if @is_after_cr and @reader.fill(1) > 0 and @reader.buffered()[0] == '\n' { @reader.skip(1) }
  @is_after_cr = false
  if @reader.fill(1) == 0 { return none }

  var line = List<u8>()
  while @reader.fill(1) > 0 {
    end = @reader.buffered().find_in(line_ends) else @reader.buffered().size
    line.extend(@reader.buffered()[..end])
    @reader.skip(end)
    if @reader.buffered().first() is some(ending) {
      @is_after_cr = ending == '\r'
      @reader.skip(1)
      break
    }
  }

  if replace(edit @is_first, false) and line.strip_prefix("\u{feff}") is some(rest) { return rest }
  line
}
