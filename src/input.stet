// Where commands come from.
import io

pub unique type Input { reader: io.Reader, pub readonly line_number: Int = 0 }

pub fn Input.new() -> Input { Input { reader: io.stdin() } }

// Returns none when the input has ended.
pub fn Input.next_line(edit self) -> List<u8>? {
  line = try @reader.read_line()
  @line_number += 1
  line
}
