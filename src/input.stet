// Where commands and answers come from.
import io
import ./command { Refused }

// `unread` holds a line that was read as an answer, but wasn't one.
pub unique type Input {
  reader: io.Reader,
  unread: List<u8>? = none,
  pub readonly line_number: Int = 0,
}

pub fn Input.new() -> Input { Input { reader: io.stdin() } }

// Returns none when the input has ended.
pub fn Input.next_line(edit self) -> List<u8>? {
  line = try (@unread.take() else @reader.read_line())
  @line_number += 1
  line
}

// Asks a question, and reads the next line as its answer. A script that didn't expect the question
// is refused, and doesn't lose that line.
pub fn Input.confirm(edit self, question: Str) -> Bool {
  Console.print("{question} [yes/no]")
  line = @reader.read_line()
  if line is some(typed) and parse_answer(typed) is some(answer) {
    @line_number += 1
    return answer
  }

  @unread = line
  fail Refused { message: "not done, since the next line isn't yes or no" }
}

fn parse_answer(line: [u8]) -> Bool? {
  match line.utf8_lossy().trim().lower_ascii() {
    "y" | "yes" => true
    "n" | "no" => false
    else => none
  }
}
