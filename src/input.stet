// Where commands and answers come from: a prompt on a terminal, or else plain lines.
//
// Each of the three prompts here provides `ScreenIo` twice: first the real screen, and then a
// Keyboard that wraps it. A helper can't do that for them, since a closure's calls don't see a
// `with` in the function that it's passed to.
import screen_io { Interrupted, ScreenIo }
import terminal
import extra/prompt
import ./comment
import ./completion
import ./desk { Desk }
import ./keyboard { Keyboard }
import ./keys
import ./lines { LineReader }
import ./output { Replies }
import ./refused { Refused }
import ./session_kind { SessionKind }

// `pending_lines` holds the later lines of a paste, or a line that was read as an answer but wasn't
// one. `is_mid_paste` says that the last line to be returned was such a line of a paste.
pub unique type Input {
  pub readonly kind: SessionKind,
  editor: prompt.Input,
  reader: LineReader,
  pending_lines: Deque<List<u8>> = Deque(),
  pub readonly is_mid_paste: Bool = false,
  pub readonly line_number: Int = 0,
}

pub fn Input.new(kind: SessionKind) -> Input {
  Input { kind, editor: prompt.Input.new("mix> ", []), reader: LineReader.new() }
}

// Returns none when the input has ended. The desk's names are offered as completions.
pub fn Input.next_line(edit self, desk: Desk) -> List<u8>? {
  output.send_replies()
  @is_mid_paste = @kind is :prompt and not @pending_lines.is_empty()
  while @pending_lines.is_empty() {
    if @kind is not :prompt {
      @pending_lines.push_back(try @reader.read_line())
      continue
    }

    typed = terminal.prompt(screen => with ScreenIo = screen, ScreenIo = Keyboard {} {
      @editor.read(complete: text => completion.complete(desk, text))
    })

    match typed {
      :text(text) => for line in lines.split(text) {
        @pending_lines.push_back(keys.as_typed(line.text))
      }
      :interrupted => {}
      :eof => return none
    }
  }

  @line_number += 1
  @pending_lines.pop_front()
}

// Shows a list with some choices ticked already, and returns the positions of those that end up
// ticked. Returns none after Esc or Ctrl-C.
pub fn Input.tick(self, question: Str, choices: [Text], ticked: [Bool]) -> List<Size>? {
  require @kind is :prompt

  var menu = prompt.Menu.new(question, choices)
  for at, is_ticked in ticked {
    if is_ticked { menu.mark(at) }
  }

  terminal.prompt(screen => with ScreenIo = screen, ScreenIo = Keyboard {} {
    menu.multi_select() catch Interrupted(_) { none }
  })
}

// At the prompt, Enter by itself and Ctrl-C both mean no.
pub fn Input.confirm(edit self, question: Str) -> Bool {
  if @kind is not :prompt { return @confirm_by_next_line(question) }
  terminal.prompt(screen => with ScreenIo = screen, ScreenIo = Keyboard {} {
    prompt.confirm(question, false) catch Interrupted(_) { false }
  })
}

// A script that didn't expect the question is refused, and doesn't lose its next line.
fn Input.confirm_by_next_line(edit self, question: Str) -> Bool {
  Replies.print("{question} [yes/no]")
  output.send_replies()
  if @reader.read_line() is some(line) {
    if parse_answer(line) is some(answer) {
      @line_number += 1
      return answer
    }

    @pending_lines.push_back(line)
  }

  fail Refused { message: "not done, since the next line isn't yes or no" }
}

fn parse_answer(line: [u8]) -> Bool? {
  match comment.strip(line).utf8_lossy().trim().lower_ascii() {
    "y" | "yes" => true
    "n" | "no" => false
    else => none
  }
}
