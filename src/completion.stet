// What Tab offers at the prompt.
import unicode
import extra/term_ui { Completions }
import ./command { Verb }
import ./comment
import ./desk { Desk, Kind }
import ./routing { Tap }

// Ranks the words that fit at the cursor against the part of one that has been typed.
pub fn complete(desk: Desk, before_cursor: Str) -> Completions {
  (first, last) = before_cursor.cut_last('\n')
  line = last else first
  var words = unicode.words(line), typed: Str = ""
  if words.last() is some(word) and line.ends_with(word) {
    typed = word
    _ = words.pop()
  }

  choices = if comment.find(line) is none { choices_after(desk, words) } else { [] }
  Completions {
    start: before_cursor.size - typed.size,
    candidates: command.best_matches(typed, choices),
  }
}

fn choices_after(desk: Desk, words: [Str]) -> List<Text> {
  first = words.first() else return Verb.all.map(verb => verb.name)
  verb = Verb.from_name(first.lower_ascii()) else return []
  named = words[1..].filter_map(word => desk.find(word))
  ids = match (verb, words.size) {
    (:add, 1) => return Kind.all.map(kind => kind.name)
    (:send, 4) => return Tap.all.map(tap => tap.name)
    (:fader | :mute | :unmute | :route | :send | :unroute | :delete, 1) => desk.ids()
    (:route, _) | (:send, 2) | (:copy, 1 | 2) => desk.buses()
    (:unroute, _) => desk.buses_of(desk.find(words[1]) else return [])
    (:gains, _) => desk.outputs()
    else => return []
  }

  desk.names_of(ids.filter(id => not named.has(id)))
}
