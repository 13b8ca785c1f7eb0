// Scripts, plans and drawn values that several subjects use.
import ../model { Step }
import ./harness { setup }

pub const routed = "route Kick Drums\nroute Drums Mains\n"

pub fn unrouted_table(output: Str) -> Text { "{output}\n  Kick     -inf dB  not routed\n" }

// Every command, both answers, an unanswered question, and lines that are blank or refused.
pub const every_kind_of_line = setup + """
  route Kick Drums Band
  route Drums Mains
  route Kick
  send Kick Wedge -3
  send Drums Wedge -6 pre
  unroute Kick Band
  copy Drums Band
  fader Kick -10
  fader Kick

  mute Band
  unmute Band
  delete Drums

  delete Drums
  no
  gains
  gains Wedge
  delete Drums
  yes
  undo
  help
  show
  quit
  mute Kick
  """

pub const hall = """
  # Town Hall, Friday
  add track Vox # lead singer
  add track Kick

  add aux Wedge
  add main PA
  send Vox Wedge -3 pre # she likes it loud
  route Vox PA
  fader Vox -10

  """

pub const hall_shown = """
  add track Vox Kick
  add aux Wedge
  add main PA
  fader Vox -10
  route Vox PA
  send Vox Wedge -3 pre

  """

// Random steps seldom build long parallel paths, so some runs start with them.
pub const mesh: List<Step> = [
  :route(:kick, :drums, :band),
  :route(:vox, :band, :mains),
  :route(:drums, :band, :mains),
  :route(:band, :wedge, :mains),
  :send(:kick, :wedge, :half, true),
]

pub table Space | text: Str  | is_break: Bool {
  plain         | " "        | false
  tab           | "\t"       | false
  no_break      | "\u{a0}"   | false
  wide          | "\u{3000}" | false
  vertical_tab  | "\u{b}"    | true
  form_feed     | "\u{c}"    | true
  next_line     | "\u{85}"   | true
  line          | "\u{2028}" | true
  paragraph     | "\u{2029}" | true
}

// Random bytes are seldom text, and seldom mean anything to a command, so a note has words too.
pub type Scrap = bytes(List<u8>) | text(Text) | yes | bus | tap | mark
pub data Note { before: Space, after: Space, scraps: List<Scrap> }

// Returns the note from its # on.
pub fn Note.bytes(self, is_on_own_line: Bool) -> List<u8> {
  written = @scraps.flat_map(scrap => match scrap {
    :bytes(bytes) => bytes.filter(byte => byte is not '\n' | '\r')
    :text(text) => text.bytes.filter(byte => byte is not '\n' | '\r')
    :yes => concat(["yes "])
    :bus => concat(["Mains "])
    :tap => concat(["pre "])
    :mark => concat(["# "])
  })

  concat(["#", if is_on_own_line or written.is_empty() { "" } else { @after.text }, written])
}
