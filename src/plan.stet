// The desk that's being worked on, and the changes that can be undone. Every change goes through
// here.
import ./change { Change }
import ./command { Refused }
import ./desk { Desk, Excerpt }
import ./plan_file { PlanFile }

// A change that's still standing. It keeps just what it replaced, since a copy of the whole desk
// for each one would make a long script very slow.
data Step { words: Text, replaced: Excerpt }

pub type Plan {
  pub readonly desk: Desk = Desk.new(),
  pub readonly file: PlanFile? = none,
  steps: List<Step> = [],
}

pub fn Plan.new() -> Plan { Plan {} }

pub fn Plan.open(path: Path) -> Plan {
  (file, desk) = plan_file.open(path)
  Plan { desk, file }
}

// `words` are the command's, which `undo` gives back. There's nothing to undo if the desk was
// already that way.
pub fn Plan.make(edit self, change: Change, words: Str) {
  replaced = change.excerpt(@desk)
  change.apply(edit @desk)
  if not @desk.agrees_with(replaced) { @steps.push(Step { words, replaced }) }
}

// Takes back the last change that's still standing, and returns its command's words.
pub fn Plan.undo(edit self) -> Text {
  step = @steps.pop() else fail Refused { message: "nothing to undo" }
  @desk.restore(step.replaced)
  step.words
}
