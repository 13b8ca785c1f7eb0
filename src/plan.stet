// The desk that's being worked on, its file, and the changes that can be undone. Every change goes
// through here. With a file, it's made to a copy of the desk, which is only kept once it's saved.
import ./change { Change }
import ./command { Refused }
import ./desk { Desk, Excerpt }
import ./plan_file { PlanFile }

// A change that's still standing. It keeps just what it replaced, since a copy of the whole desk
// for each one would make a long script very slow.
data Step { line: List<u8>, replaced: Excerpt }

pub type Plan {
  pub readonly desk: Desk = Desk.new(),
  pub readonly file: PlanFile? = none,
  steps: List<Step> = [],
}

pub fn Plan.new() -> Plan { Plan {} }

pub fn Plan.open(path: Path) -> Plan {
  (file, desk) = plan_file.open(path)
  Plan { desk, file }
}

// `line` is the command's, which `undo` gives back. There's nothing to save or undo if the desk
// was already that way.
pub fn Plan.make(edit self, change: Change, line: [u8]) {
  replaced = change.excerpt(@desk)
  if edit @file is some(file) {
    var desk = copy @desk
    change.apply(edit desk)
    if not desk.agrees_with(replaced) { file.save(desk) }
    @desk = desk
  } else {
    change.apply(edit @desk)
  }

  if not @desk.agrees_with(replaced) { @steps.push(Step { line, replaced }) }
}

// Takes back the last change that's still standing, and returns its command's line.
pub fn Plan.undo(edit self) -> List<u8> {
  step = @steps.last() else fail Refused { message: "nothing to undo" }
  if edit @file is some(file) {
    var desk = copy @desk
    desk.restore(step.replaced)
    file.save(desk)
    @desk = desk
  } else {
    @desk.restore(step.replaced)
  }

  @steps.remove(@steps.size - 1).line
}
