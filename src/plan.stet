// The desk that's being worked on, its file, and the changes that can be undone. Every change goes
// through here. With a file, it's made to a copy of the desk, which is only kept once it's saved.
import ./change { Change }
import ./desk { Desk, Excerpt, is_alike }
import ./plan_file { PlanFile }
import ./refused { Refused }

// A change that's still standing. It keeps just what it replaced, since a copy of the whole desk
// for each one would make a long script very slow. Only claims read `was`, the desk before it.
data Step { line: List<u8>, replaced: Excerpt, was: ProofOnly<Desk> }

pub type Plan {
  pub readonly desk: Desk = Desk.new(),
  pub readonly file: PlanFile? = none,
  steps: List<Step> = [],
}
  claim if @steps.last() is some(step) { step.replaced.leads_back(@desk, step.was) }
  claim every at in 1..@steps.size {
    @steps[at - 1].replaced.leads_back(@steps[at].was, @steps[at - 1].was)
  }

  claim every method { (@file is none) == (old @file is none) }

pub fn Plan.new() -> Plan { Plan {} }

pub fn Plan.open(path: Path) -> Plan {
  (file, desk) = plan_file.open(path)
  Plan { desk, file }
}

// `line` is the command's, which `undo` gives back. There's nothing to save or undo if the desk
// was already that way.
pub fn Plan.make(edit self, change: Change, line: [u8]) {
  claim if fails { is_unchanged(old self, self) }
  claim if succeeds {
    change.is_made(old @desk, @desk) and is_recorded(old self, self, line)
  }

  // A desk that's different has been saved, and nothing else is.
  claim if succeeds and @file is not none and not is_alike(@desk, old @desk) {
    any PlanFile.save(_, saved) returned _ { identical(saved, @desk) }
  }

  claim before PlanFile.save(_, saved) { not is_alike(saved, old @desk) }

  spec was = @desk
  replaced = change.excerpt(@desk)
  if edit @file is some(file) {
    var desk = copy @desk
    change.apply(edit desk)
    if not desk.agrees_with(replaced) { file.save(desk) }
    @desk = desk
  } else {
    change.apply(edit @desk)
  }

  if not @desk.agrees_with(replaced) { @steps.push(Step { line, replaced, was: proof_only(was) }) }
}

// Takes back the last change that's still standing, and returns its command's line.
pub fn Plan.undo(edit self) -> List<u8> {
  claim if fails { is_unchanged(old self, self) }
  claim if succeeds {
    is_undone(old self, self) and result == (old @steps).last()?.line
  }

  claim if succeeds and @file is not none {
    any PlanFile.save(_, saved) returned _ { identical(saved, @desk) }
  }

  // It's only refused if there's nothing to undo, or it can't be saved.
  claim fails == ((old @steps).is_empty() or PlanFile.save failed _)

  step = @steps.last() else fail Refused { message: "nothing to undo" }
  if edit @file is some(file) {
    var desk = copy @desk
    desk.restore(step.replaced, step.was)
    file.save(desk)
    @desk = desk
  } else {
    @desk.restore(step.replaced, step.was)
  }

  @steps.remove(@steps.size - 1).line
}

// True if the desk is the same, and so is what can be undone.
pub spec fn is_unchanged(was: Plan, now: Plan) -> Bool {
  identical(now.desk, was.desk) and identical(now.steps, was.steps)
}

// True if this line is now the one to undo, or else the desk is no different and nothing was added.
pub spec fn is_recorded(was: Plan, now: Plan, line: [u8]) -> Bool {
  if is_alike(now.desk, was.desk) { return identical(now.steps, was.steps) }
  now.steps.last() is some(step)
    and step.line == line
    and identical(step.was, was.desk)
    and identical(now.steps[..now.steps.size - 1], was.steps[..])
}

// True if the desk is as it was before the last change, and the earlier ones are left to undo.
pub spec fn is_undone(was: Plan, now: Plan) -> Bool {
  was.steps.last() is some(step)
    and is_alike(now.desk, step.was)
    and identical(now.steps[..], was.steps[..was.steps.size - 1])
}
