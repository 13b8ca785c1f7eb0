// A walk through the paths by which an output hears one strip.
import ./desk { StripId }
import ./gain
import ./mix { Mix }
import ./routing

// The paths that follow the current one for `depth` strips, and then go to `id`.
data Branch { depth: Size, id: StripId }

// It holds only one path at a time, and never follows a route that leads to no path.
pub type Paths {
  pub readonly mix: read Mix,
  pub readonly source: StripId,
  pub readonly current: List<StripId> = [],
  waiting: List<Branch>,
}
  claim is_walk(@mix, @source, @current, @waiting)

// True if each branch leaves the current path, and no two are alike, so no path takes two of them.
// The deepest are last, so that taking one doesn't cut off the way to the others.
spec fn is_walk(mix: Mix, source: StripId, current: [StripId], waiting: [Branch]) -> Bool {
  is_start(mix, source, current)
    and (every branch in waiting { is_branch(mix, source, current, branch) })
    and every j in 0..waiting.size {
      every i in 0..j {
        waiting[i].depth <= waiting[j].depth and waiting[i] != waiting[j]
      }
    }
}

// True if the signal gets from `source` to the last of these strips.
spec fn is_start(mix: Mix, source: StripId, path: [StripId]) -> Bool {
  (path.size == 0 or path[0] == source)
    and every at in 1..path.size { gain.is_open(mix.desk, path[at - 1], path[at]) }
}

// True if the branch leaves the current path by an open route.
spec fn is_branch(mix: Mix, source: StripId, current: [StripId], branch: Branch) -> Bool {
  branch.depth <= current.size
    and current.get(branch.depth) != branch.id
    and mix.hears(branch.id)
    and if branch.depth == 0 {
      branch.id == source
    } else {
      gain.is_open(mix.desk, current[branch.depth - 1], branch.id)
    }
}

spec fn takes(path: [StripId], current: [StripId], branch: Branch) -> Bool {
  path.get(branch.depth) == branch.id
    and every at in 0..branch.depth { path.get(at) == current.get(at) }
}

spec fn is_waiting(
  mix: Mix,
  source: StripId,
  current: [StripId],
  waiting: [Branch],
  path: [StripId],
) -> Bool {
  gain.is_heard(mix.desk, path, source, mix.output)
    and any branch in waiting { takes(path, current, branch) }
}

// True if the walk has yet to come to this path.
pub spec fn Paths.is_ahead(self, path: [StripId]) -> Bool {
  is_waiting(@mix, @source, @current, @waiting, path)
}

pub fn Paths.new(mix: Mix, source: StripId) -> Paths {
  claim every path: List<StripId> {
    result.is_ahead(path) == gain.is_heard(mix.desk, path, source, mix.output)
  }

  Paths {
    mix,
    source,
    waiting: if mix.hears(source) { [Branch { depth: 0, id: source }] } else { [] },
  }
}

// Moves `current` to the next path. Returns false if there are no more.
pub fn Paths.advance(edit self) -> Bool {
  claim if result { (old self).is_ahead(@current) }
  claim every path: List<StripId> {
    (old self).is_ahead(path) == (@is_ahead(path) or (result and path == @current))
  }

  claim if result {
    not @is_ahead(@current)
  } else {
    every path: List<StripId> { not @is_ahead(path) }
  }

  while not @waiting.is_empty() {
    invariant every path: List<StripId> {
      is_waiting(@mix, @source, @current, @waiting, path) == (old self).is_ahead(path)
    }

    if take_branch(@mix, proof_only(@source), edit @current, edit @waiting) { return true }
  }

  false
}

// Goes down the latest branch by one strip. Returns true if that's the output.
fn take_branch(
  mix: Mix,
  source: ProofOnly<StripId>,
  edit current: List<StripId>,
  edit waiting: List<Branch>,
) -> Bool {
  proved require is_walk(mix, source, current, waiting)
  claim is_walk(mix, source, current, waiting)
  claim every path: List<StripId> {
    is_waiting(mix, source, old current, old waiting, path)
      == (is_waiting(mix, source, current, waiting, path) or (result and path == current))
  }

  claim if result { not is_waiting(mix, source, current, waiting, current) }

  branch = waiting.pop() else panic("a branch is waiting")
  current.truncate(branch.depth)
  current.push(branch.id)
  spec earlier = waiting
  buses = mix.onward_from(branch.id)
  for bus in reverse buses { waiting.push(Branch { depth: current.size, id: bus }) }

  // The paths that took this branch now take one of the new ones, unless it ends at the output.
  prove every path: List<StripId> {
    if gain.is_heard(mix.desk, path, source, mix.output) and takes(path, old current, branch) {
      if branch.id == mix.output {
        path == current
      } else {
        is_waiting(mix, source, current, waiting, path)
      }
    }
  } by {
    goes_on(mix, source, path, branch.depth)
  }

  // The earlier branches leave the part of the path that's unchanged.
  prove every other in earlier {
    every path: List<StripId> {
      takes(path, current, other) == takes(path, old current, other)
    }
  }

  branch.id == mix.output
}

// A path ends as soon as it meets the output, since there are no loops, and the rest of it is
// heard.
proof fn goes_on(mix: Mix, source: StripId, path: List<StripId>, at: Int) {
  require gain.is_heard(mix.desk, path, source, mix.output), 0 <= at < path.size <= 1 << 48
  claim (path[at] == mix.output) == (at == path.size - 1)
  claim if at + 1 < path.size { mix.hears(path[at + 1]) }

  prove not routing.is_loop(mix.desk.routes, path[at..])
  prove if at + 1 < path.size {
    gain.is_heard(mix.desk, path[at + 1..], path[at + 1], mix.output)
  }
}
