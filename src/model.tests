// A slow, plain desk, written from SPEC.md. It shares no code with the program, lists every path,
// and sums their amplitudes directly.

// With so few names, random steps often make parallel paths and loops.
pub table Name | kind: Str {
  kick         | "track"
  vox          | "track"
  drums        | "group"
  band         | "group"
  wedge        | "aux"
  mains        | "main"
}

pub table Knob | typed: Str | db: F64 {
  off          | "-inf"     | -F64.infinity()
  low          | "-12.25"   | -12.25
  half         | "-6"       | -6.0
  unity        | "0"        | 0.0
  boost        | "+3.5"     | 3.5
}

pub type Step =
  | fader(Name, Knob)
  | mute(Name, Bool)
  | route(Name, Name, Name)
  | send(Name, Name, Knob, is_pre: Bool)
  | send_level(Name, Name, Knob)
  | unroute(Name, Name)
  | unroute_two(Name, Name, Name)
  | unroute_all(Name)
  | copy_mix(Name, Name)
  | delete_but_keep(Name)
  | delete_and_add(Name)
  | undo

data Link { from: Name, to: Name, level: Knob = :unity, is_pre: Bool = false }

// The whole desk before a step that changed it, and the commands that made that change.
data Earlier {
  order: List<Name>,
  faders: Map<Name, Knob>,
  muted: Set<Name>,
  links: List<Link>,
  commands: List<Text>,
}

pub type Model {
  order: List<Name> = [],
  faders: Map<Name, Knob> = Map(),
  muted: Set<Name> = Set(),
  links: List<Link> = [],
  past: List<Earlier> = [],
  pub readonly script: Text = "",
  pub readonly refused_lines: List<Int> = [],
}

pub fn Model.new() -> Model {
  var model = Model {}
  for name in Name.all { model.add(name) }
  model
}

fn Model.add(edit self, name: Name) {
  @script += "add {name.kind} {name}\n"
  @order.push(name)
  @faders[name] = :unity
  _ = @muted.swap_remove(name)
}

// Takes the step, and adds its commands to the script.
pub fn Model.apply(edit self, step: Step) {
  was = copy self
  @take_step(step)
  if step is :delete_and_add(_) or (step is not :undo and @show() != was.show()) {
    @past.push(Earlier {
      order: was.order,
      faders: was.faders,
      muted: was.muted,
      links: was.links,
      commands: @script[was.script.size..].lines().filter(line => line != "yes").map(line => line),
    })
  }
}

// Undoes the last step that changed the desk, and returns the replies. Returns none if only the
// first tracks and buses are left.
pub fn Model.undo(edit self) -> Text? {
  earlier = try @past.pop()
  (@order, @faders, @muted, @links) = (earlier.order, earlier.faders, earlier.muted, earlier.links)
  @script += "undo\n".repeat(earlier.commands.size)
  earlier.commands.reversed().map(words => "undid {words}\n").join("")
}

// Adds `show` and `gains` to the script, and returns what they should print.
pub fn Model.look(edit self) -> Text {
  @script += "show\ngains\n"
  @show() + @gains()
}

fn Model.take_step(edit self, step: Step) {
  match step {
    :undo => _ = @undo()
    :fader(name, knob) => {
      @script += "fader {name} {knob.typed}\n"
      @faders[name] = knob
    }
    :mute(name, is_muted) => {
      @script += "{if is_muted { "mute" } else { "unmute" }} {name}\n"
      if is_muted { @muted.add(name) } else { _ = @muted.swap_remove(name) }
    }
    :route(from, first, second) => {
      @script += "route {from} {first} {second}\n"
      if not (@may_link(from, first) and @may_link(from, second)) { return @refuse() }
      for to in [first, second] {
        if not @is_linked(from, to) { @links.push(Link { from, to }) }
      }
    }
    :send(from, to, level, is_pre) => {
      @script += "send {from} {to} {level.typed} {if is_pre { "pre" } else { "post" }}\n"
      if not @may_link(from, to) { return @refuse() }
      @links.retain(link => (link.from, link.to) != (from, to))
      @links.push(Link { from, to, level, is_pre })
    }
    :send_level(from, to, level) => {
      @script += "send {from} {to} {level.typed}\n"
      if not @may_link(from, to) { return @refuse() }
      is_pre = @links.any(link => link.from == from and link.to == to and link.is_pre)
      @links.retain(link => (link.from, link.to) != (from, to))
      @links.push(Link { from, to, level, is_pre })
    }
    :unroute(from, to) => @unroute(from, [to])
    :unroute_two(from, first, second) => @unroute(from, [first, second])
    :unroute_all(from) => @unroute(from, @order.filter(to => @is_linked(from, to)))
    :copy_mix(original, target) => @copy_mix(original, target)
    :delete_but_keep(name) => if @is_bus_in_use(name) { @script += "delete {name}\nno\n" }
    :delete_and_add(name) => {
      @script += "delete {name}\n"
      if @is_bus_in_use(name) { @script += "yes\n" }
      @links.retain(link => link.from != name and link.to != name)
      @order.retain(other => other != name)
      @add(name)
    }
  }
}

fn Model.unroute(edit self, from: Name, buses: [Name]) {
  @script += "unroute {from} {buses.map(bus => bus.name).join(" ")}\n"
  if buses.is_empty() or not buses.all(to => @is_linked(from, to)) { return @refuse() }
  @links.retain(link => link.from != from or not buses.has(link.to))
}

// Makes the copy, and then looks for a loop in what that leaves.
fn Model.copy_mix(edit self, original: Name, target: Name) {
  @script += "copy {original} {target}\n"
  if original == target or original.kind == "track" or target.kind == "track" { return @refuse() }
  copies = @links.filter(link => link.to == original).map(link => Link { ..link, to: target })
  links = @links.filter(link => link.to != target) + copies
  if copies.is_empty() or has_loop(links) { return @refuse() }
  @links = links
}

// Only a loop lets a walk take as many steps as there are names.
fn has_loop(links: [Link]) -> Bool {
  var reached = Name.all.map(name => name)
  for _ in Name.all {
    reached = links.filter(link => reached.has(link.from)).map(link => link.to)
  }

  not reached.is_empty()
}

// Takes a copy as a step, and returns what it should print.
pub fn Model.copy_with_replies(edit self, original: Name, target: Name) -> Text {
  was = copy self
  @apply(:copy_mix(original, target))
  if @refused_lines != was.refused_lines { return "" }

  var dropped = "", routes = ""
  for source in @order {
    if @links.first_where(link => link.from == source and link.to == target) is some(link) {
      routes += "{source} {link.arrow()} {target}\n"
    } else if was.is_linked(source, target) {
      dropped += "{source} no longer feeds {target}\n"
    }
  }

  dropped + routes
}

fn Model.is_bus_in_use(self, name: Name) -> Bool {
  name.kind != "track" and @links.any(link => link.from == name or link.to == name)
}

fn Model.refuse(edit self) { @refused_lines.push(@script.count("\n")) }

fn Model.is_linked(self, from: Name, to: Name) -> Bool {
  @links.any(link => link.from == from and link.to == to)
}

fn Model.may_link(self, from: Name, to: Name) -> Bool {
  to.kind != "track" and @paths(to, from).is_empty()
}

// Returns each path as it's written, with its gain in dB, including the silent ones.
fn Model.paths(self, from: Name, to: Name) -> List<(Text, F64)> {
  mute = if @muted.has(from) { Knob.off.db } else { 0.0 }
  fader = (@faders.get(from) else panic("every name has a fader")).db
  if from == to { return [("{to}", mute + fader)] }

  var found = List<(Text, F64)>()
  for bus in @order {
    link = @links.first_where(link => link.from == from and link.to == bus) else continue
    db = mute + link.level.db + if link.is_pre { 0.0 } else { fader }
    arrow = link.arrow()
    for (rest, rest_db) in @paths(bus, to) { found.push(("{from} {arrow} {rest}", db + rest_db)) }
  }

  found
}

fn Link.arrow(self) -> Text {
  if @is_pre {
    "-[{@level.typed} pre]->"
  } else if @level != :unity {
    "-[{@level.typed} post]->"
  } else {
    "->"
  }
}

fn signed(db: F64) -> Text {
  digits = db.abs().to_fixed(2)
  if digits == "0.00" { digits } else if db > 0.0 { "+{digits}" } else { "-{digits}" }
}

// Returns what `gains` should print.
pub fn Model.gains(self) -> Text {
  var text = ""
  for output in @order.filter(name => name.kind is "aux" | "main") {
    text += "{output} ({output.kind}{if @muted.has(output) { ", muted" } else { "" }})\n"
    for track in @order.filter(name => name.kind == "track") {
      text += "  {track.name.pad_end(4)}  {cells(@paths(track, output))}\n"
    }
  }

  text
}

fn cells(paths: [(Text, F64)]) -> Text {
  heard = paths.filter(((_, db)) => db > Knob.off.db)
  if paths.is_empty() { return "   -inf dB  not routed" }
  if heard.is_empty() { return "   -inf dB  routed, but silent" }

  var amplitude = 0.0
  for (_, db) in heard { amplitude += F64(10).pow(db / 20.0) }
  lines = heard.map(((path, db)) => "{path} ({signed(db)} dB)")
  "{signed(20.0 * amplitude.log10()).pad_start(7)} dB  {lines.join("\n" + " ".repeat(20))}"
}

// Returns what `show` should print. It has the settings that no gain reveals.
pub fn Model.show(self) -> Text {
  var text = ""
  for at, name in @order {
    if at == 0 or @order[at - 1].kind != name.kind { text += "\nadd {name.kind}" }
    text += " {name}"
  }

  for name in @order {
    if @faders[name] != :unity { text += "\nfader {name} {@faders[name].typed}" }
    if @muted.has(name) { text += "\nmute {name}" }
    var routed = "", sends = ""
    for bus in @order {
      link = @links.first_where(link => link.from == name and link.to == bus) else continue
      if link.level == :unity and not link.is_pre {
        routed += " {bus}"
      } else {
        sends += "\nsend {name} {bus} {link.level.typed} {if link.is_pre { "pre" } else { "post" }}"
      }
    }

    if routed != "" { text += "\nroute {name}{routed}" }
    text += sends
  }

  "{text.trim_start()}\n"
}
