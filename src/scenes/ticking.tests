// Routing a source by ticking buses in a list.
import server/scenarios
import ../main { with_tool }
import ./harness { down, press, run_on_small_desk, setup, start_at_prompt }

test "ticks add and remove routes, and a send that stays ticked keeps its level" with scenarios {
  with_tool(() => {
    app = start_at_prompt()
    press(app, "route Kick Drums\r", "Kick -> Drums\nmix>")
    press(app, "send Kick Wedge -6 pre\r", "]-> Wedge\nmix>")
    press(app, "route Kick\r", "Mains (main)")
    press(app, " {down} {down}{down} \r", "Kick no longer feeds Drums\nKick -> Band\n")
    press(app, "show\r", setup + "route Kick Band Mains\nsend Kick Wedge -6 pre\nmix>")
  })
}

test "a source feeds just the buses that end up ticked" (
  is_group: Bool,
  had: [Bool; 4],
  ticked: [Bool; 4],
) with scenarios {
  // A bus isn't in its own list, which moves the later ones up.
  source = if is_group { "Band" } else { "Kick" }
  buses = ["Drums", "Band", "Wedge", "Mains"].filter(bus => bus != source)
  var keys = "", added = "", kept = ""
  with_tool(() => {
    app = start_at_prompt()
    for at, bus in buses {
      if had[at] {
        press(app, "send {source} {bus} -6 pre\r", "]-> {bus}\nmix>")
      }

      keys += if had[at] == ticked[at] { down } else { " {down}" }
      if ticked[at] and had[at] { kept += "send {source} {bus} -6 pre\n" }
      if ticked[at] and not had[at] { added += " {bus}" }
    }

    press(app, "route {source}\r", "Mains (main)")
    app.type_text("{keys}\r")
    press(
      app,
      "show\r",
      "{setup}{if added == "" { "" } else { "route {source}{added}\n" }}{kept}mix>",
    )
  })
}

test "each bus that's unticked is reported" with scenarios {
  with_tool(() => {
    app = start_at_prompt()
    press(app, "route Kick Drums Band Wedge\r", "Kick -> Wedge\nmix>")
    press(app, "route Kick\r", "Mains (main)")
    press(
      app,
      " {down}{down} \r",
      "Kick no longer feeds Drums\nKick no longer feeds Wedge\nKick -> Band\nmix>",
    )
  })
}

test "there's no list if there's no other bus" with scenarios {
  with_tool(() => {
    app = start_at_prompt()
    press(app, "delete Drums\rdelete Band\rdelete Wedge\r", "deleted Wedge\nmix>")
    press(app, "route Mains\r", "refused: there's no bus to route to; add one first\nmix>")
  })
}

test "no tick counts if one makes a loop, or if the list is left" with scenarios {
  (key, reply) = each(
    ("\r", "refused: that would make a loop: Band -> Drums -> Band"),
    ("\u{1b}", "the routing is unchanged"),
    ("\u{3}", "the routing is unchanged"),
  )
  with_tool(() => {
    app = start_at_prompt()
    press(app, "route Drums Band\r", "Drums -> Band\nmix>")
    press(app, "route Band Mains\r", "Band -> Mains\nmix>")
    press(app, "route Band\r", "Mains (main)")
    press(app, " {down} {down} {key}", "{reply}\nmix>")
    press(app, "show\r", setup + "route Drums Band\nroute Band Mains\nmix>")
  })
}

test "a script has to name the buses" with scenarios {
  with_tool(() => {
    expect run_on_small_desk("route Kick").stderr
      == "line 5: name the buses, since ticking them needs a terminal\n"
  })
}
