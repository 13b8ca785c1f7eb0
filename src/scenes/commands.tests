// Setting levels and routes in a script, with its replies and refusals.
import server/scenarios { CommandResult, run_command }
import ../main { with_tool }
import ./harness { run_on_small_desk }

test "a send is post-fader at first, and then keeps its tap" with scenarios {
  with_tool(() => {
    expect run_on_small_desk(
      "send Kick Wedge -1\nsend Kick Wedge -2 pre\nsend Kick Wedge +3"
    ).stdout == "Kick -[-1 post]-> Wedge\nKick -[-2 pre]-> Wedge\nKick -[+3 pre]-> Wedge\n"
  })
}

test "a level is read as engineers write it, and is refused if it's too fine or too large"
    with scenarios {
  input = """
    add track Vox
    fader Vox +2.50dB
    fader Vox -1000
    fader Vox -0
    fader Vox -0.25
    fader Vox 1000.01
    fader Vox inf
    fader Vox -6 dB
    fader Vox 0.125
    show

    """
  stdout = """
    added track Vox
    Vox fader at +2.5 dB
    Vox fader at -1000 dB
    Vox fader at 0 dB
    Vox fader at -0.25 dB
    add track Vox
    fader Vox -0.25

    """
  stderr = """
    line 6: "1000.01" isn't a level; give -inf, or dB from -1000 to +1000 in steps of 0.01
    line 7: "inf" isn't a level; give -inf, or dB from -1000 to +1000 in steps of 0.01
    line 8: usage: fader NAME DB
    line 9: "0.125" isn't a level; give -inf, or dB from -1000 to +1000 in steps of 0.01

    """
  with_tool(() => {
    expect run_command("", input: input) == CommandResult { exit_code: 1, stdout, stderr }
  })
}

test "a command with several names is carried out for all of them or for none" with scenarios {
  input = """
    add track Kick
    add group Drums Band
    add main PA
    route Kick Drums Band PA
    send Drums Band -inf
    add aux Wedge KICK
    unroute Drums Band PA
    route Band PA Drums
    unroute Kick PA Band
    show

    """
  stdout = """
    added track Kick
    added group Drums, Band
    added main PA
    Kick -> Drums
    Kick -> Band
    Kick -> PA
    Drums -[-inf post]-> Band
    Kick no longer feeds PA
    Kick no longer feeds Band
    add track Kick
    add group Drums Band
    add main PA
    route Kick Drums
    send Drums Band -inf post

    """
  stderr = """
    line 6: the name KICK is taken
    line 7: Drums doesn't feed PA
    line 8: that would make a loop: Band -> Drums -> Band

    """
  with_tool(() => {
    expect run_command("", input: input) == CommandResult { exit_code: 1, stdout, stderr }
  })
}

test "replies, questions and loops name every strip that's involved" with scenarios {
  commands = """
    add group X Y Z
    route Band X
    route Kick X
    route Drums X
    route X Z Y
    route Y Band
    delete X
    no
    unroute X Z Y
    """
  stdout = """
    added group X, Y, Z
    Band -> X
    Kick -> X
    Drums -> X
    X -> Z
    X -> Y
    X is fed by Kick, Drums, Band and feeds Y, Z. Delete it and its routes? [yes/no]
    kept X
    X no longer feeds Z
    X no longer feeds Y

    """
  stderr = "line 10: that would make a loop: Y -> Band -> X -> Y\n"
  with_tool(() => {
    expect run_on_small_desk(commands) == CommandResult { exit_code: 1, stdout, stderr }
  })
}

test "a refusal gives its line, and later lines still run" with scenarios {
  with_tool(() => {
    expect run_on_small_desk(
      "route Drums Band\nroute Band Mains Drums\nunroute Band Mains\nmute Band"
    )
      == CommandResult {
        exit_code: 1,
        stdout: "Drums -> Band\nBand muted\n",
        stderr: "line 6: that would make a loop: Band -> Drums -> Band\n"
          + "line 7: Band doesn't feed Mains\n",
      }

    expect run_on_small_desk("route Drums Kick").stderr
      == "line 5: Kick is a track, and only a bus can be fed\n"
    expect run_on_small_desk("add aux kick").stderr == "line 5: the name kick is taken\n"
  })
}

test "a desk that lacks outputs or tracks says so, and a near name is only suggested"
    with scenarios {
  input = """
    gains
    add group Drums
    add aux Wedge
    gains
    gains Drums
    route Drums
    mute wdg
    delete Drums
    show

    """
  stdout = """
    no outputs yet; add a main or an aux
    added group Drums
    added aux Wedge
    Wedge (aux)
      no tracks yet
    deleted Drums
    add aux Wedge

    """
  stderr = """
    line 5: Drums is a group; the outputs are the auxes and mains
    line 6: name the buses, since ticking them needs a terminal
    line 7: nothing is named "wdg"; did you mean Wedge?

    """
  with_tool(() => {
    expect run_command("", input: input) == CommandResult { exit_code: 1, stdout, stderr }
  })
}

test "quit, help and an empty desk" with scenarios {
  with_tool(() => {
    expect run_on_small_desk("quit\nnonsense") == CommandResult {}
    expect run_on_small_desk("help").stdout.contains("send SOURCE BUS DB [pre|post]")
    expect run_command("", input: "gains").stdout == "no outputs yet; add a main or an aux\n"
    expect run_command("--help").stdout.contains("usage")
    expect run_command("gig.mix extra").exit_code == 2
  })
}
