// Gates that can't be reached.
import server/scenarios { CommandResult, run_command }
import ../main { corridor, legend, side_door, with_plan }

test "an unreachable gate is reported, and nothing is run" with scenarios {
  with_plan(corridor.replace(".A", "#A"), () => {
    expect run_command("plan") == CommandResult {
      exit_code: 1,
      stderr: """
        hallflow: gate B1 can't be reached by wave UA12, which enters at column 1, row 1
        hallflow: the run was not started

        """,
    }
  })
}

test "if a door would connect an unreachable gate, the report names it" with scenarios {
  with_plan(side_door.replace("A..", "A.#"), () => {
    expect run_command("plan") == CommandResult {
      exit_code: 1,
      stderr: """
        hallflow: gate B1 can't be reached by wave UA12, which enters at column 1, row 1
        hallflow: --open side would let everyone through
        hallflow: the run was not started

        """,
    }

    expect run_command("plan --open side").exit_code == 0
  })
}

test "with --detours, an unreachable gate is refused in the same words" with scenarios {
  text = """
    gate G at A closes 10:05
    wave W at a from 10:00 to 10:01 G=50
    door side at 1
    floor
    a..#...
    ...1..A
    """
  with_plan(text, () => {
    result = run_command("--detours plan")
    expect result.exit_code == 1 and result.stdout == ""
    expect result.stderr.contains("--open side would let everyone through")
    expect result == run_command("plan")
  })
}

test "an unreachable gate that nobody needs is only a warning" with scenarios {
  with_plan("gate B2 at B closes 10:05\n{corridor}#B", () => {
    result = run_command("plan")
    expect result.exit_code == 0
    expect result.stderr
      == "hallflow: warning: gate B2 can't be reached by any wave, but nobody needs it\n"
  })
}

test "a gate that nobody needs doesn't lengthen the run, or get a warning if it's reachable"
    with scenarios {
  with_plan("gate B2 at A closes 23:00\n{corridor}", () => {
    result = run_command("plan")
    expect result.stderr == "" and result.stdout.starts_with("From 10:00 to 10:05,")
  })
}

test "an unreachable gate that nobody needs doesn't lengthen even a run with no walk"
    with scenarios {
  text = """
    gate G at A closes 10:02
    gate idle at B closes 23:00
    wave W at A from 10:00 to 10:01 G=50
    floor
    .A.#B
    """
  with_plan(text, () => {
    expect run_command("plan") == CommandResult {
      stdout: """
        From 10:00 to 10:02, 0 of 50 passengers miss their gate.
        At the end, 0.000 are waiting to enter, 0.000 are walking and 50.000 are at a gate.

        Wave  Gate  Walk  Closes  All in by  Passengers  Missed
        W     G      0 m  10:02   10:01              50       0

        There are no jams.

        Peak crowding
         A #B
        {legend}

        """,
      stderr: "hallflow: warning: gate idle can't be reached by any wave, but nobody needs it\n",
    }
  })
}
