// The warnings about gates that close too soon, and waves that start too early.
import random
import server/scenarios { CommandResult, run_command, write_file }
import ../main { legend, with_plan }

const after_midnight = """
  gate Oslo at A closes 00:10
  wave UA12 at a from 23:50 to 23:55 Oslo=100
  floor
  a.........A
  """

test "a gate that closes at 00:10 for 24:10 gets a warning, and the plan still runs"
    with scenarios {
  with_plan(after_midnight, () => {
    expect run_command("plan") == CommandResult {
      stdout: """
        From 23:50 to 23:50, 100.0 of 100 passengers miss their gate.
        At the end, 100.000 are waiting to enter, 0.000 are walking and 0.000 are at a gate.

        Wave  Gate  Walk  Closes  All in by  Passengers  Missed
        UA12  Oslo  10 m  00:10   -                 100   100.0

        There are no jams.

        Peak crowding
        a         A
        {legend}

        """,
      stderr: "hallflow: warning: gate Oslo closes at 00:10, but wave UA12 only starts at 23:50"
        + "; write 00:10 as 24:10\n",
    }
  })
}

test "a gate that closes as its wave starts gets a warning, and the wave's other gate doesn't"
    with scenarios {
  text = """
    gate Oslo at A closes 10:05
    gate Rome at A closes 10:10
    wave UA12 at a from 10:05 to 10:07 Rome=60 Oslo=20
    floor
    a.........A
    """
  with_plan(text, () => {
    expect run_command("plan") == CommandResult {
      stdout: """
        From 10:05 to 10:10, 20.0 of 80 passengers miss their gate.
        At the end, 0.000 are waiting to enter, 0.000 are walking and 80.000 are at a gate.

        Wave  Gate  Walk  Closes  All in by  Passengers  Missed
        UA12  Rome  10 m  10:10   10:08              60       0
        UA12  Oslo  10 m  10:05   10:08              20    20.0

        There are no jams.

        Peak crowding
        a·········A
        {legend}

        """,
      stderr: "hallflow: warning: gate Oslo closes at 10:05, but wave UA12 only starts at 10:05\n",
    }
  })
}

// Gate "open" closes a minute into each wave or later, and nobody needs "idle" or "walled".
const closed_gates = """
  gate dawn at A closes 0:05
  gate noon at A closes 12:05
  gate open at A closes 12:07
  gate idle at A closes 1:00
  gate walled at B closes 1:00
  wave second at a from 12:06 to 12:09 noon=1 open=1 dawn=1
  wave first at a from 12:05 to 12:09 dawn=1 open=1
  door one at 1
  door two at 2
  floor
  a..A#B
  12
  """

test "closed gates are listed once each, in the report's order, after unreachable ones"
    with scenarios {
  with_plan(closed_gates, () => {
    result = run_command("plan")
    expect result.exit_code == 0
    expect result.stderr.replace("hallflow: warning: ", "") == """
      gate walled can't be reached by any wave, but nobody needs it
      gate noon closes at 12:05, but wave second only starts at 12:06
      gate dawn closes at 00:05, but wave second only starts at 12:06; write 00:10 as 24:10
      gate dawn closes at 00:05, but wave first only starts at 12:05

      """
  })
}

test "a run that's refused has no warning of a closed gate" with scenarios {
  with_plan(after_midnight, () => {
    write_file("cut_off", after_midnight.replace(".A", "#A"))
    (command, exit_code) =
      each(("cut_off", 1), ("plan --at 9:00", 2), ("plan --open side", 2), ("plan --svg plan", 2))
    result = run_command(command)
    expect result.exit_code == exit_code and not result.stderr.contains("warning")
  })
}

test "a wave that starts at 00:18 for 24:18 gets a warning, and the plan still runs"
    with scenarios {
  text = """
    gate G at A closes 24:20
    wave early at a from 23:50 to 23:50 G=20
    wave late at a from 00:18 to 00:30 G=200
    floor
    a.....A
    """
  with_plan(text, () => {
    expect run_command("plan") == CommandResult {
      stdout: """
        From 00:18 to 24:20, 0 of 220 passengers miss their gate.
        At the end, 0.000 are waiting to enter, 0.000 are walking and 220.000 are at a gate.

        Wave   Gate  Walk  Closes  All in by  Passengers  Missed
        early  G      6 m  24:20   23:51              20       0
        late   G      6 m  24:20   00:31             200       0

        There are no jams.

        Peak crowding
        a░░░░░A
        {legend}

        """,
      stderr: "hallflow: warning: wave late starts at 00:18, but gate G only closes at 24:20"
        + "; write 00:10 as 24:10\n",
    }
  })
}

fn time_text(minutes: Int) -> Text { "{(minutes / 60).zero_pad(2)}:{(minutes % 60).zero_pad(2)}" }

// The times are often within a minute of 0, 12 or 20 hours apart.
test "on any timetable, just the connections with doubtful times are warned of, in order" (
  seed: u64,
) with scenarios {
  set_time_limit(120s)
  var rng = random.new(seed), text = "door side at 1\n", closed = "", early = ""
  closings = List.filled_by(3, _ => [0, 720, 1200][rng.below(3)] + rng.below(3))
  for gate, closes in closings { text.add("gate G{gate} at A closes {time_text(closes)}\n") }
  for wave in 0..3 {
    starts = [0, 0, 720, 1200][rng.below(4)] + rng.below(3)
    (from, hint) = (time_text(starts), "; write 00:10 as 24:10")
    text.add("wave W{wave} at a from {from} to {time_text(starts + rng.below(3))}")
    var gates = [0, 1, 2]
    rng.shuffle(edit gates)
    for gate in gates[rng.below(3)..] {
      text.add(" G{gate}=1")
      (spare, closes) = (closings[gate] - starts, time_text(closings[gate]))
      if spare <= 0 {
        closed.add("hallflow: warning: gate G{gate} closes at {closes}, but wave W{wave} only ")
        closed.add("starts at {from}{if spare < -720 { hint } else { "" }}\n")
      } else if spare > 1200 {
        early.add("hallflow: warning: wave W{wave} starts at {from}, but gate G{gate} only ")
        early.add("closes at {closes}{hint}\n")
      }
    }

    text.add("\n")
  }

  with_plan("{text}floor\naA1", () => {
    result = run_command("plan")
    expect result.exit_code == 0 and result.stderr == closed + early
    write_file("cut_off", "{text}floor\na1A")
    for refused in ["cut_off", "plan --open none"] {
      expect not run_command(refused).stderr.contains("starts at")
    }
  })
}
