// Who goes in first at an entrance, and which queues get a line in the report.
import random
import server/scenarios { CommandResult, run_command, write_file }
import ../main { legend, with_plan }

// The report, up to its map, for flights that share one entrance of a meter. That lets in a person
// a tick, and each is at the gate 9 ticks later.
fn report_of_queue(timetable: Str) -> Text {
  write_file("plan", "{timetable}\nfloor\na.........A\n")
  result = run_command("plan")
  expect result.exit_code == 0 and result.stderr == ""
  result.stdout.cut_text("\n\nPeak crowding").0
}

test "a later flight doesn't push in at the entrance" with scenarios {
  with_plan("", () => {
    expect report_of_queue("""
      gate G at A closes 10:03
      gate H at A closes 10:30
      wave early at a from 10:00 to 10:00 G=160
      wave late at a from 10:01 to 10:01 H=400
      """)
      == """
        From 10:00 to 10:30, 0 of 560 passengers miss their gate.
        At the end, 0.000 are waiting to enter, 0.000 are walking and 560.000 are at a gate.

        Wave   Gate  Walk  Closes  All in by  Passengers  Missed
        early  G     10 m  10:03   10:03             160       0
        late   H     10 m  10:30   10:08             400       0

        There are no jams.

        Up to 479.0 queue to enter at a.
        """
  })
}

test "a wave's line in the plan gives it no place in the queue" with scenarios {
  with_plan("", () => {
    expect report_of_queue("""
      gate G at A closes 10:03
      gate H at A closes 10:06
      gate K at A closes 10:20
      wave third at a from 10:02 to 10:03 K=200
      wave second at a from 10:01 to 10:02 H=240
      wave first at a from 10:00 to 10:01 G=300
      """)
      == """
        From 10:00 to 10:20, 138.0 of 740 passengers miss their gate.
        At the end, 0.000 are waiting to enter, 0.000 are walking and 740.000 are at a gate.

        Wave    Gate  Walk  Closes  All in by  Passengers  Missed
        third   K     10 m  10:20   10:10             200       0
        second  H     10 m  10:06   10:07             240    69.0
        first   G     10 m  10:03   10:04             300    69.0

        There are no jams.

        Up to 500.0 queue to enter at a.
        """
  })
}

test "waves whose times overlap are interleaved" with scenarios {
  with_plan("", () => {
    expect report_of_queue("""
      gate G at A closes 10:05
      wave long at a from 10:00 to 10:04 G=400
      wave short at a from 10:02 to 10:04 G=100
      """)
      == """
        From 10:00 to 10:05, 109.0 of 500 passengers miss their gate.
        At the end, 100.000 are waiting to enter, 9.000 are walking and 391.000 are at a gate.

        Wave   Gate  Walk  Closes  All in by  Passengers  Missed
        long   G     10 m  10:05   -                 400    72.7
        short  G     10 m  10:05   -                 100    36.3

        There are no jams.

        Up to 180.0 queue to enter at a.
        """
  })
}

test "the tail of a slow wave waits behind a busload that came before it" with scenarios {
  with_plan("", () => {
    expect report_of_queue("""
      gate G at A closes 10:07
      gate H at A closes 10:12
      wave slow at a from 10:00 to 10:08 G=160
      wave bus at a from 10:01 to 10:01 H=400
      """)
      == """
        From 10:00 to 10:12, 69.0 of 560 passengers miss their gate.
        At the end, 0.000 are waiting to enter, 0.000 are walking and 560.000 are at a gate.

        Wave  Gate  Walk  Closes  All in by  Passengers  Missed
        slow  G     10 m  10:07   10:09             160    69.0
        bus   H     10 m  10:12   10:07             400       0

        There are no jams.

        Up to 399.3 queue to enter at a.
        """
  })
}

test "waves that came in the same tick share the room, ahead of a later one" with scenarios {
  with_plan("", () => {
    expect report_of_queue("""
      gate G at A closes 10:03
      gate H at A closes 10:15
      wave small at a from 10:00 to 10:00 G=120
      wave later at a from 10:01 to 10:01 H=200
      wave big at a from 10:00 to 10:00 G=180
      """)
      == """
        From 10:00 to 10:15, 69.0 of 500 passengers miss their gate.
        At the end, 0.000 are waiting to enter, 0.000 are walking and 500.000 are at a gate.

        Wave   Gate  Walk  Closes  All in by  Passengers  Missed
        small  G     10 m  10:03   10:04             120    27.6
        later  H     10 m  10:15   10:07             200       0
        big    G     10 m  10:03   10:04             180    41.4

        There are no jams.

        Up to 419.0 queue to enter at a.
        """
  })
}

test "a queue of over 80 for each cell of an entrance gets a line" with scenarios {
  text = """
    gate G at A closes 10:05
    wave over at d from 10:00 to 10:00 G=163
    wave W at a from 10:00 to 10:01 G=1000
    wave just at c from 10:00 to 10:00 G=162
    wave one at b from 10:00 to 10:00 G=41
    wave two at b from 10:00 to 10:00 G=41
    floor
    a.....A
    #######
    b.....A
    #######
    c..AA..c
    #######
    d..AA..d
    """
  with_plan(text, () => {
    expect run_command("plan") == CommandResult {
      stdout: """
        From 10:00 to 10:05, 605.0 of 1407 passengers miss their gate.
        At the end, 600.000 are waiting to enter, 5.000 are walking and 802.000 are at a gate.

        Wave  Gate  Walk  Closes  All in by  Passengers  Missed
        over  G      3 m  10:05   10:02             163       0
        W     G      6 m  10:05   -                1000   605.0
        just  G      3 m  10:05   10:02             162       0
        one   G      6 m  10:05   10:02              41       0
        two   G      6 m  10:05   10:02              41       0

        There are no jams.

        Up to 161.0 queue to enter at d.
        Up to 920.0 queue to enter at a.
        Up to 81.0 queue to enter at b.

        Peak crowding
        a░░░░░A#
        ########
        b░░░░░A#
        ########
        c░░AA░░c
        ########
        d░░AA░░d
        {legend}

        """,
    }
  })
}

type Arrivals { mark: Size, from: Int, minutes: Int, passengers: Int }

// The most who are left outside after a tick of a run that ends at 0:04, in thousandths. Each of
// the entrance's cells lets in a person a tick.
fn longest_queue(waves: [Arrivals], cells: Int) -> Int {
  var let_in = 0, longest = 0
  for tick in 1..=320 {
    landed = waves.sum(wave => {
      ticks = max(80 * wave.minutes, 1)
      1000 * wave.passengers * (tick - 80 * wave.from).clamp(0, ticks) / ticks
    })

    let_in = min(landed, let_in + 1000 * cells)
    longest = max(longest, landed - let_in)
  }

  longest
}

test "on any timetable, just the long queues get a line, in the order of their waves" (seed: u64)
    with scenarios {
  set_time_limit(120s)
  var rng = random.new(seed), text = "gate G at A closes 0:04\n", grid = "", lines = ""
  (marks, widths) = (["a", "b", "c"], List.filled_by(3, _ => 1 + rng.below(3)))
  waves = List.filled_by(1 + rng.below(6), _ => {
    mark = rng.below(3)
    passengers = [81 * widths[mark] + rng.below(2), 1 + rng.below(500)][rng.below(2)]
    Arrivals { mark, from: rng.below(5), minutes: rng.below(3), passengers }
  })

  for at, wave in waves {
    text.add("wave W{at} at {marks[wave.mark]} from 0:0{wave.from} ")
    text.add("to 0:0{wave.from + wave.minutes} G={wave.passengers}\n")
  }

  for mark in Set.of(waves.map(wave => wave.mark)) {
    grid.insert(0, "{marks[mark]}..A\n\n".repeat(widths[mark]))
    longest = longest_queue(waves.filter(wave => wave.mark == mark), widths[mark])
    if longest <= 80_000 * widths[mark] { continue }
    tenths = (longest + 50) / 100
    lines.add("Up to {tenths / 10}.{tenths % 10} queue to enter at {marks[mark]}.\n")
  }

  with_plan("{text}floor\n{grid}", () => {
    paragraph = if lines.is_empty() { "" } else { "{lines}\n" }
    expect run_command("plan").stdout.contains("There are no jams.\n\n{paragraph}Peak crowding")
  })
}
