// Crowds in halls and bends that have room for them.
import server/scenarios { CommandResult, run_command }
import ../main { legend, with_plan }

test "a crowd that walks along the wall of an empty hall doesn't jam" with scenarios {
  text = """
    gate G at A closes 10:06
    wave W at a from 10:00 to 10:05 G=1500
    floor
    aaaaa
    {"{".".repeat(40)}\n".repeat(30)}AAAAA
    """
  with_plan(text, () => {
    expect run_command("plan --columns 1") == CommandResult {
      stdout: """
        From 10:00 to 10:06, 0 of 1500 passengers miss their gate.
        At the end, 0.000 are waiting to enter, 0.000 are walking and 1500.000 are at a gate.

        Wave  Gate  Walk  Closes  All in by  Passengers  Missed
        W     G     31 m  10:06   10:06            1500       0

        There are no jams.

        Peak crowding, with 40 by 40 m to a character
        a
        {legend}

        """,
    }
  })
}

test "a crowd that crosses the middle of an empty hall doesn't jam" with scenarios {
  text = """
    gate G at A closes 10:06
    wave W at a from 10:00 to 10:05 G=3000
    floor
    ###############aaaaaaaaaa
    {"{".".repeat(40)}\n".repeat(30)}###############AAAAAAAAAA
    """
  with_plan(text, () => {
    expect run_command("plan --columns 1") == CommandResult {
      stdout: """
        From 10:00 to 10:06, 0 of 3000 passengers miss their gate.
        At the end, 0.000 are waiting to enter, 0.000 are walking and 3000.000 are at a gate.

        Wave  Gate  Walk  Closes  All in by  Passengers  Missed
        W     G     31 m  10:06   10:06            3000       0

        There are no jams.

        Peak crowding, with 40 by 40 m to a character
        a
        {legend}

        """,
    }
  })
}

const through_a_bend = "gate G at A closes 10:08\nwave W at a from 10:00 to 10:05 G=2000\nfloor\n"

test "a bend 30 m wide doesn't jam" with scenarios {
  text = through_a_bend
    + "a{".".repeat(71)}\n".repeat(30)
    + "{"#".repeat(42)}{".".repeat(30)}\n".repeat(41)
    + "{"#".repeat(42)}{"A".repeat(30)}"
  with_plan(text, () => {
    expect run_command("plan --columns 1") == CommandResult {
      stdout: """
        From 10:00 to 10:08, 0 of 2000 passengers miss their gate.
        At the end, 0.000 are waiting to enter, 0.000 are walking and 2000.000 are at a gate.

        Wave  Gate  Walk  Closes  All in by  Passengers  Missed
        W     G     93 m  10:08   10:07            2000       0

        There are no jams.

        Peak crowding, with 72 by 72 m to a character
        a
        {legend}

        """,
    }
  })
}

test "a bend 20 m wide that's entered from below doesn't jam, with --detours" with scenarios {
  text = through_a_bend
    + "{".".repeat(64)}A\n".repeat(20)
    + "{".".repeat(20)}\n".repeat(44)
    + "a".repeat(20)
  with_plan(text, () => {
    expect run_command("plan --columns 1 --detours") == CommandResult {
      stdout: """
        From 10:00 to 10:08, 0 of 2000 passengers miss their gate.
        Without detours, 0 would.
        At the end, 0.000 are waiting to enter, 0.000 are walking and 2000.000 are at a gate.

        Wave  Gate  Walk  Closes  All in by  Passengers  Missed  Missed without detours
        W     G     94 m  10:08   10:07            2000       0                       0

        There are no jams.

        Peak crowding, with 65 by 65 m to a character
        a
        {legend}

        """,
    }
  })
}

test "people with a straight, a wide and a narrow way to one gate each keep to their own"
    with scenarios {
  text = """
    gate G at A closes 10:02
    wave straight at a from 10:00 to 10:02 G=60
    wave wide at b from 10:00 to 10:02 G=100
    wave narrow at c from 10:00 to 10:02 G=50
    floor
    aaa.......................bbb.
    ..............................
    ..............................
    ..............................
    ..............................
    ..............................
    ..............................
    ..............................
    ..............................
    ..............................
    ..............................
    ..............................
    ..............................
    ..............................
    ..............................
    ..............................
    ..............................
    ..............c...............
    ..............................
    ..............................
    ..............................
    ..............................
    ..............................
    AAA...........................
    """
  with_plan(text, () => {
    expect run_command("plan") == CommandResult {
      stdout: """
        From 10:00 to 10:02, 34.6 of 210 passengers miss their gate.
        At the end, 0.000 are waiting to enter, 34.577 are walking and 175.423 are at a gate.

        Wave      Gate  Walk  Closes  All in by  Passengers  Missed
        straight  G     23 m  10:02   -                  60     8.3
        wide      G     35 m  10:02   -                 100    22.5
        narrow    G     14 m  10:02   -                  50     3.8

        There are no jams.

        Peak crowding
        aaa                     ··bbb
        ···                     ······
        ···                     ·    ·
        ···
        ···
        ···
        ···
        ···
        ···
        ···
        ···
        ···
        ···
        ···
        ···
        ···
        ···
        ···         ··c
        ···      ·····
        ·····  ······
        ···········
        ·········
        ·······
        AAA··
        {legend}

        """,
    }
  })
}
