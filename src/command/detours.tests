// What --detours changes, and the figures that it gives beside its own.
import random
import server/scenarios { CommandResult, read_file, run_command }
import ../main { legend, with_plan }
import ../samples { any_plan }

test "with --detours and no jam, both figures are the same" with scenarios {
  text = """
    gate Oslo at A closes 10:03
    gate Rome at B closes 10:15
    wave UA12 at a from 10:00 to 10:05 Oslo=120 Rome=90
    door side at 1
    floor
    a.......#......B
    a.......#.......
    ........1......A
    ........#.......
    ................
    """
  with_plan(text, () => {
    expect run_command("--detours plan") == CommandResult {
      stdout: """
        From 10:00 to 10:15, 52.7 of 210 passengers miss their gate.
        Without detours, 52.7 would.
        At the end, 0.000 are waiting to enter, 0.000 are walking and 210.000 are at a gate.

        Wave  Gate  Walk  Closes  All in by  Passengers  Missed  Missed without detours
        UA12  Oslo  17 m  10:03   10:06             120    52.7                    52.7
        UA12  Rome  17 m  10:15   10:06              90       0                       0

        There are no jams.

        Door opened   Missed  Change  Person-minutes in jams  Missed without detours
        (as planned)    52.7                               0                    52.7
        side            52.4    -0.3                       0                    52.4

        Peak crowding
        a····   #     ·B
        a·····  #  ····
           ···· 1······A
             ···#····
              ····
        {legend}

        Peak crowding with door side open
        a·····  # ·····B
        a······ #······
            ····1·    ·A
                #

        {legend}

        """,
    }
  })
}

// In a straight passage, the figures don't depend on how people steer across open floor.
test "in a passage, with --detours and no jam, both figures are the same" with scenarios {
  text = """
    gate Oslo at A closes 10:03
    gate Rome at B closes 10:15
    wave UA12 at a from 10:00 to 10:05 Oslo=120 Rome=90
    door side at 1
    floor
    A.1.....a..........B......A
    """
  with_plan(text, () => {
    expect run_command("--detours plan") == CommandResult {
      stdout: """
        From 10:00 to 10:15, 53.1 of 210 passengers miss their gate.
        Without detours, 53.1 would.
        At the end, 0.000 are waiting to enter, 0.000 are walking and 210.000 are at a gate.

        Wave  Gate  Walk  Closes  All in by  Passengers  Missed  Missed without detours
        UA12  Oslo  18 m  10:03   10:06             120    53.1                    53.1
        UA12  Rome  11 m  10:15   10:06              90       0                       0

        There are no jams.

        Door opened   Missed  Change  Person-minutes in jams  Missed without detours
        (as planned)    53.1                               0                    53.1
        side            50.1    -3.0                       0                    50.1

        Peak crowding
        A 1     a··········B······A
        {legend}

        Peak crowding with door side open
        A·1·····a··········B      A
        {legend}

        """,
    }
  })
}

// Three waves jam the passage to one of gate G's places, and the door leads to the other.
const two_places = """
  gate G at A closes 10:05
  gate H at B closes 10:15
  wave big at a from 10:00 to 10:00 H=200
  wave bus at b from 10:00 to 10:00 H=400
  wave train at c from 10:00 to 10:00 H=200
  wave tight at t from 10:03 to 10:03 G=30
  door side at 1
  floor
  A..........1..............t....a........c.......b.BA
  """

test "without --detours, nobody goes round and the report has no more figures" with scenarios {
  with_plan(two_places, () => {
    expect run_command("plan") == CommandResult {
      stdout: """
        From 10:00 to 10:15, 30.0 of 830 passengers miss their gate.
        At the end, 0.000 are waiting to enter, 0.000 are walking and 830.000 are at a gate.

        Wave   Gate  Walk  Closes  All in by  Passengers  Missed
        big    H     19 m  10:15   10:11             200       0
        bus    H      2 m  10:15   10:09             400       0
        train  H     10 m  10:15   10:10             200       0
        tight  G     25 m  10:05   10:10              30    30.0

        Jam at            From   Until   Area  Peak per m²  Person-minutes
        column 32, row 1  10:00  10:10  23 m²          4.7           662.0

        Up to 199.0 queue to enter at a.
        Up to 399.0 queue to enter at b.
        Up to 199.0 queue to enter at c.

        Door opened   Missed  Change  Person-minutes in jams
        (as planned)    30.0                           662.0
        side            30.0       0                   662.0

        Peak crowding
        A          1              ███████████████▓▓▓▓▓▓▓▒░BA
        {legend}

        Peak crowding with door side open
        A          1              ███████████████▓▓▓▓▓▓▓▒░BA
        {legend}

        """,
    }
  })
}

test "a door's trial is of people who take detours, beside the figure without" with scenarios {
  with_plan(two_places, () => {
    expect run_command("--detours plan") == CommandResult {
      stdout: """
        From 10:00 to 10:15, 30.0 of 830 passengers miss their gate.
        Without detours, 30.0 would.
        At the end, 0.000 are waiting to enter, 0.000 are walking and 830.000 are at a gate.

        Wave   Gate  Walk  Closes  All in by  Passengers  Missed  Missed without detours
        big    H     19 m  10:15   10:11             200       0                       0
        bus    H      2 m  10:15   10:09             400       0                       0
        train  H     10 m  10:15   10:10             200       0                       0
        tight  G     25 m  10:05   10:10              30    30.0                    30.0

        Jam at            From   Until   Area  Peak per m²  Person-minutes
        column 32, row 1  10:00  10:10  23 m²          4.7           662.0

        Up to 199.0 queue to enter at a.
        Up to 399.0 queue to enter at b.
        Up to 199.0 queue to enter at c.

        Door opened   Missed  Change  Person-minutes in jams  Missed without detours
        (as planned)    30.0                           662.0                    30.0
        side               0   -30.0                   598.1                    30.0

        Peak crowding
        A          1              ███████████████▓▓▓▓▓▓▓▒░BA
        {legend}

        Peak crowding with door side open
        A░░░░░░░░░░1░░░░░░░░░░░░░░t    ██████████▓▓▓▓▓▓▓▒░BA
        {legend}

        """,
    }
  })
}

// With the closet shut, the tight connection still goes round by the side door.
test "a trial with a door shut is of people who take detours" with scenarios {
  with_plan("door closet at 2 open\n{two_places.replace("at 1", "at 1 open")}\n2", () => {
    expect run_command("plan --detours").stdout.contains("""
      Door shut     Missed  Change  Person-minutes in jams  Missed without detours
      (as planned)       0                           598.1                    30.0
      closet             0       0                   598.1                    30.0
      side            30.0   +30.0                   662.0                    30.0
      """)
  })
}

test "--open and --at are of people who take detours" with scenarios {
  with_plan(two_places, () => {
    expect run_command("plan --open side --detours --at 10:04") == CommandResult {
      stdout: """
        From 10:00 to 10:15, 0 of 830 passengers miss their gate.
        Without detours, 30.0 would.
        At the end, 0.000 are waiting to enter, 0.000 are walking and 830.000 are at a gate.

        Wave   Gate  Walk  Closes  All in by  Passengers  Missed  Missed without detours
        big    H     19 m  10:15   10:11             200       0                       0
        bus    H      2 m  10:15   10:09             400       0                       0
        train  H     10 m  10:15   10:10             200       0                       0
        tight  G     25 m  10:05   10:04              30       0                    30.0

        Jam at            From   Until   Area  Peak per m²  Person-minutes
        column 40, row 1  10:00  10:10  18 m²          4.3           598.1

        Up to 199.0 queue to enter at a.
        Up to 399.0 queue to enter at b.
        Up to 199.0 queue to enter at c.

        Peak crowding
        A░░░░░░░░░░1░░░░░░░░░░░░░░t    ██████████▓▓▓▓▓▓▓▒░BA
        {legend}

        Crowding at 10:04
        A          1              t    ██████████▓▓▓▓▓▓▓▒░BA
        {legend}

        """,
    }
  })
}

// The passage to the left is only used by those who go round.
test "the picture is of people who take detours" with scenarios {
  with_plan(two_places, () => {
    _ = run_command("plan --open side --svg plain.svg")
    _ = run_command("plan --open side --svg round.svg --detours")
    expect read_file("plain.svg")?.contains("M1 0H26v1H1z") == false
    expect read_file("round.svg")?.contains("M1 0H26v1H1z") == true
  })
}

test "once the jam has cleared, people take the short way again" with scenarios {
  text = two_places.replace("10:05", "10:15").replace("10:03", "10:14")
  with_plan(text, () => {
    expect run_command("--detours --open side plan --at 10:14") == CommandResult {
      stdout: """
        From 10:00 to 10:15, 0 of 830 passengers miss their gate.
        Without detours, 0 would.
        At the end, 0.000 are waiting to enter, 0.000 are walking and 830.000 are at a gate.

        Wave   Gate  Walk  Closes  All in by  Passengers  Missed  Missed without detours
        big    H     19 m  10:15   10:11             200       0                       0
        bus    H      2 m  10:15   10:09             400       0                       0
        train  H     10 m  10:15   10:10             200       0                       0
        tight  G     25 m  10:15   10:15              30       0                       0

        Jam at            From   Until   Area  Peak per m²  Person-minutes
        column 40, row 1  10:00  10:10  18 m²          4.3           598.1

        Up to 199.0 queue to enter at a.
        Up to 399.0 queue to enter at b.
        Up to 199.0 queue to enter at c.

        Peak crowding
        A          1              t░░░░██████████▓▓▓▓▓▓▓▒░BA
        {legend}

        Crowding at 10:14
        A          1              t    a        c       b BA
        {legend}

        """,
    }
  })
}

test "nobody walks 600 m to save a short wait" with scenarios {
  text = """
    gate G at A closes 10:04
    gate H at B closes 10:04
    wave big at a from 10:00 to 10:00 H=30
    wave bus at b from 10:00 to 10:00 H=120
    wave tight at t from 10:01 to 10:01 G=10
    floor
    A{".".repeat(614)}t....a.....b.BA
    """
  with_plan(text, () => {
    expect run_command("--detours --columns 63 plan") == CommandResult {
      stdout: """
        From 10:00 to 10:04, 0 of 160 passengers miss their gate.
        Without detours, 0 would.
        At the end, 0.000 are waiting to enter, 0.000 are walking and 160.000 are at a gate.

        Wave   Gate  Walk  Closes  All in by  Passengers  Missed  Missed without detours
        big    H      8 m  10:04   10:01              30       0                       0
        bus    H      2 m  10:04   10:03             120       0                       0
        tight  G     14 m  10:04   10:02              10       0                       0

        Jam at             From   Until  Area  Peak per m²  Person-minutes
        column 627, row 1  10:00  10:02  7 m²          3.3            10.2

        Up to 119.0 queue to enter at b.

        Peak crowding, with 10 by 10 m to a character
        A                                                            t▓
        {legend}

        """,
    }
  })
}

test "people who go against a queue don't take a long way round it" with scenarios {
  text = """
    gate G at A closes 10:15
    gate H at B closes 10:05
    door far at 1
    wave big at a from 10:00 to 10:00 G=200
    wave train at c from 10:00 to 10:00 G=200
    wave bus at d from 10:00 to 10:00 G=400
    wave V at b from 10:03 to 10:03 H=10
    floor
    B...a.......c.......d...A...b...1{".".repeat(266)}B
    """
  with_plan(text, () => {
    expect run_command("plan --detours --open far --columns 75") == CommandResult {
      stdout: """
        From 10:00 to 10:15, 0 of 810 passengers miss their gate.
        Without detours, 0 would.
        At the end, 0.000 are waiting to enter, 0.000 are walking and 810.000 are at a gate.

        Wave   Gate  Walk  Closes  All in by  Passengers  Missed  Missed without detours
        big    G     20 m  10:15   10:11             200       0                       0
        train  G     12 m  10:15   10:10             200       0                       0
        bus    G      4 m  10:15   10:09             400       0                       0
        V      H     28 m  10:05   10:04              10       0                       0

        Jam at            From   Until   Area  Peak per m²  Person-minutes
        column 12, row 1  10:00  10:10  22 m²          5.0           581.6

        Up to 199.0 queue to enter at a.
        Up to 199.0 queue to enter at c.
        Up to 399.0 queue to enter at d.

        Peak crowding, with 4 by 4 m to a character
        B█████▒b1                                                                 B
        {legend}

        """,
    }
  })
}

test "a passage with no other way gives the same figures, and a warning comes once" with scenarios {
  text = """
    gate G at A closes 10:01
    gate H at B closes 10:04
    wave east at a from 10:00 to 10:00 H=150
    wave west at b from 10:01 to 10:02 G=100
    floor
    A.a........b.B
    """
  with_plan(text, () => {
    expect run_command("--detours plan") == CommandResult {
      stdout: """
        From 10:00 to 10:04, 100.0 of 250 passengers miss their gate.
        Without detours, 100.0 would.
        At the end, 0.000 are waiting to enter, 0.000 are walking and 250.000 are at a gate.

        Wave  Gate  Walk  Closes  All in by  Passengers  Missed  Missed without detours
        east  H     11 m  10:04   10:03             150       0                       0
        west  G     11 m  10:01   10:04             100   100.0                   100.0

        Jam at            From   Until   Area  Peak per m²  Person-minutes
        column 12, row 1  10:01  10:03  10 m²          3.0            37.9

        Up to 149.0 queue to enter at a.

        Peak crowding
        A░▒▒▒▒▒▒▒▒▒▒░B
        {legend}

        """,
      stderr: "hallflow: warning: gate G closes at 10:01, but wave west only starts at 10:01\n",
    }
  })
}

// The last word of each line of the table that begins with this heading.
fn last_column(output: Str, heading: Str) -> List<Text> {
  rest = output.cut_text("\n{heading} ").1 else panic("there's no such table")
  rest.cut_text("\n\n").0.lines()[1..].map(line => "{line.cut_last(' ').1 else ""}")
}

fn total_missed(output: Str) -> Text { output.words().get(4) else panic("there's a summary") }

type DoorCount = Int where 1 <= it <= 3

test "on any plan, each figure without detours is what a run without the option gives" (
  doors: DoorCount,
  seed: u64,
) with scenarios {
  set_time_limit(120s)
  var rng = random.new(seed)
  with_plan(any_plan(edit rng, doors), () => {
    (plain, both) = (run_command("plan"), run_command("plan --detours"))
    expect both.exit_code == plain.exit_code and both.stderr == plain.stderr
    if plain.exit_code != 0 { return }
    var totals: List<Text> = [total_missed(plain.stdout)]
    for door in 0..doors {
      totals.push(total_missed(run_command("plan --open D{door}").stdout))
    }

    expect both.stdout.lines()[1] == "Without detours, {totals[0]} would."
    expect last_column(both.stdout, "Wave") == last_column(plain.stdout, "Wave")
    expect last_column(both.stdout, "Door opened") == totals
  })
}
