// Which doors are open in a run and which are tried, by --open and by marking them `open`.
import random
import server/scenarios { CommandResult, run_command, write_file }
import ../main { legend, map_after, side_door, two_flights, with_plan }
import ../samples { any_rooms, marked_open }

test "each door is tried alone, and gives what a run with it open gives" with scenarios {
  with_plan(side_door, () => {
    planned = run_command("plan").stdout
    expect planned.contains("""
      Door opened   Missed  Change  Person-minutes in jams
      (as planned)    20.0                               0
      closet          20.0    <0.1                       0
      side             1.5   -18.5                       0
      """)

    opened = run_command("plan --open side --open side").stdout
    expect opened == run_command("plan --open side").stdout
    expect opened.starts_with("From 10:00 to 10:01, 1.5 of 40 passengers miss their gate.")
    expect not opened.contains("door side open")
    expect map_after(planned, "with door side open\n") == map_after(opened, "Peak crowding\n")
  })
}

test "--open opens every cell of each door that it names" with scenarios {
  with_plan(two_flights, () => {
    opened = run_command("plan --open lower --open upper").stdout
    (header, some(grid)) = two_flights.cut_text("floor") else panic("a plan has a floor")
    write_file(
      "redrawn",
      "{header.cut_text("door").0}floor{grid.replace("1", ".").replace("2", ".")}",
    )
    expect opened.cut_text("Peak crowding").0
      == run_command("redrawn").stdout.cut_text("Peak crowding").0
    expect opened.contains("early  G1     6 m  10:02   10:01             200       0\n")
  })
}

test "a door that's marked open is open in the run, whether or not --open names it" with scenarios {
  with_plan(side_door, () => {
    write_file("marked", side_door.replace("at 2", "at 2 open"))
    marked = run_command("marked")
    expect marked.stdout.starts_with("From 10:00 to 10:01, 1.5 of 40 passengers miss their gate.")
    expect marked == run_command("marked --open side")
  })
}

test "any other word after a door's mark exits with 2" with scenarios {
  text = """
    gate Oslo at A closes 10:02
    wave UA12 at a from 10:00 to 10:01 Oslo=30
    door side at 1 ajar
    floor
    a...1...A
    .........
    """
  with_plan(text, () => {
    expect run_command("plan") == CommandResult {
      exit_code: 2,
      stderr: "hallflow: line 3: only `open` may follow a door's mark\n",
    }
  })
}

test "a door that only --open opens isn't tried shut, but one that's also marked is"
    with scenarios {
  text = """
    gate Oslo at A closes 10:02
    wave UA12 at a from 10:00 to 10:02 Oslo=100
    door west at 1 open
    door staff at 2
    floor
    aa..................
    ....................
    #1################2#
    ....................
    AA..................
    """
  with_plan(text, () => {
    expect run_command("plan --open staff --open west --at 10:01") == CommandResult {
      stdout: """
        From 10:00 to 10:02, 1.9 of 100 passengers miss their gate.
        At the end, 0.000 are waiting to enter, 1.913 are walking and 98.087 are at a gate.

        Wave  Gate  Walk  Closes  All in by  Passengers  Missed
        UA12  Oslo   4 m  10:02   -                 100     1.9

        There are no jams.

        Door shut     Missed  Change  Person-minutes in jams
        (as planned)     1.9                               0
        west            21.9   +20.0                       0

        Peak crowding
        aa
        ··
        #1################2#
         ·
        AA
        {legend}

        Crowding at 10:01
        aa
        ··
        #1################2#
         ·
        AA
        {legend}

        Peak crowding with door west shut
        aa················
            ···············
        #1################2#
          ·················
        AA················
        {legend}

        """,
    }
  })
}

test "in a passage, a door that only --open opens isn't tried shut" with scenarios {
  text = """
    gate Oslo at A closes 10:02
    wave UA12 at a from 10:00 to 10:02 Oslo=100
    door west at 1 open
    door staff at 2
    floor
    A..1.a..........2......A
    """
  with_plan(text, () => {
    expect run_command("plan --open staff --open west --at 10:01") == CommandResult {
      stdout: """
        From 10:00 to 10:02, 2.5 of 100 passengers miss their gate.
        At the end, 0.000 are waiting to enter, 2.500 are walking and 97.500 are at a gate.

        Wave  Gate  Walk  Closes  All in by  Passengers  Missed
        UA12  Oslo   5 m  10:02   -                 100     2.5

        There are no jams.

        Door shut     Missed  Change  Person-minutes in jams
        (as planned)     2.5                               0
        west            10.6    +8.1                       0

        Peak crowding
        A··1·a          2      A
        {legend}

        Crowding at 10:01
        A··1·a          2      A
        {legend}

        Peak crowding with door west shut
        A  1 a··········2······A
        {legend}

        """,
    }
  })
}

test "a door may be named open, and shutting one may change nothing" with scenarios {
  text = """
    gate Oslo at A closes 10:02
    wave UA12 at a from 10:00 to 10:01 Oslo=30
    door open at 1
    door shop at 2 open
    floor
    a...1...A
    ....#....
    .........
    ####2####
    ###...###
    """
  with_plan(text, () => {
    expect run_command("plan") == CommandResult {
      stdout: """
        From 10:00 to 10:02, 0 of 30 passengers miss their gate.
        At the end, 0.000 are waiting to enter, 0.000 are walking and 30.000 are at a gate.

        Wave  Gate  Walk  Closes  All in by  Passengers  Missed
        UA12  Oslo   9 m  10:02   10:02              30       0

        There are no jams.

        Door opened   Missed  Change  Person-minutes in jams
        (as planned)       0                               0
        open               0       0                       0

        Door shut     Missed  Change  Person-minutes in jams
        (as planned)       0                               0
        shop               0       0                       0

        Peak crowding
        a·  1 ··A
         ·· #···
          ····
        ####2####
        ###   ###
        {legend}

        Peak crowding with door open open
        a···1···A
            #

        ####2####
        ###   ###
        {legend}

        Peak crowding with door shop shut
        a·  1 ··A
         ·· #···
          ····
        ####2####
        ###   ###
        {legend}

        """,
    }
  })
}

test "in a passage, a door may be named open, and shutting one may change nothing" with scenarios {
  text = """
    gate Oslo at A closes 10:02
    wave UA12 at a from 10:00 to 10:01 Oslo=30
    door open at 1
    door shop at 2 open
    floor
    A.1.a.......A.2..
    """
  with_plan(text, () => {
    expect run_command("plan") == CommandResult {
      stdout: """
        From 10:00 to 10:02, 0 of 30 passengers miss their gate.
        At the end, 0.000 are waiting to enter, 0.000 are walking and 30.000 are at a gate.

        Wave  Gate  Walk  Closes  All in by  Passengers  Missed
        UA12  Oslo   8 m  10:02   10:02              30       0

        There are no jams.

        Door opened   Missed  Change  Person-minutes in jams
        (as planned)       0                               0
        open               0       0                       0

        Door shut     Missed  Change  Person-minutes in jams
        (as planned)       0                               0
        shop               0       0                       0

        Peak crowding
        A 1 a·······A 2
        {legend}

        Peak crowding with door open open
        A·1·a       A 2
        {legend}

        Peak crowding with door shop shut
        A 1 a·······A 2
        {legend}

        """,
    }
  })
}

// A plan whose doors are each marked open, opened with --open, both or neither.
type Doorways { all_shut: Text, marked: List<Size>, opened: List<Size>, options: Text }

fn any_doorways(seed: u64) -> Doorways {
  var rng = random.new(seed)
  doors = List.filled_by(2 + rng.below(5), door => Size(door))
  Doorways {
    all_shut: any_rooms(edit rng, doors.size),
    marked: doors.filter(_ => rng.below(3) > 0),
    opened: doors.filter(_ => rng.below(3) == 0),
    options: ["", " --detours", " --at 0:01"][rng.below(3)],
  }
}

fn Doorways.run(self, marked: [Size], opened: [Size]) -> CommandResult {
  write_file("plan", marked_open(@all_shut, marked))
  run_command("plan{@options}{opened.map(door => " --open D{door}").join("")}")
}

fn is_about_shutting(section: Str) -> Bool {
  section.starts_with("Door shut") or section.cut('\n').0.ends_with(" shut")
}

test "on any plan, marking doors open only adds to what --open gives" (seed: u64) with scenarios {
  set_time_limit(120s)
  given = any_doorways(seed)
  with_plan("", () => {
    marked = given.run(given.marked, given.opened)
    opened = given.run([], given.marked + given.opened)
    sections = marked.stdout.trim_end().split_text("\n\n")
    expect marked.exit_code == opened.exit_code
    expect sections.filter(each => not is_about_shutting(each)).join("\n\n")
      == opened.stdout.trim_end()
    expect marked.stderr.lines().filter(line => not line.contains("warning: with door"))
      == opened.stderr.lines()
  })
}

// The rest of the first row that begins with `start`.
fn cells_after(output: Str, start: Str) -> List<Text> {
  rest = output.cut_text("\n{start} ").1 else panic("there's no such row")
  rest.cut('\n').0.words().map(word => "{word}")
}

test "on any plan, a door's row and map are those of a run with its open deleted" (seed: u64)
    with scenarios {
  set_time_limit(120s)
  given = any_doorways(seed)
  with_plan("", () => {
    result = given.run(given.marked, given.opened)
    if result.exit_code != 0 { return }
    for door in given.marked {
      alone = given.run(
        given.marked.filter(each => each != door),
        given.opened.filter(each => each != door),
      )

      row = cells_after(result.stdout, "D{door}")
      warning = "hallflow: warning: with door D{door} shut, "
      expect result.stderr.lines().filter_map(line => line.strip_prefix(warning))
        == alone.stderr.lines()
          .filter(line => line.starts_with("hallflow: gate "))
          .map(line => line.trim_prefix("hallflow: "))
      if alone.exit_code == 1 {
        expect row == ["cut", "off"] and not result.stdout.contains("door D{door} shut")
        continue
      }

      // The door is now shut, so this run has a table of doors opened, which begins with its
      // totals.
      expect [row[0]] + row[2..] == cells_after(alone.stdout, "(as planned)")
      expect map_after(result.stdout, "with door D{door} shut\n")
        == map_after(alone.stdout, "Peak crowding\n")
    }
  })
}
