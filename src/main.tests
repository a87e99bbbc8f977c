// These tests run the real main on a simulated machine. Those in command/ do too, with a file for
// each subject, and share the helpers and plans here.
import server/scenarios { CommandResult, read_file, run_command }

// Runs a test's commands on a machine that has this text in the file "plan".
pub fn with_plan(text: Str, scene: fn()) {
  scenarios.run(main, autostart: false, files: [("plan", text)], scene)
}

// The line under every printed map.
pub const legend = "People per m², at least:  · 0.1  ░ 1  ▒ 2  ▓ 3  █ 4"

pub fn map_after(output: Str, title: Str) -> Text {
  rest = output.cut_text(title).1 else panic("there's no such map")
  rest.cut_text("People per").0
}

pub const corridor = """
  gate B1 at A closes 10:05
  wave UA12 at a from 10:00 to 10:01 B1=20
  floor
  a......A
  """

// The long way takes 41 of the wave's 80 ticks, and the side door 4. The closet leads nowhere.
pub const side_door = """
  gate B1 at A closes 10:01
  wave UA12 at a from 10:00 to 10:01 B1=40
  door closet at 1
  door side at 2
  floor
  a...................
  2####1#############.
  .#.......##########.
  .##################.
  A...................
  """

// Each flight has a gap of one meter, which passes a person a tick once the first have crossed the
// floor. So 155 of the early flight are in by 10:02, and about 232 of the late one by 10:04.
pub const two_flights = """
  gate G2 at B closes 10:04
  gate G1 at A closes 10:02
  wave late at b from 10:01 to 10:01 G2=300
  wave early at a from 10:00 to 10:00 G1=200
  door upper at 1
  door lower at 2
  floor
  a..1..A
  a.....A
  a..1..A
  #######
  b...2...##
  b........B
  ....2...##
  b...2...##
  """

test "a bad option exits with 2" with scenarios {
  with_plan(corridor, () => {
    expect run_command("plan --at 10:06") == CommandResult {
      exit_code: 2,
      stderr: "hallflow: --at 10:06 is outside the run, which is from 10:00 to 10:05\n",
    }

    expect run_command("plan --at noon").stderr
      == "hallflow: --at noon isn't a time such as 09:30\n"
    expect run_command("plan --open side").stderr == "hallflow: the plan has no door named side\n"
    expect run_command("plan --columns 0").exit_code == 2
  })
}

test "a plan that's missing or wrong exits with 2" with scenarios {
  with_plan(corridor.replace("B1=", "B2="), () => {
    expect run_command("x")
      == CommandResult { exit_code: 2, stderr: "hallflow: \"x\": no such file or folder\n" }
    expect run_command("plan")
      == CommandResult { exit_code: 2, stderr: "hallflow: line 2: there's no gate named B2\n" }
  })
}

// Everyone needs the lobby's door, and those for Rome the pier's too. Either lane will do, and the
// shop only leads to a gate that nobody needs.
const needed_doors = """
  gate Oslo at A closes 10:02
  gate Rome at B closes 10:02
  gate idle at C closes 10:02
  wave UA12 at a from 10:00 to 10:02 Oslo=40 Rome=40
  door lobby at 1 open
  door lane1 at 2 open
  door pier at 3 open
  door lane2 at 4 open
  door shop at 5 open
  floor
  a1.2.A3B
  ##.#.###
  ##.4.5C#
  """

const needed_warnings = """
  with door lobby shut, gate Oslo can't be reached by wave UA12, which enters at column 1, row 1
  with door lobby shut, gate Rome can't be reached by wave UA12, which enters at column 1, row 1
  with door pier shut, gate Rome can't be reached by wave UA12, which enters at column 1, row 1

  """

test "each connection that shutting a door would cut off gets one warning" with scenarios {
  with_plan(needed_doors, () => {
    result = run_command(each("plan", "plan --detours"))
    expect result.exit_code == 0
    expect result.stderr.replace("hallflow: warning: ", "") == needed_warnings
  })
}

test "warnings about shutting a door come before those about closed gates" with scenarios {
  with_plan(needed_doors.replace("A closes 10:02", "A closes 10:00"), () => {
    expect run_command("plan").stderr.replace("hallflow: warning: ", "")
      == "{needed_warnings}gate Oslo closes at 10:00, but wave UA12 only starts at 10:00\n"
  })
}

test "a run that's refused has no warning about shutting a door" with scenarios {
  with_plan(needed_doors.replace("at 3 open", "at 3"), () => {
    expect run_command("plan") == CommandResult {
      exit_code: 1,
      stderr: """
        hallflow: gate Rome can't be reached by wave UA12, which enters at column 1, row 1
        hallflow: --open pier would let everyone through
        hallflow: the run was not started

        """,
    }
  })
}

test "each door that can be shut gets a map after the others, in the picture too" with scenarios {
  with_plan(needed_doors.replace("at 5 open", "at 5"), () => {
    output = run_command("plan --at 10:01 --svg maps.svg").stdout
    titles: List<Text> = [
      "Peak crowding",
      "Crowding at 10:01",
      "Peak crowding with door shop open",
      "Peak crowding with door lane1 shut",
      "Peak crowding with door lane2 shut",
    ]
    expect output.lines().filter(line => line.contains("rowding")).map(line => "{line}") == titles
    svg = read_file("maps.svg") else panic("the picture is missing")
    expect svg.split_text("\"bold\">").list()[1..].map(rest => "{rest.cut('<').0}") == titles
  })
}

test "a door that passengers can't do without has a row with no figures" with scenarios {
  with_plan(needed_doors, () => {
    expect run_command("plan --detours").stdout.contains("""
      Door shut      Missed  Change  Person-minutes in jams  Missed without detours
      (as planned)      2.6                               0                     2.6
      lobby         cut off
      lane1             3.5    +0.9                       0                     3.5
      pier          cut off
      lane2             2.6       0                       0                     2.6
      shop              2.6       0                       0                     2.6
      """)
  })
}

test "the table of doors shut is there even if none can be" with scenarios {
  with_plan("door only at 1 open\n{corridor.replace("a..", "a.1")}", () => {
    expect run_command("plan").stdout.cut_text("There are no jams.\n\n").1 == """
      Door shut      Missed  Change  Person-minutes in jams
      (as planned)        0                               0
      only          cut off

      Peak crowding
      a·1····A
      {legend}

      """
  })
}

test "a door that would cut passengers off gets a warning, and no figures or map" with scenarios {
  text = """
    gate Oslo at A closes 10:03
    gate Rome at B closes 10:03
    wave UA12 at a from 10:00 to 10:02 Oslo=40 Rome=30
    door pier at 1 open
    floor
    a....A..1....B
    """
  with_plan(text, () => {
    expect run_command("plan") == CommandResult {
      stdout: """
        From 10:00 to 10:03, 0 of 70 passengers miss their gate.
        At the end, 0.000 are waiting to enter, 0.000 are walking and 70.000 are at a gate.

        Wave  Gate  Walk  Closes  All in by  Passengers  Missed
        UA12  Oslo   5 m  10:03   10:03              40       0
        UA12  Rome  13 m  10:03   10:03              30       0

        There are no jams.

        Door shut      Missed  Change  Person-minutes in jams
        (as planned)        0                               0
        pier          cut off

        Peak crowding
        a····A··1····B
        {legend}

        """,
      stderr: "hallflow: warning: with door pier shut, gate Rome can't be reached by wave UA12, "
        + "which enters at column 1, row 1\n",
    }
  })
}
