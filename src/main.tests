// These tests run the real main on a simulated machine. Those in command/ do too, with a file for
// each subject, and share the helpers and plans here.
import server/scenarios { CommandResult, read_file, run_command }

// Runs a test's commands on a machine that has this text in the file "plan".
pub fn with_plan(text: Str, scene: fn()) {
  scenarios.run(main, autostart: false, files: [("plan", text)], scene)
}

// The line under every printed map.
pub const legend = "People per m², at least:  · 0.1  ░ 1  ▒ 2  ▓ 3  █ 4"

pub fn map_after(output: Str, title: Str) -> Text {
  rest = output.cut_text(title).1 else panic("there's no such map")
  rest.cut_text("People per").0
}

pub const corridor = """
  gate B1 at A closes 10:05
  wave UA12 at a from 10:00 to 10:01 B1=20
  floor
  a......A
  """

// The long way takes 41 of the wave's 80 ticks, and the side door 4. The closet leads nowhere.
pub const side_door = """
  gate B1 at A closes 10:01
  wave UA12 at a from 10:00 to 10:01 B1=40
  door closet at 1
  door side at 2
  floor
  a...................
  2####1#############.
  .#.......##########.
  .##################.
  A...................
  """

// Each flight has a gap of one meter, which passes a person a tick once the first have crossed the
// floor. So 155 of the early flight are in by 10:02, and about 232 of the late one by 10:04.
pub const two_flights = """
  gate G2 at B closes 10:04
  gate G1 at A closes 10:02
  wave late at b from 10:01 to 10:01 G2=300
  wave early at a from 10:00 to 10:00 G1=200
  door upper at 1
  door lower at 2
  floor
  a..1..A
  a.....A
  a..1..A
  #######
  b...2...##
  b........B
  ....2...##
  b...2...##
  """

test "a bad option exits with 2" with scenarios {
  with_plan(corridor, () => {
    expect run_command("plan --at 10:06") == CommandResult {
      exit_code: 2,
      stderr: "hallflow: --at 10:06 is outside the run, which is from 10:00 to 10:05\n",
    }

    expect run_command("plan --at noon").stderr
      == "hallflow: --at noon isn't a time such as 09:30\n"
    expect run_command("plan --open side").stderr == "hallflow: the plan has no door named side\n"
    expect run_command("plan --columns 0").exit_code == 2
  })
}

test "a plan that's missing or wrong exits with 2" with scenarios {
  with_plan(corridor.replace("B1=", "B2="), () => {
    expect run_command("x")
      == CommandResult { exit_code: 2, stderr: "hallflow: \"x\": no such file or folder\n" }
    expect run_command("plan")
      == CommandResult { exit_code: 2, stderr: "hallflow: line 2: there's no gate named B2\n" }
  })
}

// Everyone needs the lobby's door, and those for Rome the pier's too. Either lane will do, and the
// shop only leads to a gate that nobody needs.
const needed_doors = """
  gate Oslo at A closes 10:02
  gate Rome at B closes 10:02
  gate idle at C closes 10:02
  wave UA12 at a from 10:00 to 10:02 Oslo=40 Rome=40
  door lobby at 1 open
  door lane1 at 2 open
  door pier at 3 open
  door lane2 at 4 open
  door shop at 5 open
  floor
  a1.2.A3B
  ##.#.###
  ##.4.5C#
  """

const needed_warnings = """
  with door lobby shut, gate Oslo can't be reached by wave UA12, which enters at column 1, row 1
  with door lobby shut, gate Rome can't be reached by wave UA12, which enters at column 1, row 1
  with door pier shut, gate Rome can't be reached by wave UA12, which enters at column 1, row 1

  """

test "each connection that shutting a door would cut off gets one warning" with scenarios {
  with_plan(needed_doors, () => {
    result = run_command(each("plan", "plan --detours"))
    expect result.exit_code == 0
    expect result.stderr.replace("hallflow: warning: ", "") == needed_warnings
  })
}

test "warnings about shutting a door come before those about closed gates" with scenarios {
  with_plan(needed_doors.replace("A closes 10:02", "A closes 10:00"), () => {
    expect run_command("plan").stderr.replace("hallflow: warning: ", "")
      == "{needed_warnings}gate Oslo closes at 10:00, but wave UA12 only starts at 10:00\n"
  })
}

test "a run that's refused has no warning about shutting a door" with scenarios {
  with_plan(needed_doors.replace("at 3 open", "at 3"), () => {
    expect run_command("plan") == CommandResult {
      exit_code: 1,
      stderr: """
        hallflow: gate Rome can't be reached by wave UA12, which enters at column 1, row 1
        hallflow: --open pier would let everyone through
        hallflow: the run was not started

        """,
    }
  })
}

test "each door that can be shut gets a map after the others, in the picture too" with scenarios {
  with_plan(needed_doors.replace("at 5 open", "at 5"), () => {
    output = run_command("plan --at 10:01 --svg maps.svg").stdout
    titles: List<Text> = [
      "Peak crowding",
      "Crowding at 10:01",
      "Peak crowding with door shop open",
      "Peak crowding with door lane1 shut",
      "Peak crowding with door lane2 shut",
    ]
    expect output.lines().filter(line => line.contains("rowding")).map(line => "{line}") == titles
    svg = read_file("maps.svg") else panic("the picture is missing")
    expect svg.split_text("\"bold\">").list()[1..].map(rest => "{rest.cut('<').0}") == titles
  })
}

test "a table and maps show what shutting each lane would cost" with scenarios {
  text = """
    gate Oslo at A closes 10:03
    wave UA12 at a from 10:00 to 10:02 Oslo=280
    door lane1 at 1 open
    door lane2 at 2 open
    floor
    ..aaaaa..
    .........
    .........
    .........
    ###1#2###
    .........
    ..AAAAA..
    """
  with_plan(text, () => {
    expect run_command("plan") == CommandResult {
      stdout: """
        From 10:00 to 10:03, 0 of 280 passengers miss their gate.
        At the end, 0.000 are waiting to enter, 0.000 are walking and 280.000 are at a gate.

        Wave  Gate  Walk  Closes  All in by  Passengers  Missed
        UA12  Oslo   6 m  10:03   10:03             280       0

        Jam at           From   Until  Area  Peak per m²  Person-minutes
        column 6, row 4  10:00  10:03  2 m²          2.9             9.8

        Door shut     Missed  Change  Person-minutes in jams
        (as planned)       0                             9.8
        lane1           45.1   +45.1                   193.8
        lane2           45.1   +45.1                   195.3

        Peak crowding
          aaaaa
          ·····
           ·░░·
           ·▒▒░
        ###1#2###
           · ░
          AAAAA
        {legend}

        Peak crowding with door lane1 shut
          ▓███▓▒
          ▓█████░
          ███████
          ███▓███
        ###1#2###
             ░
          AAAAA
        {legend}

        Peak crowding with door lane2 shut
         ▒▓███▓
        ░█████▓
        ███████
        ███▓███
        ###1#2###
           ░
          AAAAA
        {legend}

        """,
    }
  })
}

test "the doors shut come after the doors opened, in the plan's order" with scenarios {
  text = """
    gate Oslo at A closes 10:02
    gate Rome at B closes 10:04
    wave UA12 at a from 10:00 to 10:02 Oslo=60 Rome=40
    door west at 3 open  // Staffed all day.
    door staff at 2
    door east at 1 open
    floor
    aa......................
    ........................
    #3#########2##########1#
    ........................
    AA.........BB...........
    """
  with_plan(text, () => {
    expect run_command("plan") == CommandResult {
      stdout: """
        From 10:00 to 10:04, 1.2 of 100 passengers miss their gate.
        At the end, 0.000 are waiting to enter, 0.000 are walking and 100.000 are at a gate.

        Wave  Gate  Walk  Closes  All in by  Passengers  Missed
        UA12  Oslo   4 m  10:02   10:03              60     1.2
        UA12  Rome  13 m  10:04   10:03              40       0

        There are no jams.

        Door opened   Missed  Change  Person-minutes in jams
        (as planned)     1.2                               0
        staff            1.2    <0.1                       0

        Door shut     Missed  Change  Person-minutes in jams
        (as planned)     1.2                               0
        west            16.2   +15.0                       0
        east             1.1    <0.1                       0

        Peak crowding
        aa
        ··
        #3#########2##########1#
         ··········
        AA        ·BB
        {legend}

        Peak crowding with door staff open
        aa
        ··
        #3#########2##########1#
         ·········
        AA       ··BB
        {legend}

        Peak crowding with door west shut
        aa····················
            ···················
        #3#########2##########1#
          ·····················
        AA·········BB·········
        {legend}

        Peak crowding with door east shut
        aa
        ··
        #3#########2##########1#
         ··········
        AA        ·BB
        {legend}

        """,
    }
  })
}

test "the change is negative where shutting a door helps" with scenarios {
  text = """
    gate Oslo at A closes 10:03
    wave UA12 at a from 10:00 to 10:02 Oslo=340
    door short at 1 open
    floor
    aaaa......
    ..........
    ..........
    #1####....
    ..........
    AAAA......
    """
  with_plan(text, () => {
    expect run_command("plan") == CommandResult {
      stdout: """
        From 10:00 to 10:03, 104.0 of 340 passengers miss their gate.
        At the end, 54.088 are waiting to enter, 49.936 are walking and 235.976 are at a gate.

        Wave  Gate  Walk  Closes  All in by  Passengers  Missed
        UA12  Oslo   6 m  10:03   -                 340   104.0

        Jam at           From   Until   Area  Peak per m²  Person-minutes
        column 1, row 1  10:00  10:03  12 m²          4.5           129.1

        Door shut     Missed  Change  Person-minutes in jams
        (as planned)   104.0                           129.1
        short              0  -104.0                    47.9

        Peak crowding
        ███▒
        ▓██▓
        ▓▓██
        #1####
         ░
        AAAA
        {legend}

        Peak crowding with door short shut
        aaaa···
         ··░▒▒░░
           ·▓▓▓▒░
        #1####▓▓░·
            ··▒▓▓·
        AAAA░░▒█▓
        {legend}

        """,
    }
  })
}

test "with --detours, the table of doors shut has the figures without them too" with scenarios {
  text = """
    gate Oslo at A closes 10:02
    wave UA12 at a from 10:00 to 10:02 Oslo=80
    door near at 1 open
    door staff at 2
    floor
    aa......................................
    ........................................
    #########1#########2##################..
    ........................................
    AA......................................
    """
  with_plan(text, () => {
    expect run_command("--detours plan --columns 20") == CommandResult {
      stdout: """
        From 10:00 to 10:02, 8.4 of 80 passengers miss their gate.
        Without detours, 8.4 would.
        At the end, 0.000 are waiting to enter, 8.366 are walking and 71.634 are at a gate.

        Wave  Gate  Walk  Closes  All in by  Passengers  Missed  Missed without detours
        UA12  Oslo  18 m  10:02   -                  80     8.4                     8.4

        There are no jams.

        Door opened   Missed  Change  Person-minutes in jams  Missed without detours
        (as planned)     8.4                               0                     8.4
        staff            8.3    <0.1                       0                     8.3

        Door shut     Missed  Change  Person-minutes in jams  Missed without detours
        (as planned)     8.4                               0                     8.4
        near            37.8   +29.4                       0                    37.8

        Peak crowding, with 2 by 2 m to a character
        a····
        #···1####2#########
        A···
        {legend}

        Peak crowding with door staff open, with 2 by 2 m to a character
        a····
        #···1####2#########
        A···
        {legend}

        Peak crowding with door near shut, with 2 by 2 m to a character
        a···················
        #···1····2··········
        A··················
        {legend}

        """,
    }
  })
}

test "a door that passengers can't do without has a row with no figures" with scenarios {
  with_plan(needed_doors, () => {
    expect run_command("plan --detours").stdout.contains("""
      Door shut      Missed  Change  Person-minutes in jams  Missed without detours
      (as planned)      2.6                               0                     2.6
      lobby         cut off
      lane1             3.5    +0.9                       0                     3.5
      pier          cut off
      lane2             2.6       0                       0                     2.6
      shop              2.6       0                       0                     2.6
      """)
  })
}

test "the table of doors shut is there even if none can be" with scenarios {
  with_plan("door only at 1 open\n{corridor.replace("a..", "a.1")}", () => {
    expect run_command("plan").stdout.cut_text("There are no jams.\n\n").1 == """
      Door shut      Missed  Change  Person-minutes in jams
      (as planned)        0                               0
      only          cut off

      Peak crowding
      a·1····A
      {legend}

      """
  })
}

test "a door that would cut passengers off gets a warning, and no figures or map" with scenarios {
  text = """
    gate Oslo at A closes 10:03
    gate Rome at B closes 10:03
    wave UA12 at a from 10:00 to 10:02 Oslo=40 Rome=30
    door pier at 1 open
    floor
    a....A..1....B
    """
  with_plan(text, () => {
    expect run_command("plan") == CommandResult {
      stdout: """
        From 10:00 to 10:03, 0 of 70 passengers miss their gate.
        At the end, 0.000 are waiting to enter, 0.000 are walking and 70.000 are at a gate.

        Wave  Gate  Walk  Closes  All in by  Passengers  Missed
        UA12  Oslo   5 m  10:03   10:03              40       0
        UA12  Rome  13 m  10:03   10:03              30       0

        There are no jams.

        Door shut      Missed  Change  Person-minutes in jams
        (as planned)        0                               0
        pier          cut off

        Peak crowding
        a····A··1····B
        {legend}

        """,
      stderr: "hallflow: warning: with door pier shut, gate Rome can't be reached by wave UA12, "
        + "which enters at column 1, row 1\n",
    }
  })
}

test "in a passage, a table and maps show what shutting each lane would cost" with scenarios {
  text = """
    gate Oslo at A closes 10:03
    wave UA12 at a from 10:00 to 10:02 Oslo=280
    door lane1 at 1 open
    door lane2 at 2 open
    floor
    A..1.aa.2..A
    """
  with_plan(text, () => {
    expect run_command("plan") == CommandResult {
      stdout: """
        From 10:00 to 10:03, 0 of 280 passengers miss their gate.
        At the end, 0.000 are waiting to enter, 0.000 are walking and 280.000 are at a gate.

        Wave  Gate  Walk  Closes  All in by  Passengers  Missed
        UA12  Oslo   5 m  10:03   10:03             280       0

        There are no jams.

        Door shut     Missed  Change  Person-minutes in jams
        (as planned)       0                               0
        lane1           44.1   +44.1                    17.6
        lane2           44.1   +44.1                    17.6

        Peak crowding
        A··1·aa·2··A
        {legend}

        Peak crowding with door lane1 shut
        A  1 ▓▒░2░░A
        {legend}

        Peak crowding with door lane2 shut
        A░░1░▒▓ 2  A
        {legend}

        """,
    }
  })
}

test "in a passage, the doors shut come after the doors opened" with scenarios {
  text = """
    gate Oslo at A closes 10:02
    gate Rome at B closes 10:04
    wave UA12 at a from 10:00 to 10:02 Oslo=60 Rome=40
    wave SQ26 at b from 10:00 to 10:02 Oslo=40
    door west at 3 open  // Staffed all day.
    door staff at 2
    door east at 1 open
    floor
    BA.3..a...............1..AB
    #
    A.2.b.....................A
    """
  with_plan(text, () => {
    expect run_command("plan") == CommandResult {
      stdout: """
        From 10:00 to 10:04, 6.8 of 140 passengers miss their gate.
        At the end, 0.000 are waiting to enter, 0.000 are walking and 140.000 are at a gate.

        Wave  Gate  Walk  Closes  All in by  Passengers  Missed
        UA12  Oslo   5 m  10:02   10:03              60     1.5
        UA12  Rome   6 m  10:04   10:03              40       0
        SQ26  Oslo  22 m  10:02   10:03              40     5.3

        There are no jams.

        Door opened   Missed  Change  Person-minutes in jams
        (as planned)     6.8                               0
        staff            2.3    -4.5                       0

        Door shut     Missed  Change  Person-minutes in jams
        (as planned)     6.8                               0
        west            12.0    +5.3                       0
        east             6.8       0                       0

        Peak crowding
        BA·3··a               1  AB
        ###########################
        A 2 b·····················A
        {legend}

        Peak crowding with door staff open
        BA·3··a               1  AB
        ###########################
        A·2·b                     A
        {legend}

        Peak crowding with door west shut
        BA 3  a···············1··AB
        ###########################
        A 2 b·····················A
        {legend}

        Peak crowding with door east shut
        BA·3··a               1  AB
        ###########################
        A 2 b·····················A
        {legend}

        """,
    }
  })
}

test "in a passage, the change is negative where shutting a door helps" with scenarios {
  text = """
    gate Oslo at A closes 10:03
    gate Rome at B closes 10:03
    wave UA12 at b from 10:00 to 10:02 Oslo=150
    wave SQ26 at a from 10:00 to 10:02 Rome=150
    door short at 1 open
    floor
    A1B.a.b..............A
    """
  with_plan(text, () => {
    expect run_command("plan") == CommandResult {
      stdout: """
        From 10:00 to 10:03, 62.0 of 300 passengers miss their gate.
        At the end, 50.850 are waiting to enter, 11.134 are walking and 238.016 are at a gate.

        Wave  Gate  Walk  Closes  All in by  Passengers  Missed
        UA12  Oslo   6 m  10:03   -                 150    48.9
        SQ26  Rome   2 m  10:03   -                 150    13.1

        Jam at           From   Until  Area  Peak per m²  Person-minutes
        column 6, row 1  10:00  10:03  3 m²          3.3            26.9

        Door shut     Missed  Change  Person-minutes in jams
        (as planned)    62.0                            26.9
        short              0   -62.0                       0

        Peak crowding
        A1B░▒▓▓              A
        {legend}

        Peak crowding with door short shut
        A1B·a b··············A
        {legend}

        """,
    }
  })
}

test "in a passage, the table of doors shut has the figures without detours too" with scenarios {
  text = """
    gate Oslo at A closes 10:02
    wave UA12 at a from 10:00 to 10:02 Oslo=80
    wave SQ26 at b from 10:00 to 10:02 Oslo=40
    door near at 1 open
    door staff at 2
    floor
    A.1..a.................................A
    #
    A.2..b.............A
    """
  with_plan(text, () => {
    expect run_command("--detours plan --columns 20") == CommandResult {
      stdout: """
        From 10:00 to 10:02, 5.3 of 120 passengers miss their gate.
        Without detours, 5.3 would.
        At the end, 0.000 are waiting to enter, 5.250 are walking and 114.750 are at a gate.

        Wave  Gate  Walk  Closes  All in by  Passengers  Missed  Missed without detours
        UA12  Oslo   5 m  10:02   -                  80     2.0                     2.0
        SQ26  Oslo  14 m  10:02   -                  40     3.3                     3.3

        There are no jams.

        Door opened   Missed  Change  Person-minutes in jams  Missed without detours
        (as planned)     5.3                               0                     5.3
        staff            3.0    -2.3                       0                     3.0

        Door shut     Missed  Change  Person-minutes in jams  Missed without detours
        (as planned)     5.3                               0                     5.3
        near            19.8   +14.5                       0                    19.8

        Peak crowding, with 2 by 2 m to a character
        A1a################A
        A2b······A##########
        {legend}

        Peak crowding with door staff open, with 2 by 2 m to a character
        A1a################A
        A2b      A##########
        {legend}

        Peak crowding with door near shut, with 2 by 2 m to a character
        A1a················A
        A2b······A##########
        {legend}

        """,
    }
  })
}
