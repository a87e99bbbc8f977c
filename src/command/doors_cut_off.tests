// Doors that are marked `open`, and that some passengers can't do without.
import server/scenarios { CommandResult, read_file, run_command }
import ../main { corridor, legend, with_plan }

test "a door that would cut passengers off gets a warning, and no figures or map" with scenarios {
  text = """
    gate Oslo at A closes 10:03
    gate Rome at B closes 10:03
    wave UA12 at a from 10:00 to 10:02 Oslo=40 Rome=30
    door pier at 1 open
    floor
    a....A..1....B
    """
  with_plan(text, () => {
    expect run_command("plan") == CommandResult {
      stdout: """
        From 10:00 to 10:03, 0 of 70 passengers miss their gate.
        At the end, 0.000 are waiting to enter, 0.000 are walking and 70.000 are at a gate.

        Wave  Gate  Walk  Closes  All in by  Passengers  Missed
        UA12  Oslo   5 m  10:03   10:03              40       0
        UA12  Rome  13 m  10:03   10:03              30       0

        There are no jams.

        Door shut      Missed  Change  Person-minutes in jams
        (as planned)        0                               0
        pier          cut off

        Peak crowding
        a····A··1····B
        {legend}

        """,
      stderr: "hallflow: warning: with door pier shut, gate Rome can't be reached by wave UA12, "
        + "which enters at column 1, row 1\n",
    }
  })
}

test "the table of doors shut is there even if none can be" with scenarios {
  with_plan("door only at 1 open\n{corridor.replace("a..", "a.1")}", () => {
    expect run_command("plan").stdout.cut_text("There are no jams.\n\n").1 == """
      Door shut      Missed  Change  Person-minutes in jams
      (as planned)        0                               0
      only          cut off

      Peak crowding
      a·1····A
      {legend}

      """
  })
}

// Everyone needs the lobby's door, and those for Rome the pier's too. Either lane will do, and the
// shop only leads to a gate that nobody needs.
const needed_doors = """
  gate Oslo at A closes 10:02
  gate Rome at B closes 10:02
  gate idle at C closes 10:02
  wave UA12 at a from 10:00 to 10:02 Oslo=40 Rome=40
  door lobby at 1 open
  door lane1 at 2 open
  door pier at 3 open
  door lane2 at 4 open
  door shop at 5 open
  floor
  a1.2.A3B
  ##.#.###
  ##.4.5C#
  """

const needed_warnings = """
  with door lobby shut, gate Oslo can't be reached by wave UA12, which enters at column 1, row 1
  with door lobby shut, gate Rome can't be reached by wave UA12, which enters at column 1, row 1
  with door pier shut, gate Rome can't be reached by wave UA12, which enters at column 1, row 1

  """

test "a door that passengers can't do without has a row with no figures" with scenarios {
  with_plan(needed_doors, () => {
    expect run_command("plan --detours").stdout.contains("""
      Door shut      Missed  Change  Person-minutes in jams  Missed without detours
      (as planned)      2.6                               0                     2.6
      lobby         cut off
      lane1             3.5    +0.9                       0                     3.5
      pier          cut off
      lane2             2.6       0                       0                     2.6
      shop              2.6       0                       0                     2.6
      """)
  })
}

test "among doors of every kind, each row and map is of its own door" with scenarios {
  text = """
    gate G at A closes 10:02
    gate H at B closes 10:02
    wave W at a from 10:00 to 10:02 G=80
    wave V at b from 10:00 to 10:02 H=40
    door store at 5
    door near at 1 open
    door pier at 2 open
    door staff at 3
    door far at 4 open
    floor
    A.1.a......4.....A5
    #
    B.3.b...2......B
    """
  with_plan(text, () => {
    expect run_command("plan --detours --open store") == CommandResult {
      stdout: """
        From 10:00 to 10:02, 4.0 of 120 passengers miss their gate.
        Without detours, 4.0 would.
        At the end, 0.000 are waiting to enter, 4.000 are walking and 116.000 are at a gate.

        Wave  Gate  Walk  Closes  All in by  Passengers  Missed  Missed without detours
        W     G      4 m  10:02   -                  80     1.5                     1.5
        V     H     11 m  10:02   -                  40     2.5                     2.5

        There are no jams.

        Door opened   Missed  Change  Person-minutes in jams  Missed without detours
        (as planned)     4.0                               0                     4.0
        staff            2.3    -1.8                       0                     2.3

        Door shut      Missed  Change  Person-minutes in jams  Missed without detours
        (as planned)      4.0                               0                     4.0
        near              8.5    +4.5                       0                     8.5
        pier          cut off
        far               4.0       0                       0                     4.0

        Peak crowding
        A·1·a      4     A5
        ###################
        B 3 b···2······B###
        {legend}

        Peak crowding with door staff open
        A·1·a      4     A5
        ###################
        B·3·b   2      B###
        {legend}

        Peak crowding with door near shut
        A 1 a······4·····A5
        ###################
        B 3 b···2······B###
        {legend}

        Peak crowding with door far shut
        A·1·a      4     A5
        ###################
        B 3 b···2······B###
        {legend}

        """,
      stderr: "hallflow: warning: with door pier shut, gate H can't be reached by wave V, "
        + "which enters at column 5, row 3\n",
    }
  })
}

test "each door that can be shut gets a map after the others, in the picture too" with scenarios {
  with_plan(needed_doors.replace("at 5 open", "at 5"), () => {
    output = run_command("plan --at 10:01 --svg maps.svg").stdout
    titles: List<Text> = [
      "Peak crowding",
      "Crowding at 10:01",
      "Peak crowding with door shop open",
      "Peak crowding with door lane1 shut",
      "Peak crowding with door lane2 shut",
    ]
    expect output.lines().filter(line => line.contains("rowding")).map(line => "{line}") == titles
    svg = read_file("maps.svg") else panic("the picture is missing")
    expect svg.split_text("\"bold\">").list()[1..].map(rest => "{rest.cut('<').0}") == titles
  })
}

test "each connection that shutting a door would cut off gets one warning" with scenarios {
  with_plan(needed_doors, () => {
    result = run_command(each("plan", "plan --detours"))
    expect result.exit_code == 0
    expect result.stderr.replace("hallflow: warning: ", "") == needed_warnings
  })
}

test "warnings about shutting a door come before those about closed gates" with scenarios {
  with_plan(needed_doors.replace("A closes 10:02", "A closes 10:00"), () => {
    expect run_command("plan").stderr.replace("hallflow: warning: ", "")
      == "{needed_warnings}gate Oslo closes at 10:00, but wave UA12 only starts at 10:00\n"
  })
}

test "a run that's refused has no warning about shutting a door" with scenarios {
  with_plan(needed_doors.replace("at 3 open", "at 3"), () => {
    expect run_command("plan") == CommandResult {
      exit_code: 1,
      stderr: """
        hallflow: gate Rome can't be reached by wave UA12, which enters at column 1, row 1
        hallflow: --open pier would let everyone through
        hallflow: the run was not started

        """,
    }
  })
}
