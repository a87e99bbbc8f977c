// The report's totals, and its tables of connections and jams.
import server/scenarios { CommandResult, run_command }
import ../main { corridor, legend, two_flights, with_plan }

// The corridor passes 80 people a minute, and the walk takes the first 6 ticks of the 160.
test "the report says who misses their gate" with scenarios {
  with_plan(corridor.replace("10:05", "10:02").replace("=20", "=200"), () => {
    expect run_command("plan") == CommandResult {
      stdout: """
        From 10:00 to 10:02, 46.0 of 200 passengers miss their gate.
        At the end, 40.000 are waiting to enter, 6.000 are walking and 154.000 are at a gate.

        Wave  Gate  Walk  Closes  All in by  Passengers  Missed
        UA12  B1     7 m  10:02   -                 200    46.0

        There are no jams.

        Up to 120.0 queue to enter at a.

        Peak crowding
        a░░░░░░A
        {legend}

        """,
    }
  })
}

test "each connection, jam and door has its own line, and the totals add them up" with scenarios {
  with_plan(two_flights, () => {
    expect run_command("plan").stdout.cut_text("\nPeak crowding").0 == """
      From 10:00 to 10:04, 113.2 of 500 passengers miss their gate.
      At the end, 0.054 are waiting to enter, 68.061 are walking and 431.885 are at a gate.

      Wave   Gate  Walk  Closes  All in by  Passengers  Missed
      late   G2    10 m  10:04   -                 300    68.1
      early  G1     6 m  10:02   10:03             200    45.0

      Jam at           From   Until   Area  Peak per m²  Person-minutes
      column 3, row 6  10:01  10:04  15 m²          4.7           168.5
      column 3, row 2  10:00  10:03   9 m²          4.4            71.4

      Up to 297.0 queue to enter at b.

      Door opened   Missed  Change  Person-minutes in jams
      (as planned)   113.2                           240.0
      upper           68.1   -45.0                   168.5
      lower          113.0    -0.1                   372.2

      """
  })
}

const funnel = """
  gate B1 at A closes 10:05
  wave UA12 at a from 10:00 to 10:01 B1=200
  floor
  a...####
  a......A
  a...####
  """

// The whole room fills, worst at its way out, and 200 people take 2.5 minutes to leave it.
test "the report says where people jam" with scenarios {
  with_plan(funnel, () => {
    expect run_command("plan").stdout.contains("""
      Jam at           From   Until   Area  Peak per m²  Person-minutes
      column 4, row 2  10:00  10:03  12 m²          4.4            89.7
      """)
  })
}

test "jams in one place at different times are listed as one" with scenarios {
  text = """
    gate G at A closes 10:30
    wave early at a from 10:00 to 10:00 G=150
    wave late at a from 10:20 to 10:20 G=150
    floor
    aa...A
    """
  with_plan(text, () => {
    expect run_command("plan") == CommandResult {
      stdout: """
        From 10:00 to 10:30, 0 of 300 passengers miss their gate.
        At the end, 0.000 are waiting to enter, 0.000 are walking and 300.000 are at a gate.

        Wave   Gate  Walk  Closes  All in by  Passengers  Missed
        early  G      5 m  10:30   10:02             150       0
        late   G      5 m  10:30   10:22             150       0

        Jam at           From   Until  Area  Peak per m²  Person-minutes
        column 1, row 1  10:00  10:22  2 m²          3.3            21.0

        Peak crowding
        ▓▒░░░A
        {legend}

        """,
    }
  })
}

test "beyond ten jams, the rest are counted" with scenarios {
  rooms = "a...####\na......A\na...####\n########\n".repeat(12)
  with_plan(corridor.replace("=20", "=2400").replace("a......A", rooms), () => {
    output = run_command("plan").stdout
    expect output.count("\ncolumn ") == 10 and output.contains("\nand 2 smaller jams\n")
  })
}

test "of eleven jams that are alike, ten are listed and one is counted" with scenarios {
  text = """
    gate G at A closes 10:03
    wave W at a from 10:00 to 10:00 G=1100
    floor
    {"aa.A\n#\n".repeat(10)}aa.A
    """
  with_plan(text, () => {
    expect run_command("plan") == CommandResult {
      stdout: """
        From 10:00 to 10:03, 0 of 1100 passengers miss their gate.
        At the end, 0.000 are waiting to enter, 0.000 are walking and 1100.000 are at a gate.

        Wave  Gate  Walk  Closes  All in by  Passengers  Missed
        W     G      3 m  10:03   10:02            1100       0

        Jam at            From   Until  Area  Peak per m²  Person-minutes
        column 1, row 17  10:00  10:02  2 m²          3.3             6.8
        column 1, row 19  10:00  10:02  2 m²          3.3             6.8
        column 1, row 21  10:00  10:02  2 m²          3.3             6.8
        column 1, row 15  10:00  10:02  2 m²          3.3             6.8
        column 1, row 13  10:00  10:02  2 m²          3.3             6.8
        column 1, row 11  10:00  10:02  2 m²          3.3             6.8
        column 1, row 9   10:00  10:02  2 m²          3.3             6.8
        column 1, row 7   10:00  10:02  2 m²          3.3             6.8
        column 1, row 5   10:00  10:02  2 m²          3.3             6.8
        column 1, row 3   10:00  10:02  2 m²          3.3             6.8
        and 1 smaller jam

        Peak crowding
        {"▓▒░A\n####\n".repeat(10)}▓▒░A
        {legend}

        """,
    }
  })
}
