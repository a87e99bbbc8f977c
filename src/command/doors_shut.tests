// The table and maps of doors shut. They're tried on open floors, and in straight passages,
// where the figures don't depend on how people steer.
import server/scenarios { CommandResult, run_command }
import ../main { legend, with_plan }

test "a table and maps show what shutting each lane would cost" with scenarios {
  text = """
    gate Oslo at A closes 10:03
    wave UA12 at a from 10:00 to 10:02 Oslo=280
    door lane1 at 1 open
    door lane2 at 2 open
    floor
    ..aaaaa..
    .........
    .........
    .........
    ###1#2###
    .........
    ..AAAAA..
    """
  with_plan(text, () => {
    expect run_command("plan") == CommandResult {
      stdout: """
        From 10:00 to 10:03, 0 of 280 passengers miss their gate.
        At the end, 0.000 are waiting to enter, 0.000 are walking and 280.000 are at a gate.

        Wave  Gate  Walk  Closes  All in by  Passengers  Missed
        UA12  Oslo   6 m  10:03   10:03             280       0

        Jam at           From   Until  Area  Peak per m²  Person-minutes
        column 6, row 4  10:00  10:03  2 m²          2.9             9.8

        Door shut     Missed  Change  Person-minutes in jams
        (as planned)       0                             9.8
        lane1           45.1   +45.1                   193.8
        lane2           45.1   +45.1                   195.3

        Peak crowding
          aaaaa
          ·····
           ·░░·
           ·▒▒░
        ###1#2###
           · ░
          AAAAA
        {legend}

        Peak crowding with door lane1 shut
          ▓███▓▒
          ▓█████░
          ███████
          ███▓███
        ###1#2###
             ░
          AAAAA
        {legend}

        Peak crowding with door lane2 shut
         ▒▓███▓
        ░█████▓
        ███████
        ███▓███
        ###1#2###
           ░
          AAAAA
        {legend}

        """,
    }
  })
}

test "in a passage, a table and maps show what shutting each lane would cost" with scenarios {
  text = """
    gate Oslo at A closes 10:03
    wave UA12 at a from 10:00 to 10:02 Oslo=280
    door lane1 at 1 open
    door lane2 at 2 open
    floor
    A..1.aa.2..A
    """
  with_plan(text, () => {
    expect run_command("plan") == CommandResult {
      stdout: """
        From 10:00 to 10:03, 0 of 280 passengers miss their gate.
        At the end, 0.000 are waiting to enter, 0.000 are walking and 280.000 are at a gate.

        Wave  Gate  Walk  Closes  All in by  Passengers  Missed
        UA12  Oslo   5 m  10:03   10:03             280       0

        There are no jams.

        Door shut     Missed  Change  Person-minutes in jams
        (as planned)       0                               0
        lane1           44.1   +44.1                    17.6
        lane2           44.1   +44.1                    17.6

        Peak crowding
        A··1·aa·2··A
        {legend}

        Peak crowding with door lane1 shut
        A  1 ▓▒░2░░A
        {legend}

        Peak crowding with door lane2 shut
        A░░1░▒▓ 2  A
        {legend}

        """,
    }
  })
}

test "in a passage, shutting one of two ways out of an entrance jams it" with scenarios {
  text = """
    gate G at A closes 10:04
    wave W at a from 10:00 to 10:03 G=480
    door lane at 1 open
    floor
    A..1.aa....A
    """
  with_plan(text, () => {
    expect run_command("plan") == CommandResult {
      stdout: """
        From 10:00 to 10:04, 0 of 480 passengers miss their gate.
        At the end, 0.000 are waiting to enter, 0.000 are walking and 480.000 are at a gate.

        Wave  Gate  Walk  Closes  All in by  Passengers  Missed
        W     G      5 m  10:04   10:04             480       0

        There are no jams.

        Door shut     Missed  Change  Person-minutes in jams
        (as planned)       0                               0
        lane           164.0  +164.0                    23.6

        Peak crowding
        A░░1░aa░░░░A
        {legend}

        Peak crowding with door lane shut
        A  1 ▓▒░░░░A
        {legend}

        """,
    }
  })
}

test "the doors shut come after the doors opened, in the plan's order" with scenarios {
  text = """
    gate Oslo at A closes 10:02
    gate Rome at B closes 10:04
    wave UA12 at a from 10:00 to 10:02 Oslo=60 Rome=40
    door west at 3 open  // Staffed all day.
    door staff at 2
    door east at 1 open
    floor
    aa......................
    ........................
    #3#########2##########1#
    ........................
    AA.........BB...........
    """
  with_plan(text, () => {
    expect run_command("plan") == CommandResult {
      stdout: """
        From 10:00 to 10:04, 1.2 of 100 passengers miss their gate.
        At the end, 0.000 are waiting to enter, 0.000 are walking and 100.000 are at a gate.

        Wave  Gate  Walk  Closes  All in by  Passengers  Missed
        UA12  Oslo   4 m  10:02   10:03              60     1.2
        UA12  Rome  13 m  10:04   10:03              40       0

        There are no jams.

        Door opened   Missed  Change  Person-minutes in jams
        (as planned)     1.2                               0
        staff            1.2    <0.1                       0

        Door shut     Missed  Change  Person-minutes in jams
        (as planned)     1.2                               0
        west            16.2   +15.0                       0
        east             1.1    <0.1                       0

        Peak crowding
        aa
        ··
        #3#########2##########1#
         ··········
        AA        ·BB
        {legend}

        Peak crowding with door staff open
        aa
        ··
        #3#########2##########1#
         ·········
        AA       ··BB
        {legend}

        Peak crowding with door west shut
        aa····················
            ···················
        #3#########2##########1#
          ·····················
        AA·········BB·········
        {legend}

        Peak crowding with door east shut
        aa
        ··
        #3#########2##########1#
         ··········
        AA        ·BB
        {legend}

        """,
    }
  })
}

test "in a passage, the doors shut come after the doors opened" with scenarios {
  text = """
    gate Oslo at A closes 10:02
    gate Rome at B closes 10:04
    wave UA12 at a from 10:00 to 10:02 Oslo=60 Rome=40
    wave SQ26 at b from 10:00 to 10:02 Oslo=40
    door west at 3 open  // Staffed all day.
    door staff at 2
    door east at 1 open
    floor
    BA.3..a...............1..AB
    #
    A.2.b.....................A
    """
  with_plan(text, () => {
    expect run_command("plan") == CommandResult {
      stdout: """
        From 10:00 to 10:04, 6.8 of 140 passengers miss their gate.
        At the end, 0.000 are waiting to enter, 0.000 are walking and 140.000 are at a gate.

        Wave  Gate  Walk  Closes  All in by  Passengers  Missed
        UA12  Oslo   5 m  10:02   10:03              60     1.5
        UA12  Rome   6 m  10:04   10:03              40       0
        SQ26  Oslo  22 m  10:02   10:03              40     5.3

        There are no jams.

        Door opened   Missed  Change  Person-minutes in jams
        (as planned)     6.8                               0
        staff            2.3    -4.5                       0

        Door shut     Missed  Change  Person-minutes in jams
        (as planned)     6.8                               0
        west            12.0    +5.3                       0
        east             6.8       0                       0

        Peak crowding
        BA·3··a               1  AB
        ###########################
        A 2 b·····················A
        {legend}

        Peak crowding with door staff open
        BA·3··a               1  AB
        ###########################
        A·2·b                     A
        {legend}

        Peak crowding with door west shut
        BA 3  a···············1··AB
        ###########################
        A 2 b·····················A
        {legend}

        Peak crowding with door east shut
        BA·3··a               1  AB
        ###########################
        A 2 b·····················A
        {legend}

        """,
    }
  })
}

test "the change is negative where shutting a door helps" with scenarios {
  text = """
    gate Oslo at A closes 10:03
    wave UA12 at a from 10:00 to 10:02 Oslo=340
    door short at 1 open
    floor
    aaaa......
    ..........
    ..........
    #1####....
    ..........
    AAAA......
    """
  with_plan(text, () => {
    expect run_command("plan") == CommandResult {
      stdout: """
        From 10:00 to 10:03, 104.0 of 340 passengers miss their gate.
        At the end, 54.088 are waiting to enter, 49.936 are walking and 235.976 are at a gate.

        Wave  Gate  Walk  Closes  All in by  Passengers  Missed
        UA12  Oslo   6 m  10:03   -                 340   104.0

        Jam at           From   Until   Area  Peak per m²  Person-minutes
        column 1, row 1  10:00  10:03  12 m²          4.5           129.1

        Door shut     Missed  Change  Person-minutes in jams
        (as planned)   104.0                           129.1
        short              0  -104.0                    47.9

        Peak crowding
        ███▒
        ▓██▓
        ▓▓██
        #1####
         ░
        AAAA
        {legend}

        Peak crowding with door short shut
        aaaa···
         ··░▒▒░░
           ·▓▓▓▒░
        #1####▓▓░·
            ··▒▓▓·
        AAAA░░▒█▓
        {legend}

        """,
    }
  })
}

test "in a passage, the change is negative where shutting a door helps" with scenarios {
  text = """
    gate Oslo at A closes 10:03
    gate Rome at B closes 10:03
    wave UA12 at b from 10:00 to 10:02 Oslo=150
    wave SQ26 at a from 10:00 to 10:02 Rome=150
    door short at 1 open
    floor
    A1B.a.b..............A
    """
  with_plan(text, () => {
    expect run_command("plan") == CommandResult {
      stdout: """
        From 10:00 to 10:03, 62.0 of 300 passengers miss their gate.
        At the end, 50.850 are waiting to enter, 11.134 are walking and 238.016 are at a gate.

        Wave  Gate  Walk  Closes  All in by  Passengers  Missed
        UA12  Oslo   6 m  10:03   -                 150    48.9
        SQ26  Rome   2 m  10:03   -                 150    13.1

        Jam at           From   Until  Area  Peak per m²  Person-minutes
        column 6, row 1  10:00  10:03  3 m²          3.3            26.9

        Door shut     Missed  Change  Person-minutes in jams
        (as planned)    62.0                            26.9
        short              0   -62.0                       0

        Peak crowding
        A1B░▒▓▓              A
        {legend}

        Peak crowding with door short shut
        A1B·a b··············A
        {legend}

        """,
    }
  })
}

test "with --detours, the table of doors shut has the figures without them too" with scenarios {
  text = """
    gate Oslo at A closes 10:02
    wave UA12 at a from 10:00 to 10:02 Oslo=80
    door near at 1 open
    door staff at 2
    floor
    aa......................................
    ........................................
    #########1#########2##################..
    ........................................
    AA......................................
    """
  with_plan(text, () => {
    expect run_command("--detours plan --columns 20") == CommandResult {
      stdout: """
        From 10:00 to 10:02, 8.4 of 80 passengers miss their gate.
        Without detours, 8.4 would.
        At the end, 0.000 are waiting to enter, 8.366 are walking and 71.634 are at a gate.

        Wave  Gate  Walk  Closes  All in by  Passengers  Missed  Missed without detours
        UA12  Oslo  18 m  10:02   -                  80     8.4                     8.4

        There are no jams.

        Door opened   Missed  Change  Person-minutes in jams  Missed without detours
        (as planned)     8.4                               0                     8.4
        staff            8.3    <0.1                       0                     8.3

        Door shut     Missed  Change  Person-minutes in jams  Missed without detours
        (as planned)     8.4                               0                     8.4
        near            37.8   +29.4                       0                    37.8

        Peak crowding, with 2 by 2 m to a character
        a····
        #···1####2#########
        A···
        {legend}

        Peak crowding with door staff open, with 2 by 2 m to a character
        a····
        #···1####2#########
        A···
        {legend}

        Peak crowding with door near shut, with 2 by 2 m to a character
        a···················
        #···1····2··········
        A··················
        {legend}

        """,
    }
  })
}

test "in a passage, the table of doors shut has the figures without detours too" with scenarios {
  text = """
    gate Oslo at A closes 10:02
    wave UA12 at a from 10:00 to 10:02 Oslo=80
    wave SQ26 at b from 10:00 to 10:02 Oslo=40
    door near at 1 open
    door staff at 2
    floor
    A.1..a.................................A
    #
    A.2..b.............A
    """
  with_plan(text, () => {
    expect run_command("--detours plan --columns 20") == CommandResult {
      stdout: """
        From 10:00 to 10:02, 5.3 of 120 passengers miss their gate.
        Without detours, 5.3 would.
        At the end, 0.000 are waiting to enter, 5.250 are walking and 114.750 are at a gate.

        Wave  Gate  Walk  Closes  All in by  Passengers  Missed  Missed without detours
        UA12  Oslo   5 m  10:02   -                  80     2.0                     2.0
        SQ26  Oslo  14 m  10:02   -                  40     3.3                     3.3

        There are no jams.

        Door opened   Missed  Change  Person-minutes in jams  Missed without detours
        (as planned)     5.3                               0                     5.3
        staff            3.0    -2.3                       0                     3.0

        Door shut     Missed  Change  Person-minutes in jams  Missed without detours
        (as planned)     5.3                               0                     5.3
        near            19.8   +14.5                       0                    19.8

        Peak crowding, with 2 by 2 m to a character
        A1a################A
        A2b······A##########
        {legend}

        Peak crowding with door staff open, with 2 by 2 m to a character
        A1a################A
        A2b      A##########
        {legend}

        Peak crowding with door near shut, with 2 by 2 m to a character
        A1a················A
        A2b······A##########
        {legend}

        """,
    }
  })
}
