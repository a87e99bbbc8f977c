// The printed maps, and the picture that --svg saves.
import server/scenarios { CommandResult, read_file, run_command, start_command, write_file }
import ../main { corridor, map_after, side_door, with_plan }

test "--at maps the crowd at each time, in order" with scenarios {
  with_plan(corridor, () => {
    lines =
      run_command("plan --at 10:05 --at 10:01 --at 10:00").stdout.lines().map(line => "{line}")
    expect lines.filter(line => line.starts_with("Crowding") or line.starts_with("a")) == [
      "a······A",  // The peak.
      "Crowding at 10:00",
      "a      A",
      "Crowding at 10:01",
      "a······A",
      "Crowding at 10:05",
      "a      A",
    ]
  })
}

// The room is all entrance, so every cell of its jam has a mark.
const lounge = """
  gate B1 at A closes 10:05
  wave UA12 at a from 10:00 to 10:00 B1=300
  floor
  aaa###
  aaa..A
  aaa###
  """

test "a mark doesn't hide a jam on the printed map" with scenarios {
  with_plan(lounge, () => {
    expect run_command("plan").stdout.contains(" 9 m²          5.0 ")
    expect map_after(run_command("plan").stdout, "Peak crowding\n") == "███###\n███░░A\n███###\n"
    expect map_after(run_command("plan --columns 2").stdout, "to a character\n") == "█A\n"
  })
}

// On a floor this wide, the entrance's disc is 10 m across.
test "a mark doesn't hide a jam in the picture" with scenarios {
  with_plan(lounge.replace("..A", "..A{"#".repeat(594)}"), () => {
    _ = run_command("plan --svg maps.svg")
    svg = read_file("maps.svg") else panic("the picture is missing")
    over_the_marks = svg.split_text("<circle").last() else panic("there are marks")
    expect over_the_marks.contains("fill='#97122b'")
  })
}

// People are counted at the end of a tick, when they've left the entrance or gone through the gate.
test "the picture shades the cells that people use, and leaves the walls" with scenarios {
  with_plan("{corridor}#..", () => {
    _ = run_command("plan --svg maps.svg")
    svg = read_file("maps.svg") else panic("the picture is missing")
    expect svg.contains("fill='#ffffff' d='M0 0H1v1H0zM7 0H8v1H7zM9 0H11v1H9z'")
    expect svg.contains("fill='#bcd9ec' d='M1 0H7v1H1z'")
  })
}

test "--svg draws each map, with names and marks escaped" with scenarios {
  with_plan(side_door.replace("closet", "<b>&").replace("a.", "&.").replace("at a", "at &"), () => {
    expect run_command("plan --svg maps.svg") == run_command("plan")
    svg = read_file("maps.svg") else panic("the picture is missing")
    expect svg.count(">Peak crowding") == 3
    expect svg.contains("door &lt;b&gt;&amp; open") and svg.contains(">&amp;</text>")
  })
}

test "the picture has no character that XML forbids" with scenarios {
  with_plan("door side\u{ffff} at \u{fffe}\n{corridor}\u{fffe}", () => {
    expect run_command("plan --svg maps.svg").exit_code == 0
    svg = read_file("maps.svg") else panic("the picture is missing")
    expect svg.char_list().count(c => c is '\u{fffe}' | '\u{ffff}') == 0
  })
}

test "the picture never replaces the plan, and one that can't be saved exits with 3"
    with scenarios {
  with_plan(corridor, () => {
    expect run_command("plan --svg ./plan")
      == CommandResult { exit_code: 2, stderr: "hallflow: --svg names the plan itself\n" }
    expect read_file("plan") == corridor
    expect run_command("plan --svg missing/maps.svg").exit_code == 3
  })
}

test "if the report's reader stops early, the picture is still replaced, and it exits with 3"
    with scenarios {
  with_plan(corridor, () => {
    write_file("maps.svg", "the picture of an earlier plan")
    command = start_command("plan --svg maps.svg")
    command.close_output()
    exit_code = command.wait_for_exit(1m)
    expect read_file("maps.svg")?.starts_with("<svg ") == true
    expect exit_code == 3
  })
}
