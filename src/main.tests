// These tests run the real main on a simulated machine. Those in command/ do too, with a file for
// each subject, and share the helpers and plans here.
import server/scenarios { CommandResult, run_command }

// Runs a test's commands on a machine that has this text in the file "plan".
pub fn with_plan(text: Str, scene: fn()) {
  scenarios.run(main, autostart: false, files: [("plan", text)], scene)
}

// The line under every printed map.
pub const legend = "People per m², at least:  · 0.1  ░ 1  ▒ 2  ▓ 3  █ 4"

pub fn map_after(output: Str, title: Str) -> Text {
  rest = output.cut_text(title).1 else panic("there's no such map")
  rest.cut_text("People per").0
}

pub const corridor = """
  gate B1 at A closes 10:05
  wave UA12 at a from 10:00 to 10:01 B1=20
  floor
  a......A
  """

// The long way takes 41 of the wave's 80 ticks, and the side door 4. The closet leads nowhere.
pub const side_door = """
  gate B1 at A closes 10:01
  wave UA12 at a from 10:00 to 10:01 B1=40
  door closet at 1
  door side at 2
  floor
  a...................
  2####1#############.
  .#.......##########.
  .##################.
  A...................
  """

// Each flight has a gap of one meter, which passes a person a tick once the first have crossed the
// floor. So 155 of the early flight are in by 10:02, and about 232 of the late one by 10:04.
pub const two_flights = """
  gate G2 at B closes 10:04
  gate G1 at A closes 10:02
  wave late at b from 10:01 to 10:01 G2=300
  wave early at a from 10:00 to 10:00 G1=200
  door upper at 1
  door lower at 2
  floor
  a..1..A
  a.....A
  a..1..A
  #######
  b...2...##
  b........B
  ....2...##
  b...2...##
  """

test "a bad option exits with 2" with scenarios {
  with_plan(corridor, () => {
    expect run_command("plan --at 10:06") == CommandResult {
      exit_code: 2,
      stderr: "hallflow: --at 10:06 is outside the run, which is from 10:00 to 10:05\n",
    }

    expect run_command("plan --at noon").stderr
      == "hallflow: --at noon isn't a time such as 09:30\n"
    expect run_command("plan --open side").stderr == "hallflow: the plan has no door named side\n"
    expect run_command("plan --columns 0").exit_code == 2
  })
}

test "a plan that's missing or wrong exits with 2" with scenarios {
  with_plan(corridor.replace("B1=", "B2="), () => {
    expect run_command("x")
      == CommandResult { exit_code: 2, stderr: "hallflow: \"x\": no such file or folder\n" }
    expect run_command("plan")
      == CommandResult { exit_code: 2, stderr: "hallflow: line 2: there's no gate named B2\n" }
  })
}
