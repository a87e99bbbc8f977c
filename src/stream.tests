import ./plan_file
import ./route

// The kinds of way from `a` and from `b` to the gate at `A`.
fn approaches_on(grid: Str) -> List<Approach> {
  routes = route.to_each_gate(plan_file.parse("""
    gate B1 at A closes 10:05
    wave one at a from 10:00 to 10:01 B1=20
    wave two at b from 10:00 to 10:01 B1=20
    floor
    {grid}
    """))
  routes.stream_of.map(stream => routes.streams[stream].approach)
}

test "a way is straight if all of its entrance faces the gate, and isn't end on to it" {
  expect approaches_on("aa.b\n....\nAA..") == [:straight, :narrow]
  expect approaches_on("aabb\n....\nAAA.") == [:straight, :narrow]
  expect approaches_on("aabb\n.#..\nAAAA") == [:narrow, :straight]
  expect approaches_on("aa..A..b") == [:narrow, :straight]
}

// A hall with a gap in a wall halfway, where `a` has 10 cells and `b` has one.
fn hall_with(gap: Size, length: Size) -> Text {
  half = "{".".repeat(14)}\n".repeat(length / 2)
  "{"a".repeat(10)}b\n{half}{".".repeat(gap)}\n{half}AA"
}

test "a way is wide if it has 10 m all along, unless it's a short walk from a narrow entrance" {
  expect approaches_on(hall_with(gap: 10, length: 30)) == [:wide, :wide]
  expect approaches_on(hall_with(gap: 9, length: 30)) == [:narrow, :narrow]
  expect approaches_on(hall_with(gap: 14, length: 16)) == [:wide, :narrow]
}
