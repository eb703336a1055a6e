// Where a want is judged, and what's said if the seat can't see that or the picture leaves it out.
// `on floor` and `on backdrop` are in middles.tests.
import colors
import random
import vectors { vec3 }
import server/scenarios { read_file, run_command, write_file }
import ../command { center_seat, dream, expect_sheet, with_tool }
import ../helpers { typed }
import ../show_file { cue_with, mistake_in, with_basics }

test "a cue's spot is on a costume, a face, scenery or whatever is seen toward a point" {
  (place, label) = each(
    ("on Ann", "Ann's costume"),
    ("face Ann", "Ann's face"),
    ("on backdrop", "backdrop"),
    ("spot -2 0 2", "floor"),
    ("spot 1 1 1.5", "Ann's costume"),
  )
  goal = cue_with("want gold {place}").goals[0]
  expect goal.spot.label == label and goal.wanted == colors.rgb(255, 215, 0)
}

test "a chest that's behind the actor's own head is refused, and so is a face behind her costume" {
  ann = "actor Ann at 0 0 2 wears gray"
  expect mistake_in("cue a want red on Ann\n{ann}\nseat at 0 9 0 aim 0 0 2")
    .starts_with("5: that spot is hidden by Ann's face")
  expect mistake_in("cue a want red face Ann\n{ann}\nseat at 0 0.1 1.7 aim 0 1 2")
    .starts_with("5: that spot is hidden by Ann's costume")
}

test "from the wings, a sleeve stands for the chest" {
  cue = cue_with("want red on Ann\nseat at 9 1 1 aim 1 1 1")
  expect cue.goals[0].spot.label == "Ann's costume"
}

test "a spot at the seat itself is refused" {
  expect mistake_in("cue a want red spot 0 1 1\nseat at 0 1 1 aim 0 1 4")
    == "5: the seat sees nothing at that spot"
}

// The lamp is at the seat, so it lights all that's seen. Two more boxes touch the one in question.
test "a spot at any corner or edge of a box is on a face that's open and lit" (seed: u32) {
  var rng = random.new(seed)
  eye = vec3(F64(rng.below(5) - 2), F64(1 + rng.below(4)), -6.0)
  base = vec3(F64(rng.below(9) - 4) / 2.0, 0.0, 2.0)
  size = vec3(F64(1 + rng.below(20)), F64(1 + rng.below(20)), F64(1 + rng.below(20))) / 10.0
  offsets = [vec3(0.0, 0.0, 0.0), vec3(size.x, 0.0, 0.0), vec3(0.0, size.y, 0.0)]
  var source = "seat at {typed(eye)} aim 0 1 2\nlamp eye at {typed(eye)} aim 0 1 2 beam 170\n"
  for at, offset in offsets {
    source += "box b{at} at {typed(base + offset)} size {typed(size)} fabric gray\n"
  }

  points = List.filled_by(27, at => {
    (across, up, back) = (F64(at % 3 - 1), F64(at / 3 % 3), F64(at / 9 - 1))
    base + vec3(across * size.x, up * size.y, back * size.z) / 2.0
  })

  for point in points { source += "cue a want red spot {typed(point)}\n" }
  entered = with_basics(source)
  for at, cue in entered.cues {
    patch = cue.goals[0].spot.patch
    expect patch.distance < (points[at] - eye).length() + 0.001
    expect entered.steps_at(patch)[1].y > 0.0

    outside = patch.point + patch.normal * 0.001
    for thing in entered.set.things {
      expect outside.max(thing.bounds.low).min(thing.bounds.high) != outside
    }
  }
}

test "a spot on an edge is on the face that's turned upward" {
  goal = cue_with("want red spot {each(-3..=3)} 0 {each(0, 4)}\nseat at -9 3 -9 aim 0 0 0").goals[0]
  expect goal.spot.label == "floor" and goal.spot.patch.normal.y == 1.0
}

test "a spot at a cone's tip is lit, and is on the cone only if that's blunt" (seed: u32) {
  var rng = random.new(seed)
  (width, label) = each((0.5, "backdrop"), (3.0, "tree"))
  (eye, x) = ("{rng.below(3) - 1} {F64(5 + rng.below(20)) / 10.0} -12", rng.below(5) - 2)
  entered = with_basics("""
    seat at {eye} aim 0 1 2
    cone tree at {x} 0 2 size {width} 1 fabric gray
    cue a want red spot {x} 1 2
    """)
  spot = entered.cues[0].goals[0].spot
  expect entered.steps_at(spot.patch)[0].y > 0.0 and spot.label == label
}

test "a revolve that's flush with its platform is seen all over, from any seat" {
  x = F64(each(-7..=7)) / 9.0
  entered = with_basics("""
    box platform at 0 0 2 size 5 0.8 3.5 fabric gray
    column revolve at 0 0.7 2 size 3 0.1 fabric gray
    cue a want red spot {x} 0.8 {2.0 + x}
    {each("", "seat at 0.3 5 -2 aim 0 0.5 2")}
    """)
  expect entered.cues[0].goals[0].spot.label == "revolve"
}

test "a door shows in its wall, and the foot of the backdrop counts as floor" with scenarios {
  play = """
    {center_seat}
    fabric oak 8 10 14 22 34 42 46 48
    box wall at -2 0 3 size 3 3 0.2 fabric muslin
    box door at -2 0 3 size 1 2 0.2 fabric oak
    lamp key at 0 4 -2 aim 0 1 3 beam 120 power 150
    cue Door want #a08060 spot -2 1 2.9
    cue Foot want #808080 spot 2 0 4
    """
  expect_sheet(play, """
    Cue 1: Door
      Levels    key 55
      Wanted    #a08060 on door
      Achieved  #996d3e
      Miss      ΔE 13.2, out of reach

    Cue 2: Foot
      Levels    key 49
      Wanted    #808080 on floor
      Achieved  #80807e
      Miss      ΔE 0.7, reached
    """)
}

const out_of_view = "The spot is outside the picture."

test "a cue says so if the usual seat doesn't take in its spot" with scenarios {
  with_tool(() => {
    write_file("edge.show", "{dream}cue Apron want gray spot 3.9 0 0.1")
    expect run_command("edge.show out -w 16").stdout.count(out_of_view) == 1
  })
}

test "a spot is either ringed, or the sheet and the card both say that it's out of view"
    with scenarios {
  // 3 m away, this seat sees 6 m across and 3.375 m from top to bottom.
  (x, y) = (each(-3.1, -2.9, 0.0, 2.9, 3.1), each(-1.7, -1.6, 0.0, 1.6, 1.7))
  is_in_view = x.abs() < 3.0 and y.abs() < 1.6875
  with_tool(() => {
    write_file(
      "near.show",
      """
        fabric ash 20 20 20 20 20 20 20 20
        stage size 8 4 4 floor ash backdrop ash
        seat at 0 2 1 aim 0 2 4 angle 90
        lamp key at 0 2 -2 aim 0 2 4 beam 120
        cue a want gray spot {x} {2.0 + y} 4
        """,
    )
    expect run_command("near.show out -w 16").stdout.contains(out_of_view) != is_in_view
    drawn = read_file("out/cue-01.svg") else panic("no card")
    expect drawn.contains("<circle") == is_in_view and drawn.contains(out_of_view) != is_in_view
  })
}
