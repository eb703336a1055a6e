// A cue's wanted colors and their weights: how they're read, and what the sheet says of them.
import server/scenarios { CommandResult }
import ../command { center_seat, expect_refusal, expect_sheet, pools_and_exit, run_play, with_tool }
import ../show_file { cue_with, mistake_in }

test "a wanted color that's beyond a screen is clipped" {
  expect "{cue_with(`want "lab(50 -100 0)" on Ann`).goals[0].wanted}" == "#009774"
}

test "a spot or a weight belongs to the nearest want before it" {
  cue = cue_with(
    "lock key 3 want red weight 7 on Ann want lime within 4 face Ann want blue on floor weight 2"
  )
  expect cue.goals.map(goal => "{goal.wanted} {goal.spot.label} {goal.weight}")
    == ["#ff0000 Ann's costume 7", "#00ff00 Ann's face 1", "#0000ff floor 2"]
  expect cue_with("weight 7 on Ann want red").goals == cue.goals[..1]
}

test "a mistake among the wants is refused on the line of the word that's wrong" {
  (red, tan) = ("want red on floor", "want tan on floor")
  one_spot = "6: 'want' needs just one of 'on', 'face' and 'spot'"
  expect mistake_in("cue a {red}\n want blue\n {each("", tan, "on floor on floor")}") == one_spot
  expect mistake_in("cue a\n on floor\n want red {tan}")
    == "6: with several wants, 'on' has to come after its own 'want'"
  expect mistake_in("cue a\n {each("weight 2", "face Ann", "spot 0 0 1")}\n {red} {tan}")
    .starts_with("6: with several wants")
  expect mistake_in("cue a\n weight 2\n weight 3") == "6: 'weight' needs a 'want'"
  expect mistake_in("cue a weight 2 {red}\n weight 2") == "6: 'weight' is given twice"
  expect mistake_in("cue a {red} weight 2\n weight 2\n {tan}") == "6: 'weight' is given twice"
}

test "each of several wants needs a spot" with scenarios {
  play = """
    {center_seat}
    {pools_and_exit}
    cue One
      want #c0c0c0 spot -2 2 4
      want #808080
      want #404040 spot 2 2 4
    """
  expect_refusal(play, 11)
}

test "a weight can't be 0" with scenarios {
  play = """
    {center_seat}
    {pools_and_exit}
    cue One
      want #c0c0c0 spot -2 2 4
      weight 0
      want #808080 spot 2 2 4
    """
  expect_refusal(play, 11)
}

test "named colors are sought on round scenery, with a bulb and stacked filters" with scenarios {
  play = """
    {center_seat}
    bulb tungsten 20 30 42 55 68 80 91 100
    ball moon at -2 1 2 size 1 fabric muslin
    column post at 0 0 2 size 0.6 3 fabric muslin
    cone tree at 2 0 2 size 1.2 2 fabric muslin
    lamp warm at -2 3 -3 aim 0 1 2 beam 100 power 150 bulb tungsten
    lamp deep at 2 3 -3 aim 0 1 2 beam 100 power 200 filter steel filter steel
    cue Moon want tan on moon
    cue Post want gray on post
    cue Tree want forestgreen on tree
    """
  expect_sheet(play, """
    Cue 1: Moon
      Levels    warm 39, deep 12
      Wanted    #d2b48c on moon
      Achieved  #d6b28c
      Miss      ΔE 2.3, out of reach

    Cue 2: Post
      Levels    warm 20, deep 14
      Wanted    #808080 on post
      Achieved  #877a7e
      Miss      ΔE 5.6, out of reach

    Cue 3: Tree
      Levels    warm 36, deep 0
      Wanted    #228b22 on tree
      Achieved  #977a50
      Miss      ΔE 58.1, out of reach
    """)
}

test "an achieved color that's beyond a screen is marked, and its miss is the true one"
    with scenarios {
  play = """
    {center_seat}
    lamp glare at 0 2 -2 aim 0 2 4 beam 60 power 400 range 50 100
    cue Noon want #ffffff on backdrop
    """
  due = """
    Cue 1: Noon
      Levels    glare 50
      Wanted    #ffffff on backdrop
      Achieved  #ffffff (beyond a screen)
      Miss      ΔE 22.5, out of reach
    """
  with_tool(() => {
    expect run_play(play, options: "-w 16 -f ppm")
      == CommandResult { exit_code: 0, stdout: "{due}\n" }
  })
}

test "one cue lights a face and the sky, and a lamp that lights neither rests" with scenarios {
  play = """
    {center_seat}
    full 20
    actor Ann at -2 0 1 wears muslin
    lamp warm at -4 3 -3 aim -2 1.5 1 beam 80 power 200 filter amber range 2 20
    lamp cool at 0 3 -3 aim -2 1.5 1 beam 30 power 200 filter steel level 4
    lamp sky at 1 4 0 aim 0 2 4 beam 50 power 70 filter steel
    lamp door at 3 4 1 aim 3 0 1 beam 20 level 7
    cue Morning
      want #deae90 face Ann
      want #adb2c0 on backdrop
    cue Held
      want #deae90 face Ann
      want #adb2c0 on backdrop
      lock sky 3
    """
  expect_sheet(play, """
    Cue 1: Morning
      Levels    warm 9, cool 12, sky 16, door 7
      Wanted    #deae90 on Ann's face
      Achieved  #deae90
      Miss      ΔE 0.2, reached
      Wanted    #adb2c0 on backdrop
      Achieved  #adb2c0
      Miss      ΔE 0.3, reached
      Total     ΔE 0.5

    Cue 2: Held
      Levels    warm 9, cool 12, sky 3 (locked), door 7
      Wanted    #deae90 on Ann's face
      Achieved  #deae90
      Miss      ΔE 0.2, reached
      Wanted    #adb2c0 on backdrop
      Achieved  #a9895a
      Miss      ΔE 40.0, out of reach
      Total     ΔE 40.2
    """)
}

test "the heavier want wins, and the other is traded off" with scenarios {
  play = """
    {center_seat}
    lamp warm at -1 2 -2 aim 0 2 4 beam 90 power 120 filter amber
    lamp cool at 1 2 -2 aim 0 2 4 beam 90 power 120 filter steel
    cue Left
      want #e1b15f spot -2 2 4 weight 3
      want #83a0c2 spot 2 2 4
    cue Right
      want #e1b15f spot -2 2 4
      want #83a0c2 weight 5 spot 2 2 4
      want #20c040 on backdrop
    """
  expect_sheet(play, """
    Cue 1: Left
      Levels    warm 70, cool 20
      Wanted    #e1b15f on backdrop
      Achieved  #e1b15f
      Miss      ΔE 0.4, reached
      Wanted    #83a0c2 on backdrop
      Achieved  #c6a16c
      Miss      ΔE 54.2, traded off
      Total     ΔE 55.4

    Cue 2: Right
      Levels    warm 25, cool 75
      Wanted    #e1b15f on backdrop
      Achieved  #929aaa
      Miss      ΔE 59.0, traded off
      Wanted    #83a0c2 on backdrop
      Achieved  #83a0c2
      Miss      ΔE 0.4, reached
      Wanted    #20c040 on backdrop
      Achieved  #93a8c2
      Miss      ΔE 92.5, out of reach
      Total     ΔE 153.4
    """)
}

test "each want has its own note, and a name means the nearest earlier cue" with scenarios {
  play = """
    seat at 0 2 -12 aim 2 2 4 angle 10
    {pools_and_exit}
    cue Look lock left 90
    cue Look want #c0c0c0 spot -2 2 4 want #808080 spot 2 2 4 weight 2
    cue Look from Look
    cue Alone spot 2 2 4 weight 4 want #ffffff
    """
  expect_sheet(play, """
    Cue 1: Look
      Levels    left 90 (locked), right 20, exit 5 (locked)

    Cue 2: Look
      Levels    left 62, right 25, exit 5 (locked)
      Wanted    #c0c0c0 on backdrop
      Achieved  #c0c0be
      Miss      ΔE 1.0, reached
      Note      The spot is outside the picture. Another 'seat' could show it.
      Wanted    #808080 on backdrop
      Achieved  #7f7f7e
      Miss      ΔE 0.8, reached
      Total     ΔE 2.6

    Cue 3: Look
      Levels    left 62, right 25, exit 5 (locked)
      From      Cue 2: Look

    Cue 4: Alone
      Levels    left 10, right 100, exit 5 (locked)
      Wanted    #ffffff on backdrop
      Achieved  #edeeeb
      Miss      ΔE 6.2, out of reach
    """)
}
