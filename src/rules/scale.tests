// A cue's `scale`: how it's read, what it does to the levels, and what it leaves alone.
import server/scenarios { read_file }
import ../command { center_seat, expect_refusal, expect_sheet, pools_and_door, with_tool }
import ../show { Cue }
import ../show_file { cue_with, mistake_in, with_basics }
import ../wall { Wall }
import ./model { levels_in, sheet_of }

test "a scale may go anywhere in a cue" {
  phrases = ["want red", "on Ann", "weight 2", "want tan", "face Ann", "lock key 3", "within 4"]
  at = each(0..=phrases.size)
  cue = cue_with("{phrases[..at].join(" ")} scale 50 {phrases[at..].join(" ")}")
  expect cue == Cue { ..cue_with(phrases.join(" ")), scale: 50 }
}

test "'scale' can still be a name" {
  cues = with_basics("""
    lamp scale at 0 4 0 aim 0 0 0 beam 9
    cue scale lock scale 50
    cue b from scale
    """).cues
  expect cues.all(cue => cue.scale is none) and cues[0].locks[0].level == 50 and cues[1].from == 0
}

test "a second scale, or a bad number, is refused on the line of the word that's wrong" {
  expect mistake_in("cue a scale 50\n scale\n 50") == "6: 'scale' is given twice"
  expect mistake_in("cue a scale\n 201") == "6: scale needs a whole number from 0 to 200, not 201"

  missing = "6: PERCENT is missing or wrong. Write: scale PERCENT"
  expect mistake_in("cue a scale\n {each("half", "50%")}") == missing
  expect mistake_in("cue a\n scale\n {each("", "within 3")}") == missing
}

test "a bad or second scale is refused on its line" with scenarios {
  (cues, line) = each(
    ("cue One\ncue Two from One\n  scale 201", 11),
    ("cue One\n  scale 12.5", 10),
    ("cue One\n  scale 50\n  within 5\n  scale 50", 12),
  )
  expect_refusal("{center_seat}\n{pools_and_door}\n{cues}", line)
}

test "a scale rounds each lamp's own level, and is on the sheet even if it's 100" with scenarios {
  play = """
    {center_seat}
    {pools_and_door}
    cue Half scale 50
    cue Most scale 70
    cue Less scale 49
    cue Same scale 100
    cue Double scale 200
    cue Plain
    """
  expect_sheet(play, """
    Cue 1: Half
      Levels    left 23, right 10, door 1
      Scale     50%

    Cue 2: Most
      Levels    left 32, right 14, door 1
      Scale     70%

    Cue 3: Less
      Levels    left 22, right 10, door 0
      Scale     49%

    Cue 4: Same
      Levels    left 45, right 20, door 1
      Scale     100%

    Cue 5: Double
      Levels    left 90, right 40, door 2
      Scale     200%

    Cue 6: Plain
      Levels    left 45, right 20, door 1
    """)
}

test "a scale works on the levels that a cue is from, and isn't passed on" with scenarios {
  play = """
    {center_seat}
    {pools_and_door}
    cue One want #c0c0c0 spot -2 2 4
    cue Half from One scale 50
    cue Quarter scale 50 from Half
    cue Hold from Half
    cue Up
      from Quarter
      scale 150
    cue Out from One scale 0
    cue Back from One
    """
  expect_sheet(play, """
    Cue 1: One
      Levels    left 62, right 20, door 1
      Wanted    #c0c0c0 on backdrop
      Achieved  #c0c0be
      Miss      ΔE 1.0, reached

    Cue 2: Half
      Levels    left 31, right 10, door 1
      From      Cue 1: One
      Scale     50%

    Cue 3: Quarter
      Levels    left 16, right 5, door 1
      From      Cue 2: Half
      Scale     50%

    Cue 4: Hold
      Levels    left 31, right 10, door 1
      From      Cue 2: Half

    Cue 5: Up
      Levels    left 24, right 8, door 2
      From      Cue 3: Quarter
      Scale     150%

    Cue 6: Out
      Levels    left 0, right 0, door 0
      From      Cue 1: One
      Scale     0%

    Cue 7: Back
      Levels    left 62, right 20, door 1
      From      Cue 1: One
    """)
}

test "wants are solved as usual, and 'within' counts from the scaled level" with scenarios {
  play = """
    {center_seat}
    lamp warm at -1 2 -2 aim 0 2 4 beam 90 power 120 filter amber level 80
    lamp cool at 1 2 -2 aim 0 2 4 beam 90 power 120 filter steel level 60
    lamp door at 3 4 1 aim 3 0 1 beam 20 level 30
    cue Dusk scale 50 within 5 want #fee3c9 on backdrop
    cue Free want #a08868 scale 50 on backdrop
    cue Pair from Dusk within 10
      want #e1b15f spot -2 2 4
      scale 120
      want #83a0c2 spot 2 2 4 weight 2
    """
  expect_sheet(play, """
    Cue 1: Dusk
      Levels    warm 45, cool 35, door 15
      Scale     50%
      Wanted    #fee3c9 on backdrop
      Achieved  #baa38b
      Miss      ΔE 23.4, out of reach

    Cue 2: Free
      Levels    warm 33, cool 19, door 15
      Scale     50%
      Wanted    #a08868 on backdrop
      Achieved  #a18869
      Miss      ΔE 0.6, reached

    Cue 3: Pair
      Levels    warm 44, cool 52, door 18
      From      Cue 1: Dusk
      Scale     120%
      Wanted    #e1b15f on backdrop
      Achieved  #b9a491
      Miss      ΔE 36.1, out of reach
      Wanted    #83a0c2 on backdrop
      Achieved  #a3a1a5
      Miss      ΔE 19.3, out of reach
      Total     ΔE 74.6
    """)
}

test "a scale stops at the ends of a range, and doesn't move a locked lamp" with scenarios {
  play = """
    {center_seat}
    lamp wash at 0 2 -2 aim 0 2 4 beam 60 range 20 70 level 50
    lamp door at 3 4 1 aim 3 0 1 beam 20 level 45
    lamp exit at -3 4 1 aim -3 0 1 beam 20 lock 5
    cue Out scale 0
    cue Up scale 200
    cue Creep scale 10 within 10 want #ffffff on backdrop
    """
  expect_sheet(play, """
    Cue 1: Out
      Levels    wash 20, door 0, exit 5 (locked)
      Scale     0%

    Cue 2: Up
      Levels    wash 70, door 90, exit 5 (locked)
      Scale     200%

    Cue 3: Creep
      Levels    wash 30, door 5, exit 5 (locked)
      Scale     10%
      Wanted    #ffffff on backdrop
      Achieved  #8a8a89
      Miss      ΔE 42.5, out of reach
    """)
}

test "a blackout has one warning, and no scale brings it back" with scenarios {
  play = """
    {center_seat}
    full 255
    actor Ann at -2 0 1 wears muslin
    actor Bob at 0 0 1 wears muslin
    actor Cy at 2 0 1 wears muslin
    lamp wash at 0 3 -4 aim 0 1 2 beam 90 level 255
    lamp side at 4 3 -1 aim 0 1 2 beam 90 filter amber level 90
    cue Blackout scale 0
    cue Still from Blackout scale 200
    """
  expect_sheet(play, """
    Cue 1: Blackout
      Levels    wash 0, side 0
      Scale     0%
      Warning   All 3 costumes look alike.

    Cue 2: Still
      Levels    wash 0, side 0
      From      Cue 1: Blackout
      Scale     200%
      Warning   All 3 costumes look alike.
    """)
}

fn with_scale(model: Wall, index: Int, scale: Int?) -> Wall {
  var changed = copy model
  changed.cues[index].scale = scale
  changed
}

test "'scale 100' gives the same levels as no scale" (seed: u32) with scenarios {
  (model, index) = (wall.small(seed), seed % 3)
  with_tool(() => {
    expect sheet_of(with_scale(model, index, 100), "ppm").map(cue => levels_in(cue))
      == sheet_of(with_scale(model, index, none), "ppm").map(cue => levels_in(cue))
  })
}

fn builds_on(model: Wall, later: Int, index: Int) -> Bool {
  later == index or model.cues[later].from is some(base) and builds_on(model, base, index)
}

test "a scale changes no other cue's sheet or card, unless that builds on its cue" (
  seed: u32,
  percent: u8,
) with scenarios {
  (model, index) = (wall.small(seed), seed % 3)
  others = [0, 1, 2].filter(other => not builds_on(model, other, index))
  with_tool(() => {
    runs = [none, some(Int(percent) % 201)].map(scale => {
      cues = sheet_of(with_scale(model, index, scale), "svg")
      others.map(
        other => (cues[other], read_file("out/cue-0{other + 1}.svg") else panic("no card"))
      )
    })

    expect runs[0] == runs[1]
  })
}
