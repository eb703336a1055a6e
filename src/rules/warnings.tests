// The sheet warns about the costumes that look alike from the seat. costumes.tests checks their
// measured colors against slow models.
import colors
import math
import server/scenarios { run_command, write_file }
import ../color
import ../command { dream, expect_sheet, front_light, hall, with_tool }
import ../costumes
import ../sheet { pages_of }
import ../show_file

test "the sheet warns of the costumes that turn red together" with scenarios {
  with_tool(() => {
    spell = run_command("dream.show out -w 32").stdout.split_text("\n\n").list()[2].lines()
    expect spell.map(line => copy line.cut_text(" look alike").0) == [
      "Cue 3: The spell",
      "  Levels    red 70 (locked), green 0 (locked), blue 0 (locked)",
      "  Warning   Hermia (crimson) and Titania (ivory)",
      "  Warning   Hermia (crimson) and Puck (gold)",
      "  Warning   Titania (ivory) and Puck (gold)",
    ]
  })
}

// A suit is nearly a bundle of columns, and a column that's lit from the seat is on average π/4 as
// bright as a flat cloth. That gives these costumes an L of 34, 47, 69 and 83.
const grays = """
  fabric slate 10 10 10 10 10 10 10 10
  fabric ash 20 20 20 20 20 20 20 20
  fabric dove 50 50 50 50 50 50 50 50
  fabric pearl 80 80 80 80 80 80 80 80
  stage size 8 4 4 floor ash backdrop ash
  seat at 0 1 -58 aim 0 1 2
  lamp key at 0 1 -58 aim 0 1 2 beam 90 power 10000
  actor Ann at -1.5 0 2 wears slate
  actor Bob at -0.5 0 2 wears ash
  actor Cy at 0.5 0 2 wears dove
  actor Di at 1.5 0 2 wears pearl
  cue Night
  cue Day lock key 100
  """

test "each cue's warnings follow its own levels and the show's 'alike'" with scenarios {
  (alike, by_day) = each(
    (11, ""),
    (18, "Ann (slate) and Bob (ash); Cy (dove) and Di (pearl)"),
    (24, "Ann (slate) and Bob (ash); Bob (ash) and Cy (dove); Cy (dove) and Di (pearl)"),
    (52, "All 4 costumes"),
  )
  with_tool(() => {
    write_file("grays.show", "{grays}\nalike {alike}")
    warned = run_command("grays.show out -w 16").stdout.split_text("\n\n").map(cue => {
      cue.lines()
        .filter_map(line => line.strip_prefix("  Warning   "))
        .map(warning => warning.cut_text(" look alike").0)
        .join("; ")
    })

    expect warned == ["All 4 costumes", by_day]
  })
}

test "a suit that's lit from the seat is about as bright as a column" {
  dove = costumes.measure(show_file.parse(grays))[2]
  expect (dove.steps[0].y * 100.0).is_near(0.5 * math.pi / 4.0, 0.01)
}

// `due` has the true swatches of the first few costumes, in the first cue.
fn expect_costumes(play: Str, due: [Str]) {
  worn = pages_of(show_file.parse("{hall}\n{play}"))[0].costumes
  for at, swatch in due {
    shown = colors.parse(swatch) else panic("not a color")
    expect color.difference_94(color.of_screen(worn[at].1.on_screen()), color.of_screen(shown))
      < 3.0
  }
}

test "an actor who's partly behind another keeps her warning" with scenarios {
  play = """
    {front_light}
    actor Ann at 0.2 0 2.6 wears red
    actor Bea at 0 0 2 wears red
    actor Dee at -2 0 2 wears red
    cue Crowd
    """
  expect_costumes(play, ["#b52e29"])
  expect_sheet(
    play,
    "Cue 1: Crowd\n  Levels    front 100\n  Warning   All 3 costumes look alike.",
    hall,
  )
}

test "a costume that shows between two doors has the color of that sliver" with scenarios {
  play = """
    {front_light}
    actor Ann at 0 0 2 wears red cut gown
    actor Bea at 2 0 2 wears red cut gown
    actor Dee at -2 0 2 wears red cut gown
    box left at -0.515 0 1.5 size 1 2 0.02 fabric white
    box right at 0.515 0 1.5 size 1 2 0.02 fabric white
    cue Peek
    #  lock front 5

      lock front 100
    # cue Night
    #  lock front 5
    """
  expect_costumes(play, ["#d73932"])
  expect_sheet(
    play,
    "Cue 1: Peek\n  Levels    front 100 (locked)\n  Warning   All 3 costumes look alike.",
    hall,
  )
}

test "a red collar and a blue one don't look alike" with scenarios {
  play = """
    {front_light}
    actor Ann at -1 0 2 wears red
    actor Bea at 1 0 2 wears blue
    box one at -1 0 2 size 1 1.45 1 fabric white
    box two at 1 0 2 size 1 1.45 1 fabric white
    cue Collars
    """
  expect_costumes(play, ["#9f2822", "#00449d"])
  expect_sheet(play, "Cue 1: Collars\n  Levels    front 100", hall)
}

test "a costume with a thin strip lit doesn't look black" with scenarios {
  play = """
    seat at 0 7 -10 aim 0 1 2
    lamp front at 0 2 -12 aim 0 1 2 beam 60 power 500 level 100
    actor Ann at 0 0 2 wears red cut gown
    actor Cal at 2 0 2 wears black
    box left at -0.51 0 -2.5 size 1 2 0.02 fabric white
    box right at 0.51 0 -2.5 size 1 2 0.02 fabric white
    cue Chink
    """
  expect_costumes(play, ["#370806"])
  expect_sheet(play, "Cue 1: Chink\n  Levels    front 100", hall)
}
