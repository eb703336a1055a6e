// These tests run the real main on a simulated machine.
import colors
import math
import server/scenarios { CommandResult, read_file, read_file_bytes, run_command, write_file }
import ./color
import ./command {
  center_seat, dream, expect_refusal, expect_sheet, front_light, hall, pools_and_door,
  pools_and_exit, with_tool,
}

fn is_picture(path: Str) -> Bool {
  read_file_bytes(path) is some(file) and file.starts_with("P6\n32 18\n255\n")
}

test "each lamp and each cue gets a picture" with scenarios {
  with_tool(() => {
    expect run_command("dream.show out -w 32 -f ppm").exit_code == 0
    expect ["01", "02", "03"].all(number => is_picture("out/lamp-{number}.ppm"))
    expect ["01", "02", "03", "04", "05", "06", "07", "08", "09"].all(
      number => is_picture("out/cue-{number}.ppm")
    )
  })
}

test "a mistake is reported with its line, and nothing is written" with scenarios {
  with_tool(() => {
    write_file("bad.show", dream.replace("wears teal", "wears tael"))
    expect run_command("bad.show out -w 32") == CommandResult {
      exit_code: 1,
      stderr: "lamps: bad.show:28: there's no fabric named 'tael'\n",
    }

    expect read_file_bytes("out/lamp-01.svg") is none
  })
}

test "a stray word on any line is refused with that line's number" with scenarios {
  (lines, ending) = (dream.lines(), each("\n", "\r\n"))
  with_tool(() => {
    for at, line in lines {
      if line.is_blank() or line.starts_with("#") { continue }

      write_file(
        "bad.show",
        "{lines[..at + 1].join(ending)} oops{ending}{lines[at + 1..].join(ending)}",
      )
      ran = run_command("bad.show out -w 16")
      expect ran.exit_code == 1 and ran.stdout == ""
      expect ran.stderr.starts_with("lamps: bad.show:{at + 1}: ") and ran.stderr.contains("'oops'")
    }

    expect read_file_bytes("out/lamp-01.svg") is none
  })
}

// This has every kind of entry and phrase. A word that begins with = makes up a name.
const every_phrase = """
  full 255
  alike 8
  bulb =b 1 2 3 4 5 6 7 8
  filter =f 1 2 3 4 5 6 7 8
  fabric =c 1 2 3 4 5 6 7 8
  stage size 8 4 4 floor c backdrop c
  seat at 0 2 -9 aim 0 1 2 angle 40
  box =p at 3 0 3 size 1 1 1 fabric c
  ball =q at 3 1 3 size 1 fabric c
  column =r at -3 0 3 size 1 1 fabric c
  cone =s at -3 1 3 size 1 1 fabric c
  actor =A at 0 0 1 wears c cut gown height 1.5 skin c
  lamp =k at 0 3 -3 aim 0 1 2 beam 50 soft 20 power 90 bulb b filter f range 5 90 level 9
  lamp =m at 0 3 -3 aim 0 1 2 beam 50 lock 9
  cue =x want red on A lock k 7
  cue =y want red face A within 200
  cue =z want red spot 0 3 4 from x scale 50
  cue =w want red on A weight 2 want tan face A
  """

test "any word that's wrong or damaged is refused on its own line" with scenarios {
  words = every_phrase.replace(" ", "\n ").lines().map(word => copy word)
  lines = words.map(word => word.replace("=", "").into_bytes())
  with_tool(() => {
    write_file("good.show", lines.join("\n"))
    expect run_command("good.show out -w 16").exit_code == 0

    for wrong in [concat(["oops"]), concat(["-9999"]), concat(["a", [0xe9]])] {
      for at, word in words {
        if word.contains("=") { continue }

        var damaged = copy lines
        damaged[at] = concat([if word.starts_with(" ") { " " } else { "" }, wrong])
        write_file("bad.show", damaged.join("\n"))
        ran = run_command("bad.show out -w 16")
        expect ran.exit_code == 1 and ran.stderr.starts_with("lamps: bad.show:{at + 1}: ")
      }
    }
  })
}

test "an accent that wasn't saved as UTF-8 is reported with its line" with scenarios {
  with_tool(() => {
    write_file("bad.show", concat([dream, "cue Caf", [0xe9]]))
    expect run_command("bad.show out -w 16") == CommandResult {
      exit_code: 1,
      stderr: "lamps: bad.show:66: this line isn't UTF-8. Save the file as UTF-8 text\n",
    }
  })
}

test "a wrong command exits with 2, and lost output with 3" with scenarios {
  with_tool(() => {
    expect run_command("x out")
      == CommandResult { exit_code: 2, stderr: "lamps: \"x\": no such file or folder\n" }
    expect run_command("dream.show out -w 0").exit_code == 2
    write_file("taken", "")
    expect run_command("dream.show taken -w 32").exit_code == 3
  })
}

test "a picture never replaces the show file" with scenarios {
  with_tool(() => {
    write_file("lamp-01.svg", dream)
    expect run_command("lamp-01.svg . -w 32").exit_code == 2
    expect read_file("lamp-01.svg") == dream
  })
}

test "an impossible lock in the last cue stops every picture" with scenarios {
  with_tool(() => {
    write_file("bad.show", dream.replace("lock blue 35", "lock blue 95"))
    expect run_command("bad.show out -w 32") == CommandResult {
      exit_code: 1,
      stderr: "lamps: bad.show:48: lamp 'blue' only goes from 0 to 90\n",
    }

    expect read_file_bytes("out/lamp-01.svg") is none
  })
}

test "the sheet warns of the costumes that turn red together" with scenarios {
  with_tool(() => {
    spell = run_command("dream.show out -w 32").stdout.split_text("\n\n").list()[2].lines()
    expect spell.map(line => copy line.cut_text(" look alike").0) == [
      "Cue 3: The spell",
      "  Levels    red 70 (locked), green 0 (locked), blue 0 (locked)",
      "  Warning   Hermia (crimson) and Titania (ivory)",
      "  Warning   Hermia (crimson) and Puck (gold)",
      "  Warning   Titania (ivory) and Puck (gold)",
    ]
  })
}

test "pictures are captioned SVGs, unless PPM is asked for" with scenarios {
  with_tool(() => {
    expect run_command("dream.show out -w 32").exit_code == 0
    expect read_file("out/lamp-03.svg") is some(lamp) and lamp.contains("Lamp 3: blue")
    expect read_file("out/cue-04.svg") is some(cue) and cue.contains("out of reach")
  })
}

const odd_words = [
  "", "0", "-0", "1", "0.001", "1e-300", "1000", "-1000", "1e308", "360", "\"", "#", "\n", "lock",
  "Puck", "red",
]

test "a show with odd words in it is refused or planned, and never crashes" (
  changes: [(u16, u8); 2],
) {
  var words = dream.split(' ').filter(word => not word.is_empty()).map(word => copy word)
  for (place, choice) in changes {
    words[Int(place) % words.size] = copy odd_words[Int(choice) % odd_words.size]
  }

  source = words.join(" ")
  {
    entered = show_file.parse(source)
    for page in pages_of(entered) {
      expect page.costumes.all(((_, look)) => look.lab().is_finite())
      expect page.plan.outcomes.all(outcome => outcome.miss.is_finite())
    }

    for lamp in entered.lamps { _ = render.layer(entered.set, entered.view, lamp.beam, 16) }
  } catch mistake {
    expect 1 <= mistake.line <= source.lines().size
  }
}

// A suit is nearly a bundle of columns, and a column that's lit from the seat is on average π/4 as
// bright as a flat cloth. That gives these costumes an L of 34, 47, 69 and 83.
const grays = """
  fabric slate 10 10 10 10 10 10 10 10
  fabric ash 20 20 20 20 20 20 20 20
  fabric dove 50 50 50 50 50 50 50 50
  fabric pearl 80 80 80 80 80 80 80 80
  stage size 8 4 4 floor ash backdrop ash
  seat at 0 1 -58 aim 0 1 2
  lamp key at 0 1 -58 aim 0 1 2 beam 90 power 10000
  actor Ann at -1.5 0 2 wears slate
  actor Bob at -0.5 0 2 wears ash
  actor Cy at 0.5 0 2 wears dove
  actor Di at 1.5 0 2 wears pearl
  cue Night
  cue Day lock key 100
  """

test "each cue's warnings follow its own levels and the show's 'alike'" with scenarios {
  (alike, by_day) = each(
    (11, ""),
    (18, "Ann (slate) and Bob (ash); Cy (dove) and Di (pearl)"),
    (24, "Ann (slate) and Bob (ash); Bob (ash) and Cy (dove); Cy (dove) and Di (pearl)"),
    (52, "All 4 costumes"),
  )
  with_tool(() => {
    write_file("grays.show", "{grays}\nalike {alike}")
    warned = run_command("grays.show out -w 16").stdout.split_text("\n\n").map(cue => {
      cue.lines()
        .filter_map(line => line.strip_prefix("  Warning   "))
        .map(warning => warning.cut_text(" look alike").0)
        .join("; ")
    })

    expect warned == ["All 4 costumes", by_day]
  })
}

test "a suit that's lit from the seat is about as bright as a column" {
  dove = costumes.measure(show_file.parse(grays))[2]
  expect (dove.steps[0].y * 100.0).is_near(0.5 * math.pi / 4.0, 0.01)
}

test "a lock under a cue that's commented out is refused" with scenarios {
  play = """
    {front_light}
    cue Day
      lock front 80

    cue Dusk
      scale 50

    # cue Night
      lock front 5
    """
  expect_refusal(play, 15, hall)
}

// `due` has the true swatches of the first few costumes, in the first cue.
fn expect_costumes(play: Str, due: [Str]) {
  worn = pages_of(show_file.parse("{hall}\n{play}"))[0].costumes
  for at, swatch in due {
    shown = colors.parse(swatch) else panic("not a color")
    expect color.difference_94(color.of_screen(worn[at].1.on_screen()), color.of_screen(shown))
      < 3.0
  }
}

test "an actor who's partly behind another keeps her warning" with scenarios {
  play = """
    {front_light}
    actor Ann at 0.2 0 2.6 wears red
    actor Bea at 0 0 2 wears red
    actor Dee at -2 0 2 wears red
    cue Crowd
    """
  expect_costumes(play, ["#b52e29"])
  expect_sheet(
    play,
    "Cue 1: Crowd\n  Levels    front 100\n  Warning   All 3 costumes look alike.",
    hall,
  )
}

test "a costume that shows between two doors has the color of that sliver" with scenarios {
  play = """
    {front_light}
    actor Ann at 0 0 2 wears red cut gown
    actor Bea at 2 0 2 wears red cut gown
    actor Dee at -2 0 2 wears red cut gown
    box left at -0.515 0 1.5 size 1 2 0.02 fabric white
    box right at 0.515 0 1.5 size 1 2 0.02 fabric white
    cue Peek
    #  lock front 5

      lock front 100
    # cue Night
    #  lock front 5
    """
  expect_costumes(play, ["#d73932"])
  expect_sheet(
    play,
    "Cue 1: Peek\n  Levels    front 100 (locked)\n  Warning   All 3 costumes look alike.",
    hall,
  )
}

test "a red collar and a blue one don't look alike" with scenarios {
  play = """
    {front_light}
    actor Ann at -1 0 2 wears red
    actor Bea at 1 0 2 wears blue
    box one at -1 0 2 size 1 1.45 1 fabric white
    box two at 1 0 2 size 1 1.45 1 fabric white
    cue Collars
    """
  expect_costumes(play, ["#9f2822", "#00449d"])
  expect_sheet(play, "Cue 1: Collars\n  Levels    front 100", hall)
}

test "a costume with a thin strip lit doesn't look black" with scenarios {
  play = """
    seat at 0 7 -10 aim 0 1 2
    lamp front at 0 2 -12 aim 0 1 2 beam 60 power 500 level 100
    actor Ann at 0 0 2 wears red cut gown
    actor Cal at 2 0 2 wears black
    box left at -0.51 0 -2.5 size 1 2 0.02 fabric white
    box right at 0.51 0 -2.5 size 1 2 0.02 fabric white
    cue Chink
    """
  expect_costumes(play, ["#370806"])
  expect_sheet(play, "Cue 1: Chink\n  Levels    front 100", hall)
}
