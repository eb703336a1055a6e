// These tests run the real main on a simulated machine.
import server/scenarios { CommandResult, read_file, read_file_bytes, run_command, write_file }
import ./command { dream, expect_refusal, front_light, hall, with_tool }

fn is_picture(path: Str) -> Bool {
  read_file_bytes(path) is some(file) and file.starts_with("P6\n32 18\n255\n")
}

test "each lamp and each cue gets a picture" with scenarios {
  with_tool(() => {
    expect run_command("dream.show out -w 32 -f ppm").exit_code == 0
    expect ["01", "02", "03"].all(number => is_picture("out/lamp-{number}.ppm"))
    expect ["01", "02", "03", "04", "05", "06", "07", "08", "09"].all(
      number => is_picture("out/cue-{number}.ppm")
    )
  })
}

test "a mistake is reported with its line, and nothing is written" with scenarios {
  with_tool(() => {
    write_file("bad.show", dream.replace("wears teal", "wears tael"))
    expect run_command("bad.show out -w 32") == CommandResult {
      exit_code: 1,
      stderr: "lamps: bad.show:28: there's no fabric named 'tael'\n",
    }

    expect read_file_bytes("out/lamp-01.svg") is none
  })
}

test "a stray word on any line is refused with that line's number" with scenarios {
  (lines, ending) = (dream.lines(), each("\n", "\r\n"))
  with_tool(() => {
    for at, line in lines {
      if line.is_blank() or line.starts_with("#") { continue }

      write_file(
        "bad.show",
        "{lines[..at + 1].join(ending)} oops{ending}{lines[at + 1..].join(ending)}",
      )
      ran = run_command("bad.show out -w 16")
      expect ran.exit_code == 1 and ran.stdout == ""
      expect ran.stderr.starts_with("lamps: bad.show:{at + 1}: ") and ran.stderr.contains("'oops'")
    }

    expect read_file_bytes("out/lamp-01.svg") is none
  })
}

// This has every kind of entry and phrase. A word that begins with = makes up a name.
const every_phrase = """
  full 255
  alike 8
  bulb =b 1 2 3 4 5 6 7 8
  filter =f 1 2 3 4 5 6 7 8
  fabric =c 1 2 3 4 5 6 7 8
  stage size 8 4 4 floor c backdrop c
  seat at 0 2 -9 aim 0 1 2 angle 40
  box =p at 3 0 3 size 1 1 1 fabric c
  ball =q at 3 1 3 size 1 fabric c
  column =r at -3 0 3 size 1 1 fabric c
  cone =s at -3 1 3 size 1 1 fabric c
  actor =A at 0 0 1 wears c cut gown height 1.5 skin c
  lamp =k at 0 3 -3 aim 0 1 2 beam 50 soft 20 power 90 bulb b filter f range 5 90 level 9
  lamp =m at 0 3 -3 aim 0 1 2 beam 50 lock 9
  cue =x want red on A lock k 7
  cue =y want red face A within 200
  cue =z want red spot 0 3 4 from x scale 50
  cue =w want red on A weight 2 want tan face A
  """

test "any word that's wrong or damaged is refused on its own line" with scenarios {
  words = every_phrase.replace(" ", "\n ").lines().map(word => copy word)
  lines = words.map(word => word.replace("=", "").into_bytes())
  with_tool(() => {
    write_file("good.show", lines.join("\n"))
    expect run_command("good.show out -w 16").exit_code == 0

    for wrong in [concat(["oops"]), concat(["-9999"]), concat(["a", [0xe9]])] {
      for at, word in words {
        if word.contains("=") { continue }

        var damaged = copy lines
        damaged[at] = concat([if word.starts_with(" ") { " " } else { "" }, wrong])
        write_file("bad.show", damaged.join("\n"))
        ran = run_command("bad.show out -w 16")
        expect ran.exit_code == 1 and ran.stderr.starts_with("lamps: bad.show:{at + 1}: ")
      }
    }
  })
}

test "an accent that wasn't saved as UTF-8 is reported with its line" with scenarios {
  with_tool(() => {
    write_file("bad.show", concat([dream, "cue Caf", [0xe9]]))
    expect run_command("bad.show out -w 16") == CommandResult {
      exit_code: 1,
      stderr: "lamps: bad.show:66: this line isn't UTF-8. Save the file as UTF-8 text\n",
    }
  })
}

test "a wrong command exits with 2, and lost output with 3" with scenarios {
  with_tool(() => {
    expect run_command("x out")
      == CommandResult { exit_code: 2, stderr: "lamps: \"x\": no such file or folder\n" }
    expect run_command("dream.show out -w 0").exit_code == 2
    write_file("taken", "")
    expect run_command("dream.show taken -w 32").exit_code == 3
  })
}

test "a picture never replaces the show file" with scenarios {
  with_tool(() => {
    write_file("lamp-01.svg", dream)
    expect run_command("lamp-01.svg . -w 32").exit_code == 2
    expect read_file("lamp-01.svg") == dream
  })
}

test "an impossible lock in the last cue stops every picture" with scenarios {
  with_tool(() => {
    write_file("bad.show", dream.replace("lock blue 35", "lock blue 95"))
    expect run_command("bad.show out -w 32") == CommandResult {
      exit_code: 1,
      stderr: "lamps: bad.show:48: lamp 'blue' only goes from 0 to 90\n",
    }

    expect read_file_bytes("out/lamp-01.svg") is none
  })
}

test "pictures are captioned SVGs, unless PPM is asked for" with scenarios {
  with_tool(() => {
    expect run_command("dream.show out -w 32").exit_code == 0
    expect read_file("out/lamp-03.svg") is some(lamp) and lamp.contains("Lamp 3: blue")
    expect read_file("out/cue-04.svg") is some(cue) and cue.contains("out of reach")
  })
}

const odd_words = [
  "", "0", "-0", "1", "0.001", "1e-300", "1000", "-1000", "1e308", "360", "\"", "#", "\n", "lock",
  "Puck", "red",
]

test "a show with odd words in it is refused or planned, and never crashes" (
  changes: [(u16, u8); 2],
) {
  var words = dream.split(' ').filter(word => not word.is_empty()).map(word => copy word)
  for (place, choice) in changes {
    words[Int(place) % words.size] = copy odd_words[Int(choice) % odd_words.size]
  }

  source = words.join(" ")
  {
    entered = show_file.parse(source)
    for page in pages_of(entered) {
      expect page.costumes.all(((_, look)) => look.lab().is_finite())
      expect page.plan.outcomes.all(outcome => outcome.miss.is_finite())
    }

    for lamp in entered.lamps { _ = render.layer(entered.set, entered.view, lamp.beam, 16) }
  } catch mistake {
    expect 1 <= mistake.line <= source.lines().size
  }
}

test "a lock under a cue that's commented out is refused" with scenarios {
  play = """
    {front_light}
    cue Day
      lock front 80

    cue Dusk
      scale 50

    # cue Night
      lock front 5
    """
  expect_refusal(play, 15, hall)
}
