// A mistake in a show is refused with its line number, and nothing is written. The mistakes that
// belong to one rule, such as a bad `scale`, are with that rule's tests.
import server/scenarios { CommandResult, read_file_bytes, run_command, write_file }
import ../command { dream, with_tool }
import ../render
import ../sheet { pages_of }
import ../show_file { mistake_in, parse, unlit }
import ../syntax { Mistake }

test "a mistake is reported with its line, and nothing is written" with scenarios {
  with_tool(() => {
    write_file("bad.show", dream.replace("wears teal", "wears tael"))
    expect run_command("bad.show out -w 32") == CommandResult {
      exit_code: 1,
      stderr: "lamps: bad.show:28: there's no fabric named 'tael'\n",
    }

    expect read_file_bytes("out/lamp-01.svg") is none
  })
}

test "an accent that wasn't saved as UTF-8 is reported with its line" with scenarios {
  with_tool(() => {
    write_file("bad.show", concat([dream, "cue Caf", [0xe9]]))
    expect run_command("bad.show out -w 16") == CommandResult {
      exit_code: 1,
      stderr: "lamps: bad.show:66: this line isn't UTF-8. Save the file as UTF-8 text\n",
    }
  })
}

test "a stray word on any line is refused with that line's number" with scenarios {
  (lines, ending) = (dream.lines(), each("\n", "\r\n"))
  with_tool(() => {
    for at, line in lines {
      if line.is_blank() or line.starts_with("#") { continue }

      write_file(
        "bad.show",
        "{lines[..at + 1].join(ending)} oops{ending}{lines[at + 1..].join(ending)}",
      )
      ran = run_command("bad.show out -w 16")
      expect ran.exit_code == 1 and ran.stdout == ""
      expect ran.stderr.starts_with("lamps: bad.show:{at + 1}: ") and ran.stderr.contains("'oops'")
    }

    expect read_file_bytes("out/lamp-01.svg") is none
  })
}

// This has every kind of entry and phrase. A word that begins with = makes up a name.
const every_phrase = """
  full 255
  alike 8
  bulb =b 1 2 3 4 5 6 7 8
  filter =f 1 2 3 4 5 6 7 8
  fabric =c 1 2 3 4 5 6 7 8
  stage size 8 4 4 floor c backdrop c
  seat at 0 2 -9 aim 0 1 2 angle 40
  box =p at 3 0 3 size 1 1 1 fabric c
  ball =q at 3 1 3 size 1 fabric c
  column =r at -3 0 3 size 1 1 fabric c
  cone =s at -3 1 3 size 1 1 fabric c
  actor =A at 0 0 1 wears c cut gown height 1.5 skin c
  lamp =k at 0 3 -3 aim 0 1 2 beam 50 soft 20 power 90 bulb b filter f range 5 90 level 9
  lamp =m at 0 3 -3 aim 0 1 2 beam 50 lock 9
  cue =x want red on A lock k 7
  cue =y want red face A within 200
  cue =z want red spot 0 3 4 from x scale 50
  cue =w want red on A weight 2 want tan face A
  """

test "any word that's wrong or damaged is refused on its own line" with scenarios {
  words = every_phrase.replace(" ", "\n ").lines().map(word => copy word)
  lines = words.map(word => word.replace("=", "").into_bytes())
  with_tool(() => {
    write_file("good.show", lines.join("\n"))
    expect run_command("good.show out -w 16").exit_code == 0

    for wrong in [concat(["oops"]), concat(["-9999"]), concat(["a", [0xe9]])] {
      for at, word in words {
        if word.contains("=") { continue }

        var damaged = copy lines
        damaged[at] = concat([if word.starts_with(" ") { " " } else { "" }, wrong])
        write_file("bad.show", damaged.join("\n"))
        ran = run_command("bad.show out -w 16")
        expect ran.exit_code == 1 and ran.stderr.starts_with("lamps: bad.show:{at + 1}: ")
      }
    }
  })
}

test "mistakes are refused with their line" {
  lamp = "lamp b at 0 4 0 aim 0 0 0 beam 9\n "
  expect mistake_in("filter glow 1 2 3 4 5 6 7 101")
    == "5: filter needs a whole number from 0 to 100, not 101"
  expect mistake_in("filter short 1 2 3").starts_with("5: 540nm is missing")
  expect mistake_in("fabric gray 1 2 3 4 5 6 7 8") == "5: the name 'gray' is already taken"
  expect mistake_in("ball floor at 0 0 0 size 1 fabric gray")
    == "5: the name 'floor' is already taken"
  expect mistake_in("lamp key") == "5: the name 'key' is already taken"
  expect mistake_in("actor Ann at 0 0 1 wears half") == "5: there's no fabric named 'half'"
  expect mistake_in("actor Ann at 0 0 1 wears gray cut toga") == "5: a cut is gown or suit"
  expect mistake_in("lamp b at 1 1 1 aim 1 1 1") == "5: 'at' and 'aim' are the same point"
  expect mistake_in("{lamp}range 0 101") == "6: range needs a whole number from 0 to 100, not 101"
  expect mistake_in("{lamp}range 60 40") == "6: range needs a whole number from 60 to 100, not 40"
  expect mistake_in("{lamp}range 0 50 lock 51")
    == "6: lock needs a whole number from 0 to 50, not 51"
  expect mistake_in("{lamp}level 5 lock 5") == "6: 'lock' already gives this lamp its level"
  expect mistake_in("full 100\nfull 255") == "6: 'full' is given twice"
  expect mistake_in("beam 40").starts_with("5: 'beam' doesn't start an entry")
  expect parse("") fails Mistake { message: "the show needs a stage", .. }
  expect parse(unlit) fails Mistake { message: "the show needs a lamp", .. }
}

test "mistakes in a cue are refused" {
  expect mistake_in("cue a lock fill 3") == "5: there's no lamp named 'fill'"
  expect mistake_in("cue a lock key 2.5") == "5: lock needs a whole number from 0 to 100, not 2.5"
  expect mistake_in("cue a within 3\n within 3") == "6: 'within' is given twice"
  expect mistake_in("cue a on floor") == "5: this cue needs 'want'"
  expect mistake_in("cue a want red {each("", "on floor spot 0 0 1")}")
    == "5: 'want' needs just one of 'on', 'face' and 'spot'"
  expect mistake_in("cue a want #ff on floor").starts_with("5: write a color as")
  expect mistake_in("cue a want #f008 on floor") == "5: a wanted color can't be transparent"
  expect mistake_in("cue a want red on Bob") == "5: there's no actor or scenery named 'Bob'"
  expect mistake_in("cue a want red face floor") == "5: 'floor' isn't an actor"
  expect mistake_in("cue a want red spot 0 50 0") == "5: the seat sees nothing at that spot"
  expect mistake_in("cue a want red on backdrop\nbox flat at 0 0 1 size 2 3 0.1 fabric gray")
    .starts_with("5: that spot is hidden by flat")
}

test "a wrong number in a spectrum that's continued is reported on its own line" {
  expect mistake_in("filter a 1 2 3 4\n  5 6 7 {each("800", "8O")}").starts_with("6: ")
}

test "a number at its limit is accepted, and one beyond it is refused" {
  (entry, limit, beyond) = each(
    ("full", "65535", "65536"),
    ("full", "1", "0"),
    ("ball a fabric gray size 1 at 0 0", "1000", "1000.1"),
    ("ball a fabric gray size 1 at 0 0", "-1000", "-1000.1"),
    ("ball a fabric gray at 0 0 0 size", "1000", "1000.1"),
    ("ball a fabric gray at 0 0 0 size", "0.001", "0.0009"),
    ("filter a 0 0 0 0 0 0 0", "0", "-1"),
    ("lamp b at 0 4 0 aim 0 0 0 beam", "360", "361"),
    ("lamp b at 0 4 0 aim 0 0 0 beam 9 soft", "100", "101"),
    ("seat at 0 2 -9 aim 0 2 0 angle", "179", "180"),
    ("cue a lock key", "100", "101"),
    ("cue a want red on floor weight", "1", "0"),
    ("cue a want red on floor weight", "100", "101"),
    ("cue a want red on floor weight", "2", "2.5"),
    ("cue a within", "100", "101"),
    ("cue a within", "0", "-1"),
    ("cue a within", "2", "2.5"),
    ("cue a scale", "200", "201"),
    ("cue a scale", "0", "-1"),
    ("cue a scale", "12", "12.5"),
  )
  expect mistake_in("{entry} {limit}") == "none"
  refusal = mistake_in("{entry} {beyond}")
  expect refusal.starts_with("5: ") and refusal.ends_with(", not {beyond}")
}

const odd_words = [
  "", "0", "-0", "1", "0.001", "1e-300", "1000", "-1000", "1e308", "360", "\"", "#", "\n", "lock",
  "Puck", "red",
]

test "a show with odd words in it is refused or planned, and never crashes" (
  changes: [(u16, u8); 2],
) {
  var words = dream.split(' ').filter(word => not word.is_empty()).map(word => copy word)
  for (place, choice) in changes {
    words[Int(place) % words.size] = copy odd_words[Int(choice) % odd_words.size]
  }

  source = words.join(" ")
  {
    entered = show_file.parse(source)
    for page in pages_of(entered) {
      expect page.costumes.all(((_, look)) => look.lab().is_finite())
      expect page.plan.outcomes().all(outcome => outcome.miss.is_finite())
    }

    for lamp in entered.lamps { _ = render.layer(entered.set, entered.view, lamp.beam, 16) }
  } catch mistake {
    expect 1 <= mistake.line <= source.lines().size
  }
}
