// The command's options, files and exit codes. Each of a show's rules has its tests in rules/.
import server/scenarios { CommandResult, read_file, read_file_bytes, run_command, write_file }
import ./command { center_seat, dream, studio, with_tool }

fn is_picture(path: Str) -> Bool {
  read_file_bytes(path) is some(file) and file.starts_with("P6\n32 18\n255\n")
}

test "each lamp and each cue gets a picture" with scenarios {
  with_tool(() => {
    expect run_command("dream.show out -w 32 -f ppm").exit_code == 0
    expect ["01", "02", "03"].all(number => is_picture("out/lamp-{number}.ppm"))
    expect ["01", "02", "03", "04", "05", "06", "07", "08", "09"].all(
      number => is_picture("out/cue-{number}.ppm")
    )
  })
}

test "pictures are captioned SVGs, unless PPM is asked for" with scenarios {
  with_tool(() => {
    expect run_command("dream.show out -w 32").exit_code == 0
    expect read_file("out/lamp-03.svg") is some(lamp) and lamp.contains("Lamp 3: blue")
    expect read_file("out/cue-04.svg") is some(cue) and cue.contains("out of reach")
  })
}

test "a wrong command exits with 2, and lost output with 3" with scenarios {
  with_tool(() => {
    expect run_command("x out")
      == CommandResult { exit_code: 2, stderr: "lamps: \"x\": no such file or folder\n" }
    expect run_command("dream.show out -w 0").exit_code == 2
    write_file("taken", "")
    expect run_command("dream.show taken -w 32").exit_code == 3
  })
}

test "a show file that isn't there is named, and no other is read in its place" with scenarios {
  play = """
    {center_seat}
    lamp wash at 0 2 -2 aim 0 2 4 beam 60
    cue One
    """
  with_tool(() => {
    write_file("play.show", "{studio}\n{play}\n")
    expect run_command("other.show out --width 64")
      == CommandResult { exit_code: 2, stderr: "lamps: \"other.show\": no such file or folder\n" }
  })
}

test "a picture never replaces the show file" with scenarios {
  with_tool(() => {
    write_file("lamp-01.svg", dream)
    expect run_command("lamp-01.svg . -w 32").exit_code == 2
    expect read_file("lamp-01.svg") == dream
  })
}

test "a show file may have a byte order mark, CR LF, quoted names and its cues first"
    with scenarios {
  play = """
    cue "Act 1, night"
    cue Day
    \tlock "front wash" 100
    {studio}
    {center_seat}
    fabric plum 30 22 10 7 12 35 50 55
    actor "Queen Mab" at -1 0 2 wears plum cut gown
    actor Bob at 1 0 2 wears muslin
    lamp "front wash" at 0 3 -4 aim 0 1 2 beam 90
    """
  due = """
    Cue 1: Act 1, night
      Levels    front wash 0
      Warning   Queen Mab (plum) and Bob (muslin) look alike: ΔE94 0.0.

    Cue 2: Day
      Levels    front wash 100 (locked)
    """
  with_tool(() => {
    write_file("play.show", "\u{feff}{play}\n".replace("\n", "\r\n"))
    expect run_command("play.show out --width 64")
      == CommandResult { exit_code: 0, stdout: "{due}\n" }
  })
}

const readme: Str = embed "../README.md"
const first_show: Str = embed "../examples/first.show"

fn indented(text: Str) -> Text {
  text.lines().map(line => if line.is_empty() { "\n" } else { "    {line}\n" }).join("")
}

test "README.md's first show runs as shown" with scenarios {
  with_tool(() => {
    write_file("first.show", first_show)
    ran = run_command("first.show out -w 16")
    expect ran.exit_code == 0
    expect readme.contains("\n\n{indented(first_show)}\n")
    expect readme.contains("\n\n{indented(ran.stdout)}\n")
    for name in ["lamp-01", "lamp-02", "cue-01", "cue-02"] {
      expect read_file("out/{name}.svg") is not none
    }
  })
}
