// Runs the real command on a simulated machine, for the tests in main.tests and in rules/.
import server/scenarios { CommandResult, run_command, write_file }
import ./main

pub const dream: Str = embed "../examples/dream.show"

pub fn with_tool(scene: fn()) {
  scenarios.run(main.main, autostart: false, files: [("dream.show", dream)], scene)
}

// A play's own entries follow these, from line 5.
pub const studio = """
  filter amber 5 8 22 55 82 88 90 90
  filter steel 70 72 55 35 20 15 18 25
  fabric muslin 82 84 85 85 85 85 85 85
  stage size 8 4 4 floor muslin backdrop muslin
  """

// A play's own entries follow these, from line 6.
pub const hall = """
  fabric white 85 85 85 85 85 85 85 85
  fabric red 5 5 5 5 10 80 80 80
  fabric blue 70 70 40 10 5 5 5 5
  fabric black 1 1 1 1 1 1 1 1
  stage size 8 4 4 floor white backdrop white
  """

pub const center_seat = "seat at 0 2 -12 aim 0 2 2"

// These are lines 6 and 7 of a play.
pub const front_light = """
  {center_seat}
  lamp front at 0 2 -12 aim 0 1 2 beam 60 power 500 level 100
  """

// Two narrow beams make separate pools on the backdrop. The third lamp lights only the floor.
fn pools(left_level: Int, third_name: Str, third_setting: Str) -> Text {
  """
    lamp left at -2 2 -2 aim -2 2 4 beam 20 level {left_level}
    lamp right at 2 2 -2 aim 2 2 4 beam 20 level 20
    lamp {third_name} at 3 4 1 aim 3 0 1 beam 20 {third_setting}
    """
}

pub const pools_and_exit: Text = pools(10, "exit", "lock 5")
pub const pools_and_door: Text = pools(45, "door", "level 1")

pub fn run_play(play: Str, venue: Str = studio, options: Str = "--width 64") -> CommandResult {
  write_file("play.show", "{venue}\n{play}\n")
  run_command("play.show out {options}")
}

pub fn expect_sheet(play: Str, due: Str, venue: Str = studio) {
  with_tool(() => {
    expect run_play(play, venue) == CommandResult { exit_code: 0, stdout: "{due}\n" }
  })
}

pub fn expect_refusal(play: Str, line: Int, venue: Str = studio) {
  with_tool(() => {
    ran = run_play(play, venue)
    expect ran.exit_code == 1 and ran.stdout == "" and ran.stderr.contains("play.show:{line}:")
  })
}
