// Lamps' ranges and locks. What a plan does with them is in planning.tests.
import server/scenarios { CommandResult, read_file_bytes, run_command, write_file }
import ../command { center_seat, dream, expect_refusal, with_tool }
import ../dimmer { Dimmer, Span }
import ../show { Cue, Lock }
import ../show_file { cue_with, second_lamp }

test "a lamp's range, level and lock are read" {
  expect second_lamp("\nfull 255").dimmer
    == Dimmer { range: Span { low: 0, high: 255 }, level: 0, is_locked: false }
  range = Span { low: 10, high: 80 }
  expect second_lamp("range 10 80").dimmer == Dimmer { range, level: 10, is_locked: false }
  expect second_lamp("range 10 80 level 30").dimmer == Dimmer { range, level: 30, is_locked: false }
  expect second_lamp("lock 80 range 10 80").dimmer == Dimmer { range, level: 80, is_locked: true }
}

test "a cue may only lock lamps" {
  expect cue_with("lock key 40")
    == Cue { name: "a", locks: [Lock { lamp: 0, level: 40, line: 5 }], goals: [] }
}

test "an impossible lock in the last cue stops every picture" with scenarios {
  with_tool(() => {
    write_file("bad.show", dream.replace("lock blue 35", "lock blue 95"))
    expect run_command("bad.show out -w 32") == CommandResult {
      exit_code: 1,
      stderr: "lamps: bad.show:48: lamp 'blue' only goes from 0 to 90\n",
    }

    expect read_file_bytes("out/lamp-01.svg") is none
  })
}

test "a cue may lock a lamp at the end of its range, but not beyond it" with scenarios {
  play = """
    {center_seat}
    lamp wash at 0 2 -2 aim 0 2 4 beam 60 range 20 70
    cue One lock wash 70
    cue Two from One
      lock wash 71
    """
  expect_refusal(play, 9)
}
