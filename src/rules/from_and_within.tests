// A cue may start from an earlier one's levels, and limit how far its lamps move.
import server/scenarios
import ../command { center_seat, expect_refusal, expect_sheet, pools_and_exit }
import ../show_file { mistake_in, with_basics }

test "'from' means the nearest earlier cue with that name" {
  cues = with_basics("cue a\ncue a\ncue b\ncue a from a\ncue c from b\ncue b").cues
  expect cues.map(cue => cue.from) == [none, none, none, 1, 2, none]
  expect mistake_in("cue a from\n b\ncue b") == "6: there's no earlier cue named 'b'"
  expect mistake_in("cue a from a") == "5: there's no earlier cue named 'a'"
  expect mistake_in("cue a\ncue b from a\n from a") == "7: 'from' is given twice"
}

test "a cue can't be from a later one" with scenarios {
  play = """
    {center_seat}
    {pools_and_exit}
    cue One
    cue Two
      from Three
    cue Three
    """
  expect_refusal(play, 11)
}

test "a cue takes the levels of the one that it's from, and not its locks or wants" with scenarios {
  play = """
    {center_seat}
    {pools_and_exit}
    cue One want #c0c0c0 spot -2 2 4 lock right 70
    cue Two from One want #808080 spot 2 2 4
    cue Three from Two lock left 0
    cue Back from One
    cue Plain
    """
  expect_sheet(play, """
    Cue 1: One
      Levels    left 62, right 70 (locked), exit 5 (locked)
      Wanted    #c0c0c0 on backdrop
      Achieved  #c0c0be
      Miss      ΔE 1.0, reached

    Cue 2: Two
      Levels    left 62, right 25, exit 5 (locked)
      From      Cue 1: One
      Wanted    #808080 on backdrop
      Achieved  #7f7f7e
      Miss      ΔE 0.8, reached

    Cue 3: Three
      Levels    left 0 (locked), right 25, exit 5 (locked)
      From      Cue 2: Two

    Cue 4: Back
      Levels    left 62, right 70, exit 5 (locked)
      From      Cue 1: One

    Cue 5: Plain
      Levels    left 10, right 20, exit 5 (locked)
    """)
}

test "'within' counts from where a lamp rests in this cue, and a lock may go further"
    with scenarios {
  play = """
    {center_seat}
    lamp warm at -1 2 -2 aim 0 2 4 beam 90 power 120 filter amber range 0 65 level 50
    lamp cool at 1 2 -2 aim 0 2 4 beam 90 power 120 filter steel level 30
    cue Up within 10 want #fee3c9 on backdrop
    cue More from Up within 10 want #fee3c9 on backdrop
    cue Snap from More within 0 lock cool 5 want #806437 on backdrop
    """
  expect_sheet(play, """
    Cue 1: Up
      Levels    warm 60, cool 40
      Wanted    #fee3c9 on backdrop
      Achieved  #d3b694
      Miss      ΔE 17.0, out of reach

    Cue 2: More
      Levels    warm 65, cool 50
      From      Cue 1: Up
      Wanted    #fee3c9 on backdrop
      Achieved  #dbc0a3
      Miss      ΔE 12.7, out of reach

    Cue 3: Snap
      Levels    warm 65, cool 5 (locked)
      From      Cue 2: More
      Wanted    #806437 on backdrop
      Achieved  #d9a53b
      Miss      ΔE 40.3, out of reach
    """)
}
