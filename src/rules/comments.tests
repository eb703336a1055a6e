// Which comments end the entry above them. syntax.tests tries every form of one.
import server/scenarios
import ../command { center_seat, expect_refusal, expect_sheet, front_light, hall }

test "a lock under a cue that's commented out is refused" with scenarios {
  play = """
    {front_light}
    cue Day
      lock front 80

    cue Dusk
      scale 50

    # cue Night
      lock front 5
    """
  expect_refusal(play, 15, hall)
}

test "a comment that's doubled, quoted or indented leaves its cue open" with scenarios {
  play = """
    {center_seat}
    lamp front at 0 3 -4 aim 0 1 2 beam 90 level 100
    lamp side at 4 3 -1 aim 0 1 2 beam 90 level 60
    lamp door at 3 4 1 aim 3 0 1 beam 20 level 40
    cue Dusk
    ## cue Night
      lock front 5
    # "cue" Night
      scale 50
      # cue Night
      lock side 7
    """
  expect_sheet(play, """
    Cue 1: Dusk
      Levels    front 5 (locked), side 7 (locked), door 20
      Scale     50%
    """)
}
