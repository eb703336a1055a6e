// Which comments end the entry above them. syntax.tests tries every form of one.
import server/scenarios
import ../command { expect_refusal, front_light, hall }

test "a lock under a cue that's commented out is refused" with scenarios {
  play = """
    {front_light}
    cue Day
      lock front 80

    cue Dusk
      scale 50

    # cue Night
      lock front 5
    """
  expect_refusal(play, 15, hall)
}
