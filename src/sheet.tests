import ./findings { doubt_text }
import ./helpers { read_and_plan }
import ./planning { Tradeoff, Wants }

// The lamp is at its standard throw from the spot, so the spot is as bright as the lamp's level.
fn one_lamp(cue: Str) -> (Show, Plan) {
  read_and_plan("""
    fabric white 100 100 100 100 100 100 100 100
    stage size 8 4 4 floor white backdrop white
    lamp key at 0 2 -2 aim 0 2 4 beam 60 range 0 50
    cue Dusk {cue}
    """)
}

fn sheet_for(cue: Str) -> Text {
  (entered, made) = one_lamp(cue)
  page(entered, 0, made, []).printed(entered)
}

test "a cue with no wanted color has only its levels" {
  expect sheet_for("lock key 7") == "Cue 1: Dusk\n  Levels    key 7 (locked)\n"
}

// Half of white's light is #bcbcbc, and its L is 76.07.
test "a color that's out of reach shows what's achieved, and the miss" {
  expect sheet_for("want white spot 0 2 4") == """
    Cue 1: Dusk
      Levels    key 50
      Wanted    #ffffff on backdrop
      Achieved  #bcbcbc
      Miss      ΔE 23.9, out of reach

    """
}

test "a search that was cut short, and a color that a screen clips, are both pointed out" {
  (entered, made) = one_lamp("want white spot 0 2 4")
  outcome = made.outcomes()[0]
  doubtful = Outcome { ..outcome, achieved: outcome.achieved * 4.0, least_miss: 1.99 }
  expect page(entered, 0, Plan { ..made, wants: :one(doubtful) }, []).printed(entered).lines()[3..]
    == [
      "  Achieved  #ffffff (beyond a screen)",
      "  Miss      ΔE 23.9, not reached",
      "  Note      The search was cut short. Other levels may come closer, but none below ΔE 1.9.",
    ]
  expect doubt_text(Plan { ..made, wants: :one(Outcome { ..outcome, least_miss: 0.0 }) })
    == "The search was cut short. Other levels may come closer."
}

test "a doubt gets a note from ΔE 0.05, and a miss counts as reached up to 2.3" {
  (_, made) = one_lamp("want white spot 0 2 4")
  outcome = made.outcomes()[0]
  expect doubt_text(Plan {
    ..made,
    wants: :one(Outcome { ..outcome, miss: 5.0, least_miss: 4.951 }),
  }) is none

  expect doubt_text(Plan {
    ..made,
    wants: :one(Outcome { ..outcome, miss: 5.0, least_miss: 4.949 }),
  }) is not none

  expect miss_text(Outcome { ..outcome, miss: 2.3, least_miss: 2.3 }) == "ΔE 2.3, reached"
  expect miss_text(Outcome { ..outcome, miss: 2.31, least_miss: 2.3 }) == "ΔE 2.3, not reached"
  expect miss_text(Outcome { ..outcome, miss: 2.31, least_miss: 2.31 }) == "ΔE 2.3, out of reach"
  expect miss_text(Outcome { ..outcome, miss_alone: 2.3, least_miss: 0.0 }) == "ΔE 23.9, traded off"
  expect miss_text(Outcome { ..outcome, miss_alone: 2.31, least_miss: 0.0 })
    == "ΔE 23.9, not reached"
}

fn labels_when_in_doubt(cue: Str, doubt: F64) -> Text {
  (entered, made) = one_lamp(cue)
  wants: Wants = match made.wants {
    :nothing => :nothing
    :one(outcome) => :one(Outcome { ..outcome, least_miss: outcome.miss - doubt })
    :several(tradeoff) => :several(Tradeoff { ..tradeoff, least_total: tradeoff.total - doubt })
  }

  doubtful = page(entered, 0, Plan { ..made, wants }, [])
  Page { ..doubtful, warnings: ["!"] }.printed(entered)
    .lines()[2..]
    .map(line => if line.contains("cut short") { "Doubt" } else { line[..12].trim() })
    .join(" ")
}

test "a doubt follows the lone miss, or else the total, where even the least is noted" {
  unseen = "want white spot 3.9 0 0.1"
  expect labels_when_in_doubt(unseen, 1.0) == "Wanted Achieved Miss Doubt Note Warning"
  expect labels_when_in_doubt("want white on backdrop {unseen}", each(1.0, 0.001))
    == "Wanted Achieved Miss Wanted Achieved Miss Note Total Doubt Warning"
}

test "a lone want's weight changes nothing" {
  cue = "want {each("white", "#bebebe", "gray")} spot 0 2 4"
  expect sheet_for("weight 100 {cue}") == sheet_for(cue)
}

fn warnings_for(lightnesses: [F64]) -> List<Text> {
  worn = List.filled_by(lightnesses.size, at => {
    y = ((lightnesses[at] + 16.0) / 116.0).powi(3)
    Costume { wearer: "A{at}", fabric: "f{at}", steps: [color.Color { x: y, y, z: y }] }
  })

  warnings(worn, costumes.looks(worn, [1], 10.0))
}

test "a warning names both costumes, unless they're all alike" {
  expect warnings_for([50.0, 80.0, 59.9]) == ["A0 (f0) and A2 (f2) look alike: ΔE94 9.9."]
  expect warnings_for([50.0, 80.0, 60.1]).is_empty()
  expect warnings_for([50.0, 57.0, 64.0]).size == 2
  expect warnings_for([50.0, 51.0, 52.0]) == ["All 3 costumes look alike."]
  expect warnings_for([50.0]).is_empty() and warnings_for([]).is_empty()
}
