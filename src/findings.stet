// What's said about a cue's wants, in the order that the sheet and the card both say it.
import ./planning { Outcome, Plan, Tradeoff }
import ./seat { Seat }

// A want has a number only if it's one of several.
pub type Finding = want(Outcome, number: Int?) | total(Text) | note(Text)

pub fn of(made: Plan, view: Seat) -> List<Finding> {
  // Every want is reported, and so is any doubt about the search.
  claim every outcome in made.outcomes() {
    any finding in result { finding is :want(said, _) and identical(said, outcome) }
  }

  claim if doubt_text(made) is some(doubt) {
    any finding in result { finding is :note(said) and said == doubt }
  }

  // There's a total just when there are several wants.
  claim (any finding in result { finding is :total(_) }) == (made.outcomes().size >= 2)
  claim if made.wants is :several(tradeoff) {
    any finding in result { finding is :total(said) and said == total_text(tradeoff) }
  }

  // A doubt comes right after the miss or the total that it's about.
  doubt = note_of(doubt_text(made))
  match made.wants {
    :nothing => []
    :one(outcome) => [Finding.want(outcome, none)] + doubt + note_of(view_text(outcome, view))
    :several(tradeoff) => numbered(tradeoff.outcomes, view) + [:total(total_text(tradeoff))] + doubt
  }
}

fn numbered(outcomes: [Outcome], view: Seat) -> List<Finding> {
  var found = List<Finding>()
  for at, outcome in outcomes {
    found.push(:want(outcome, at + 1))
    found += note_of(view_text(outcome, view))
  }

  found
}

fn note_of(text: Text?) -> List<Finding> {
  if text is some(note) { [:note(note)] } else { [] }
}

pub fn total_text(tradeoff: Tradeoff) -> Text {
  claim result == "ΔE {tradeoff.total.to_fixed(1)}"

  "ΔE {tradeoff.total.to_fixed(1)}"
}

// A miss is printed to a tenth, so a smaller doubt than this isn't worth a note.
const notable_doubt = 0.05

// A total is promised to be the very smallest, so any doubt about that gets a note.
pub fn doubt_text(made: Plan) -> Text? {
  claim (result is none) == match made.wants {
    :nothing => true
    :one(outcome) => outcome.miss - outcome.least_miss < 0.05
    :several(tradeoff) => tradeoff.total <= tradeoff.least_total
  }

  claim if result is some(note) { note.starts_with("The search was cut short.") }

  (is_sure, least) = match made.wants {
    :nothing => return none
    :one(outcome) => (outcome.miss - outcome.least_miss < notable_doubt, outcome.least_miss)
    :several(tradeoff) => (tradeoff.total <= tradeoff.least_total, tradeoff.least_total)
  }

  if is_sure { return none }

  rounded = (least * 10.0).floor() / 10.0
  bound = if rounded > 0.0 { ", but none below ΔE {rounded.to_fixed(1)}" } else { "" }
  "The search was cut short. Other levels may come closer{bound}."
}

fn view_text(outcome: Outcome, view: Seat) -> Text? {
  if view.place_of(outcome.goal.spot.patch.point) is not none { return none }
  "The spot is outside the picture. Another 'seat' could show it."
}
