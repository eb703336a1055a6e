// Works out a costume's average color, by sending rays at it from the seat. One round of rays does
// for a costume that's plainly lit, and a thin strip that shows or is lit gets many. The rays
// depend on neither the pictures' size nor the cues, so those can't change the answer.
import ./color { Color }
import ./show { Show }
import ./stage { Patch, Stage, Thing }

// A frame's rays are most even when their count is a power of 2 times a power of 3.
const rays_per_round = 32 * 81

// On an actor of usual height, a round has a ray for about every 4 cm².
const rounds_to_find_light = 6     // Even a collar that's 1 cm high has then had a dozen.
const rounds_to_find_costume = 50  // By then, so has every 1 cm².
const max_rounds = 400             // That's a ray for every 1 mm².

// With this many samples in a lamp's light, its average is right to within a few percent.
const enough_lit_samples = 400.0

// With this many samples in all, a white one more or less moves even black by just ΔE 0.2.
const samples_per_white = 4000.0

// Returns the color that one level of each lamp adds to the costume. Only the part that's in sight
// of the seat counts, unless that's none of it.
pub fn average_steps(entered: Show, actor: Thing) -> List<Color> {
  tallies = sample(entered, actor, entered.set.between(entered.view.eye, actor.bounds))
    else sample(entered, actor, Stage { things: [actor] })
    else panic("some of a costume shows from every side")
  tallies.map(tally => tally.average() / F64(entered.full))
}

// One lamp's light at full, on the patches that were sampled. `brightest` is the most that it gave
// to one of them, and `strength` is about the most that it could give to one that was missed.
type Tally { strength: F64, total: Color = color.black, count: Int = 0, brightest: F64 = 0.0 }

fn brightness_of(look: Color) -> F64 { max(look.x, max(look.y, look.z)) }

fn Tally.add(edit self, look: Color) {
  @total += look
  @count += 1
  @brightest = max(@brightest, brightness_of(look))
}

fn Tally.average(self) -> Color { @total / F64(@count) }

fn Tally.is_settled(self) -> Bool {
  if @count == 0 { return false }

  // Beyond white, a few percent would be too much.
  glare = max(brightness_of(@average()), 1.0).sqrt()
  brightness_of(@total) > @brightest * enough_lit_samples * glare
}

// Says whether the light that's still in doubt is too little to see.
fn is_doubt_faint(unsettled: [Tally], samples: Int) -> Bool {
  faint = F64(samples) / samples_per_white
  unsettled.sum(tally => tally.brightest) < faint and unsettled.all(tally => tally.strength < faint)
}

// Returns a tally for each lamp, or none if `in_view` shows none of the costume.
fn sample(entered: Show, actor: Thing, in_view: Stage) -> List<Tally>? {
  frame = entered.view.frame_around(actor.bounds)
  shading = entered.lamps.map(lamp => entered.set.between(lamp.beam.axis.from, actor.bounds))
  var samples = 0
  var tallies = entered.lamps.map(lamp => Tally {
    strength: brightness_of(lamp.beam.strongest_on(actor.bounds)),
  })

  for round in 1..=max_rounds {
    var patches = List<Patch>()
    for number in (round - 1) * rays_per_round..round * rays_per_round {
      patch = actor.seen_along(frame.ray(number)) else continue
      if patch.is_costume and in_view.shows(actor, patch.point, entered.view.eye) {
        patches.push(patch)
      }
    }

    samples += patches.size
    if samples == 0 and round == rounds_to_find_costume { return none }

    for at, lamp in entered.lamps {
      if tallies[at].is_settled() { continue }
      for patch in patches { tallies[at].add(lamp.beam.color_of(patch, shading[at])) }
    }

    unsettled = tallies.filter(tally => not tally.is_settled())
    if unsettled.is_empty() { break }
    if round >= rounds_to_find_light and is_doubt_faint(unsettled, samples) { break }
  }

  tallies
}
