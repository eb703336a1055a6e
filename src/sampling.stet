// Works out a costume's average color, by sending rays at it from the seat. One round of rays does
// for a costume that's plainly lit, and a thin strip that shows or is lit gets many. The rays
// depend on neither the pictures' size nor the cues, so those can't change the answer.
import ./color { Color }
import ./frame { Frame, rays_per_round }
import ./show { Lamp, Show }
import ./solids { Point }
import ./stage { Patch, Stage, Thing }

// On an actor of usual height, a round has a ray for about every 4 cm².
const rounds_to_find_light = 6     // Even a collar that's 1 cm high has then had a dozen.
const rounds_to_find_costume = 50  // By then, so has every 1 cm².
const max_rounds = 400             // That's a ray for every 1 mm².

// With this many samples in a lamp's light, its average is right to within a few percent.
const enough_lit_samples = 400.0

// With this many samples in all, a white one more or less moves even black by just ΔE 0.2.
const samples_per_white = 4000.0

// Returns the color that one level of each lamp adds to the costume. Only the part that's in sight
// of the seat counts, unless that's none of it.
pub fn average_steps(entered: Show, actor: Thing) -> List<Color> {
  tallies = sample(entered, actor, entered.set.possible_obstacles(entered.view.eye, actor.bounds))
    else sample(entered, actor, Stage { things: [actor] })
    else panic("some of a costume shows from every side")
  tallies.map(tally => tally.average() / F64(entered.full))
}

// Returns a tally for each lamp, or none if `in_view` shows none of the costume.
fn sample(entered: Show, actor: Thing, in_view: Stage) -> List<Tally>? {
  window = Frame.around(actor.bounds, entered.view)
  shading =
    entered.lamps.map(lamp => entered.set.possible_obstacles(lamp.beam.axis.from, actor.bounds))
  var survey = Survey.new(entered.lamps, actor)
  while not survey.is_finished() {
    patches = patches_in_sight(actor, window, survey.rounds, in_view, entered.view.eye)
    survey.add_round(patches, entered.lamps, shading)
  }

  if survey.samples == 0 { none } else { survey.tallies }
}

// Returns where one round of rays meets the costume, except for places that are hidden from the
// eye.
fn patches_in_sight(
  actor: Thing,
  window: Frame,
  round: Int,
  in_view: Stage,
  eye: Point,
) -> List<Patch> {
  var patches = List<Patch>()
  for at in 0..rays_per_round {
    patch = actor.seen_along(window.ray(round, at)) else continue
    if patch.is_costume and in_view.shows(actor, patch.point, eye) { patches.push(patch) }
  }

  patches
}

// What's known of a costume so far. There's a tally for each lamp, and `samples` counts the
// patches.
type Survey { tallies: List<Tally>, rounds: Int = 0, samples: Int = 0 }

fn Survey.new(lamps: [Lamp], actor: Thing) -> Survey {
  Survey {
    tallies: lamps.map(lamp => Tally {
      strength: brightness_of(lamp.beam.strongest_on(actor.bounds)),
    }),
  }
}

// `shading` has the things that could be in each lamp's way.
fn Survey.add_round(edit self, patches: [Patch], lamps: [Lamp], shading: [Stage]) {
  @rounds += 1
  @samples += patches.size
  for at, lamp in lamps {
    if @tallies[at].is_settled() { continue }
    for patch in patches { @tallies[at].add(lamp.beam.color_of(patch, shading[at])) }
  }
}

// Sampling ends when the color is sure. It gives up on a costume that isn't found, or on light that
// never settles.
fn Survey.is_finished(self) -> Bool {
  if @samples == 0 {
    @rounds == rounds_to_find_costume
  } else {
    @is_sure() or @rounds == max_rounds
  }
}

fn Survey.is_sure(self) -> Bool {
  unsettled = @tallies.filter(tally => not tally.is_settled())
  unsettled.is_empty() or @rounds >= rounds_to_find_light and is_doubt_faint(unsettled, @samples)
}

// Says whether the light that's still in doubt is too little to see.
fn is_doubt_faint(unsettled: [Tally], samples: Int) -> Bool {
  faint = F64(samples) / samples_per_white
  unsettled.sum(tally => tally.brightest) < faint and unsettled.all(tally => tally.strength < faint)
}

// One lamp's light at full, on the patches that were sampled. `brightest` is the most that it gave
// to one of them, and `strength` is about the most that it could give to one that was missed.
type Tally { strength: F64, total: Color = color.black, count: Int = 0, brightest: F64 = 0.0 }

fn brightness_of(look: Color) -> F64 { max(look.x, max(look.y, look.z)) }

fn Tally.add(edit self, look: Color) {
  @total += look
  @count += 1
  @brightest = max(@brightest, brightness_of(look))
}

fn Tally.average(self) -> Color { @total / F64(@count) }

fn Tally.is_settled(self) -> Bool {
  if @count == 0 { return false }

  // Beyond white, a few percent would be too much.
  glare = max(brightness_of(@average()), 1.0).sqrt()
  brightness_of(@total) > @brightest * enough_lit_samples * glare
}
