// Finds the costumes that look alike under a cue.
import ./color { Color }
import ./dimmer { Level }
import ./mixing
import ./show { Show }
import ./stage { Thing }

// `steps` has the color that one level of each lamp adds to the costume, on average.
pub data Costume { wearer: Text, fabric: Text, steps: List<Color> }

// The grid is the same whatever the pictures' size, so that their size can't change a warning.
const samples_across = 64

pub fn measure(entered: Show) -> List<Costume> {
  entered.set.things.filter_map(thing => {
    :actor(actor) = thing.role else return none
    Costume { wearer: thing.name, fabric: actor.costume, steps: average_steps(entered, thing) }
  })
}

// Whatever stands in front of the actor still casts its shadow, but doesn't hide the costume, since
// other seats can see around it.
fn average_steps(entered: Show, actor: Thing) -> List<Color> {
  var totals = List.filled(entered.lamps.size, color.black), count = 0
  for ray in entered.view.rays_over(actor.bounds, samples_across) {
    patch = actor.seen_along(ray) else continue
    if not patch.is_costume { continue }

    for lamp, step in entered.steps_at(patch) { totals[lamp] += step }
    count += 1
  }

  if count == 0 { panic("some of a costume shows from every side") }
  totals.map(total => total / F64(count))
}

// Two positions in the list of costumes.
pub data Pair { first: Size, second: Size }

// How each costume looks in one cue.
pub data Looks { colors: List<Color>, alike: List<Pair> }

pub fn looks(costumes: [Costume], levels: [Level], alike_below: F64) -> Looks {
  colors = costumes.map(costume => mixing.mix(costume.steps, levels))
  Looks { alike: alike_pairs(colors, alike_below), colors }
}

spec fn lists_all_before(
  pairs: [Pair],
  row: Int,
  column: Int,
  colors: [Color],
  below: F64,
) -> Bool {
  (every pair in pairs {
    pair.first < pair.second < colors.size
      and color.difference_94(colors[pair.first], colors[pair.second]) < below
  })
    and every first in 0..colors.size {
      every second in first + 1..colors.size {
        if (first < row or first == row and second < column)
            and color.difference_94(colors[first], colors[second]) < below {
          pairs.has(Pair { first, second })
        }
      }
    }
}

fn alike_pairs(colors: [Color], alike_below: F64) -> List<Pair> {
  // Every two costumes that look alike are listed, and no others.
  claim every first in 0..colors.size {
    every second in first + 1..colors.size {
      result.has(Pair { first, second })
        == (color.difference_94(colors[first], colors[second]) < alike_below)
    }
  }

  claim every pair in result { pair.first < pair.second < colors.size }

  var pairs = List<Pair>()
  for first in 0..colors.size {
    for second in first + 1..colors.size {
      invariant lists_all_before(pairs, first, second, colors, alike_below)

      if color.difference_94(colors[first], colors[second]) < alike_below {
        pairs.push(Pair { first, second })
      }
    }
  }

  pairs
}
