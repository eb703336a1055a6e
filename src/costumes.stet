// Finds the costumes that look alike under a cue.
import parallel
import ./color { Color }
import ./dimmer { Level }
import ./mixing
import ./sampling
import ./show { Show }
import ./stage { Thing }

// `steps` has the color that one level of each lamp adds to the costume, on average.
pub data Costume { wearer: Text, fabric: Text, steps: List<Color> }

pub fn measure(entered: Show) -> List<Costume> {
  // No actor is left out.
  claim result.size == entered.set.things.count(thing => thing.role is :actor(_))
  claim every thing in entered.set.things {
    if thing.role is :actor(actor) {
      any costume in result {
        costume.wearer == thing.name and costume.fabric == actor.costume
      }
    }
  }

  parallel.map(entered.set.things, thing => costume_of(entered, thing)).filter_map(worn => worn)
}

fn costume_of(entered: Show, thing: Thing) -> Costume? {
  :actor(actor) = thing.role else return none
  Costume {
    wearer: thing.name,
    fabric: actor.costume,
    steps: sampling.average_steps(entered, thing),
  }
}

// Two positions in the list of costumes.
pub data Pair { first: Size, second: Size }

// How each costume looks in one cue.
pub data Looks { colors: List<Color>, alike: List<Pair> }

pub fn colors_at(costumes: [Costume], levels: [Level]) -> List<Color> {
  claim result.size == costumes.size
  claim every at, costume in costumes { identical(result[at], mixing.mix(costume.steps, levels)) }

  costumes.map(costume => mixing.mix(costume.steps, levels))
}

pub fn looks(costumes: [Costume], levels: [Level], alike_below: F64) -> Looks {
  colors = colors_at(costumes, levels)
  Looks { alike: alike_pairs(colors, alike_below), colors }
}

spec fn lists_all_before(
  pairs: [Pair],
  row: Int,
  column: Int,
  colors: [Color],
  below: F64,
) -> Bool {
  (every pair in pairs {
    pair.first < pair.second < colors.size
      and color.difference_94(colors[pair.first], colors[pair.second]) < below
  })
    and every first in 0..colors.size {
      every second in first + 1..colors.size {
        if (first < row or first == row and second < column)
            and color.difference_94(colors[first], colors[second]) < below {
          pairs.has(Pair { first, second })
        }
      }
    }
}

pub spec fn are_all_alike(colors: [Color], below: F64) -> Bool {
  are_alike_before(colors.size, 0, colors, below)
}

spec fn are_alike_before(row: Int, column: Int, colors: [Color], below: F64) -> Bool {
  every first in 0..colors.size {
    every second in first + 1..colors.size {
      if first < row or first == row and second < column {
        color.difference_94(colors[first], colors[second]) < below
      }
    }
  }
}

fn alike_pairs(colors: [Color], alike_below: F64) -> List<Pair> {
  // Every two costumes that look alike are listed, and no others.
  claim every first in 0..colors.size {
    every second in first + 1..colors.size {
      result.has(Pair { first, second })
        == (color.difference_94(colors[first], colors[second]) < alike_below)
    }
  }

  claim every pair in result { pair.first < pair.second < colors.size }

  // So counting the pairs tells whether they all look alike.
  claim (result.size == colors.size * (colors.size - 1) / 2) == are_all_alike(colors, alike_below)

  var pairs = List<Pair>()
  spec var unlike = 0
  for first in 0..colors.size {
    // Each pair in the rows so far is either listed or counted as unlike.
    invariant 2 * (pairs.size + unlike) == first * (2 * colors.size - first - 1)

    spec earlier = pairs.size + unlike
    for second in first + 1..colors.size {
      invariant lists_all_before(pairs, first, second, colors, alike_below)
      invariant unlike >= 0
        and (unlike == 0) == are_alike_before(first, second, colors, alike_below)
      invariant pairs.size + unlike == earlier + second - first - 1

      if color.difference_94(colors[first], colors[second]) < alike_below {
        pairs.push(Pair { first, second })
      } else {
        spec unlike += 1
      }
    }
  }

  pairs
}
