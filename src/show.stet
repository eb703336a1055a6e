// Everything that the volunteer enters.
import colors
import ./beam { Beam }
import ./color { Color }
import ./dimmer { Dimmer, Level, Scale }
import ./seat { Seat }
import ./stage { Patch, Stage }

pub data Lamp { name: Text, beam: Beam, dimmer: Dimmer }

// Holds one of the show's lamps at a level for one cue. `line` is where the show file asks for it.
pub data Lock { lamp: Size, level: Level, line: Int }

// The label says what the spot is on, as in "Puck's costume".
pub data Spot { patch: Patch, label: Text }

pub type Weight = Int where 1 <= it <= 100
pub data Goal { spot: Spot, wanted: colors.Color, weight: Weight }

// Each lamp rests at the level that the cue at position `from` gave it, or else at its own. Unless
// it's locked, that rest is scaled by `scale`, and `within` is the most it may move from there.
pub data Cue {
  name: Text,
  locks: List<Lock>,
  goals: List<Goal>,
  from: Size? = none,
  scale: Scale? = none,
  within: Level? = none,
}

// `full` is the level at which a lamp gives all its light. Two costumes look alike if their ΔE94 is
// less than `alike_below`.
pub data Show {
  set: Stage,
  view: Seat,
  full: Level,
  alike_below: F64,
  lamps: List<Lamp>,
  cues: List<Cue>,
}

// Returns the color that one level of each lamp adds to the patch.
pub fn Show.steps_at(self, patch: Patch) -> List<Color> {
  claim result.size == @lamps.size

  @lamps.map(lamp => lamp.beam.color_of(patch, @set) / F64(@full))
}
