// Everything that the volunteer enters.
import ./beam { Beam }
import ./dimmer { Dimmer, Level }
import ./seat { Seat }
import ./stage { Stage }

pub data Lamp { name: Text, beam: Beam, dimmer: Dimmer }

// `full` is the level at which a lamp gives all its light.
pub data Show { set: Stage, view: Seat, full: Level, lamps: List<Lamp> }
