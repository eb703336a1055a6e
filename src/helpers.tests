// Small steps that several modules' tests share.
import colors
import ./color { Color }
import ./planning { Plan }
import ./show { Show }
import ./show_file
import ./solids { Point }
import ./syntax { Mistake }

// Returns the mistake as "LINE: MESSAGE", or "none".
pub fn mistake_of<T>(reading: fn() -> T fails Mistake) -> Text {
  _ = reading() catch mistake { return "{mistake.line}: {mistake.message}" }
  "none"
}

pub fn shown(rgb: [u8; 3]) -> Color { color.of_screen(colors.rgb(rgb[0], rgb[1], rgb[2])) }

// Reads a show, and plans its first cue.
pub fn read_and_plan(source: Str) -> (Show, Plan) {
  entered = show_file.parse(source)
  (entered, planning.plan(entered, entered.cues[0]))
}

// Writes a point as a person would, to the centimeter.
pub fn typed(point: Point) -> Text {
  "{point.x.to_fixed(2)} {point.y.to_fixed(2)} {point.z.to_fixed(2)}"
}
