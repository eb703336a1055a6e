// Rings a cue's spots on its picture, and puts any numbers beside them.
import markup
import math { tau }
import vectors { Vec2, vec2 }

pub type Place = Vec2<F64>
pub data Marker { spot: Place, number: Int? }

// A ring or a number's badge fits in a circle this wide, with a little room to spare.
const spacing = 25.0

pub fn drawn(markers: [Marker], picture_size: Place) -> List<Html> {
  spots = markers.map(marker => marker.spot)
  var taken = copy spots, leaders = List<Html>(), badges = List<Html>()
  for marker in markers {
    number = marker.number else continue
    place = room_beside(marker.spot, taken, picture_size)
    taken.push(place)
    leaders.push(leader(marker.spot, place))
    badges.push(badge(place, number))
  }

  leaders + spots.map(ring) + badges
}

// Returns the nearest place in the picture that's clear, or else the one that's least crowded.
fn room_beside(spot: Place, taken: [Place], picture_size: Place) -> Place {
  edge = vec2(spacing, spacing) / 2.0
  around = List.filled_by(12 * 8, at => {
    (angle, distance) = (tau * F64(at % 12 + 1) / 12.0, spacing * (1.1 + F64(at / 12)))
    spot + vec2(angle.cos(), -angle.sin()) * distance
  })

  inside = around.filter(place => place.max(edge).min(picture_size - edge) == place)
  inside.first_where(place => clearance(place, taken) >= spacing)
    else inside.max_by(place => clearance(place, taken))
    else panic("a picture has room on some side of any spot")
}

fn clearance(place: Place, taken: [Place]) -> F64 {
  taken.map(other => (other - place).length()).min() else F64.infinity()
}

fn written(place: Place) -> (Text, Text) { (place.x.to_fixed(1), place.y.to_fixed(1)) }

fn ring(spot: Place) -> Html {
  (x, y) = written(spot)
  """
    <circle cx="{x}" cy="{y}" r="9" fill="none" stroke="#000" stroke-width="4"/>
    <circle cx="{x}" cy="{y}" r="9" fill="none" stroke="#fff" stroke-width="2"/>
    """
}

// It starts at the ring, so that the color inside still shows.
fn leader(spot: Place, end: Place) -> Html {
  ((x1, y1), (x2, y2)) = (written(spot + (end - spot).normalize_or_zero() * 9.0), written(end))
  """
    <line x1="{x1}" y1="{y1}" x2="{x2}" y2="{y2}" stroke="#000" stroke-width="3"/>
    <line x1="{x1}" y1="{y1}" x2="{x2}" y2="{y2}" stroke="#fff" stroke-width="1.5"/>
    """
}

fn badge(place: Place, number: Int) -> Html {
  ((left, top), (x, y)) = (written(place - vec2(10.0, 9.0)), written(place + vec2(0.0, 5.0)))
  """
    <rect x="{left}" y="{top}" width="20" height="18" rx="5" fill="#000" stroke="#fff"/>
    <text x="{x}" y="{y}" font-size="14" font-weight="bold" text-anchor="middle" fill="#fff">{number}</text>
    """
}
