// The scenery and the actors, and what can be seen of them along a line.
import vectors { vec3 }
import ./solids { Ball, Box, Point, Ray, Solid, Taper }
import ./spectrum { Spectrum }

pub data Fabric { name: Text, reflects: Spectrum }

data Part { solid: Solid, reflects: Spectrum, is_costume: Bool = false }

pub type Role = scenery | surface(Surface) | actor(Actor)

// The floor and the backdrop are slabs, of which just this one side is meant to be seen.
pub data Surface { middle: Point, normal: Point, reflects: Spectrum }

pub data Actor { costume: Text, chest: Point, face: Point }

pub type Thing {
  pub readonly name: Text,
  pub readonly role: Role,
  pub readonly bounds: Box,
  parts: List<Part>,
}

pub fn scenery(name: Str, solid: Solid, reflects: Spectrum) -> Thing {
  Thing { name, role: :scenery, bounds: solid.bounds(), parts: [Part { solid, reflects }] }
}

const slab_thickness = 0.1

pub fn floor(stage_size: Point, reflects: Spectrum) -> Thing {
  (side, depth) = (stage_size.x / 2.0, stage_size.z)
  slab = Box { low: vec3(-side, -slab_thickness, 0.0), high: vec3(side, 0.0, depth) }
  top = Surface { middle: vec3(0.0, 0.0, depth / 2.0), normal: vec3(0.0, 1.0, 0.0), reflects }
  Thing { ..scenery("floor", :box(slab), reflects), role: :surface(top) }
}

pub fn backdrop(stage_size: Point, reflects: Spectrum) -> Thing {
  (side, height, depth) = (stage_size.x / 2.0, stage_size.y, stage_size.z)
  slab = Box { low: vec3(-side, 0.0, depth), high: vec3(side, height, depth + slab_thickness) }
  front = Surface { middle: vec3(0.0, height / 2.0, depth), normal: vec3(0.0, 0.0, -1.0), reflects }
  Thing { ..scenery("backdrop", :box(slab), reflects), role: :surface(front) }
}

pub type Cut = gown | suit

pub data Figure { feet: Point, height: F64, cut: Cut, costume: Fabric, skin: Spectrum }

pub fn actor(name: Str, figure: Figure) -> Thing {
  face = figure.point(0.0, 0.925)
  head = Solid.ball(Ball { center: face, radius: 0.075 * figure.height })
  var parts: List<Part> = [Part { solid: head, reflects: figure.skin }], bounds = head.bounds()
  for solid in figure.clothes() {
    parts.push(Part { solid, reflects: figure.costume.reflects, is_costume: true })
    bounds = bounds.joined_with(solid.bounds())
  }

  role = Role.actor(Actor { costume: figure.costume.name, chest: figure.point(0.0, 0.68), face })
  Thing { name, role, bounds, parts }
}

// A figure's measures are all shares of its height.
fn Figure.point(self, across: F64, up: F64) -> Point { @feet + vec3(across, up, 0.0) * @height }

fn Figure.taper(self, across: F64, heights: (F64, F64), radii: (F64, F64)) -> Solid {
  :taper(Taper {
    base: @point(across, heights.0),
    height: (heights.1 - heights.0) * @height,
    bottom_radius: radii.0 * @height,
    top_radius: radii.1 * @height,
  })
}

fn Figure.clothes(self) -> List<Solid> {
  var clothes: List<Solid> = [@taper(0.0, (0.8, 0.86), (0.115, 0.03))]  // The shoulders.
  for side in [-1.0, 1.0] {
    clothes.push(:ball(Ball { center: @point(side * 0.125, 0.785), radius: 0.036 * @height }))
    clothes.push(@taper(side * 0.13, (0.48, 0.785), (0.022, 0.034)))
  }

  match @cut {
    :gown => {
      clothes.push(@taper(0.0, (0.57, 0.8), (0.07, 0.115)))
      clothes.push(@taper(0.0, (0.0, 0.57), (0.22, 0.07)))
    }
    :suit => {
      clothes.push(@taper(0.0, (0.44, 0.8), (0.102, 0.115)))
      for side in [-1.0, 1.0] {
        clothes.push(@taper(side * 0.052, (0.0, 0.44), (0.036, 0.049)))
      }
    }
  }

  clothes
}

// A point on a surface. The normal points to the side that it's seen from.
pub data Patch { point: Point, normal: Point, distance: F64, reflects: Spectrum, is_costume: Bool }

pub fn Thing.seen_along(self, ray: Ray) -> Patch? {
  if @parts.size > 1 and @bounds.hit(ray) is none { return none }

  var nearest: Patch? = none
  for part in @parts {
    hit = part.solid.hit(ray) else continue
    if hit.distance < (nearest?.distance else F64.infinity()) {
      nearest = Patch {
        point: ray.at(hit.distance),
        normal: if hit.normal.dot(ray.direction) > 0.0 { -hit.normal } else { hit.normal },
        distance: hit.distance,
        reflects: part.reflects,
        is_costume: part.is_costume,
      }
    }
  }

  nearest
}

pub data Stage { things: List<Thing> }

// `thing` is a position in the stage's list.
pub data Sighting { thing: Size, patch: Patch }

pub fn Stage.seen_along(self, ray: Ray) -> Sighting? {
  var nearest: Sighting? = none
  for at, thing in @things {
    patch = thing.seen_along(ray) else continue
    seen = Sighting { thing: at, patch }
    if nearest is some(other) and not @is_in_front(seen, other) { continue }
    nearest = seen
  }

  nearest
}

// Where two surfaces are flush, the smaller thing shows, as a door does in its wall.
fn Stage.is_in_front(self, seen: Sighting, other: Sighting) -> Bool {
  lead = other.patch.distance - seen.patch.distance
  is_flush = lead.abs() < solids.tolerance and seen.patch.normal.dot(other.patch.normal) > 0.999
  if not is_flush { return lead > 0.0 }

  @things[seen.thing].bounds.diagonal() < @things[other.thing].bounds.diagonal() - solids.tolerance
}

// Leaves out things that can't come between the point and any part of the box.
pub fn Stage.possible_obstacles(self, point: Point, box: Box) -> Stage {
  ray = Ray.between(box.center(), point) else return self
  reach = ((box.high - box.low) / 2.0).map(half => half + 2.0 * solids.tolerance)
  Stage {
    things: @things.filter(thing => {
      Box { low: thing.bounds.low - reach, high: thing.bounds.high + reach }.hit(ray) is not none
    }),
  }
}

// Says whether the thing is the first that an eye sees toward the point.
pub fn Stage.shows(self, thing: Thing, point: Point, eye: Point) -> Bool {
  Ray.between(eye, point) is some(ray)
    and @seen_along(ray) is some(seen)
    and @things[seen.thing].name == thing.name
}

pub fn Stage.blocks(self, ray: Ray, length: F64) -> Bool {
  @things.any(thing => thing.seen_along(ray) is some(patch) and patch.distance < length)
}

// Returns a point just beside one on a surface, and on the open side of anything that stands there.
pub fn Stage.open_beside(self, point: Point, normal: Point) -> Point {
  solids.points_around(point).min_by(beside => {
    lifted = beside + normal * solids.tolerance
    @things.count(thing => thing.parts.any(part => part.solid.holds(lifted)))
  }) else panic("there are points on every side")
}

pub fn Stage.describe(self, seen: Sighting) -> Text {
  thing = @things[seen.thing]
  match thing.role {
    :scenery | :surface(_) => thing.name
    :actor(_) => "{thing.name}'s {if seen.patch.is_costume { "costume" } else { "face" }}"
  }
}
