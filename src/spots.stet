// Finds the spot at which a want is judged. Nothing is ever between the seat and a spot, though the
// spot may be outside the picture.
import ./seat { Seat }
import ./show { Spot }
import ./solids { Point }
import ./stage { Patch, Sighting, Stage, Surface }

// Why there's no such spot. `turned_away` means that the seat is level with a surface, or behind
// it.
pub type Refusal = nothing_there | hidden_by(Text) | turned_away(Text) | not_an_actor(Text)

// A stage as it's seen from a seat. A thing is given by its position, `at`, in the stage's list.
pub data Finder { set: read Stage, view: Seat }

pub fn Finder.toward(self, point: Point) -> Spot { @labeled(@seen_toward(point)) }

pub fn Finder.on(self, at: Size) -> Spot {
  thing = @set.things[at]
  match thing.role {
    :scenery => @labeled(@seen_on(at, thing.bounds.center(), is_costume: false))
    :actor(actor) => @labeled(@seen_on(at, actor.chest, is_costume: true))
    :surface(surface) => @middle_of(at, surface)
  }
}

pub fn Finder.face(self, at: Size) -> Spot {
  thing = @set.things[at]
  :actor(actor) = thing.role else fail Refusal.not_an_actor(thing.name)
  @labeled(@seen_on(at, actor.face, is_costume: false))
}

// The seat decides only whether the middle shows. Every seat gets the very same point and normal,
// in case a shadow's edge runs through the middle.
fn Finder.middle_of(self, at: Size, surface: Surface) -> Spot {
  (name, to_eye) = (@set.things[at].name, @view.eye - surface.middle)
  if surface.normal.dot(to_eye) < solids.tolerance { fail Refusal.turned_away(name) }
  _ = @seen_on(at, surface.middle, is_costume: false)

  patch = Patch {
    point: @set.open_beside(surface.middle, surface.normal),
    normal: surface.normal,
    distance: to_eye.length(),
    reflects: surface.reflects,
    is_costume: false,
  }

  Spot { patch, label: name }
}

// Fails unless the right part of this thing is what's seen toward the point. From a steep seat, an
// actor's own head can hide her chest, or her costume her face.
fn Finder.seen_on(self, at: Size, point: Point, is_costume: Bool) -> Sighting {
  seen = @seen_toward(point)
  if seen.thing != at or seen.patch.is_costume != is_costume {
    fail Refusal.hidden_by(@set.describe(seen))
  }

  seen
}

// Round numbers often put a point right on an edge, where a ray could slip past, or meet a face
// that's covered. So this looks just beside it, and of the faces that meet there takes the top one.
fn Finder.seen_toward(self, point: Point) -> Sighting {
  around = @view.rays_around(point).filter_map(ray => @set.seen_along(ray))
  nearest = around.map(seen => seen.patch.distance).min() else F64.infinity()
  meeting = around.filter(seen => seen.patch.distance < nearest + solids.tolerance)
  meeting.max_by(seen => seen.patch.normal.y) else fail Refusal.nothing_there
}

fn Finder.labeled(self, seen: Sighting) -> Spot {
  Spot { patch: seen.patch, label: @set.describe(seen) }
}
