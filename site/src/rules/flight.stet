// Where a drop in the air goes next.
import ./cast { Role }
import ./party { Body, bowl_height }
import ./reels { Reel }
import ./soup { Drop, Fate, Stain }
import ./space { Point, scatter, tick_seconds }
import ./tongue { gravity, pan_height, pan_radius }

// People lunge for soup that comes down within this distance of their bowls.
pub const reach = 0.85

// A drop is caught as it falls past this height, or not at all.
const brim = bowl_height + 0.01

// How far a drop can skid from where it hits the deck.
const spatter = 0.4

// Every other drop that hits the deck this near someone splashes up onto them.
const splash_zone = 1.9

pub fn fate(drop: Drop, bodies: [Body], setting: Reel, tick: Int, stains_so_far: Int) -> Fate {
  // Only a guest or a newlywed who's there can catch a drop, and only someone there is splashed.
  claim if result is :caught(role) {
    role.part is :guest | :newlywed and bodies.any(body => body.role == role)
  }

  claim if result is :splashes(stain) and stain.surface is :person(role) {
    role.part != :furniture and bodies.any(body => body.role == role)
  }

  // No drop falls on from inside the pan, which is 1.2 m across and lies from 1.7 m up to 2.
  claim if result is :flies(next) and next.velocity.y < 0.0 and 1.7 < next.at.y <= 2.0 {
    not bodies.any(body => body.role == :cook and body.at.distance_to(next.at) <= 0.6)
  }

  velocity = drop.velocity - Point { y: gravity * tick_seconds }
  at = drop.at + (drop.velocity + velocity) * (tick_seconds / 2.0)
  moved = Drop { ..drop, at, velocity }
  if at.y <= brim < drop.at.y and bodies.first_where(body => can_catch(body, moved)) is some(body) {
    return :caught(body.role)
  }

  if velocity.y < 0.0 and is_on_the_pan(bodies, at) {
    return :splashes(Stain.on_person(:cook, stains_so_far))
  }

  if velocity.y < 0.0 and bodies.first_where(body => is_hit(body, moved)) is some(body) {
    return :splashes(Stain.on_person(body.role, stains_so_far))
  }

  if at.y > 0.0 { return :flies(moved) }
  spot = Point { x: at.x + spatter * scatter(tick, 1), z: at.z + spatter * scatter(tick, 2) }
  if not setting.has_deck_under(at) {
    afloat = if setting.has_deck_under(spot) { Point { ..at, y: 0.0 } } else { spot }
    return :splashes(Stain { surface: :sea, at: afloat })
  }

  if tick % 2 == 0 and within_splash(bodies, at) is some(body) {
    return :splashes(Stain.on_person(body.role, stains_so_far))
  }

  :splashes(Stain { surface: if setting.has_deck_under(spot) { :deck } else { :sea }, at: spot })
}

// Where a drop comes down to this height, if nothing is in its way.
pub fn touchdown(drop: Drop, height: F64) -> Point {
  (rise, fall) = (drop.velocity.y, max(0.0, drop.at.y - height))
  time = (rise + (rise * rise + 2.0 * gravity * fall).sqrt()) / gravity
  Point { ..drop.at + drop.velocity * time, y: height }
}

pub fn can_reach(body: Body, at: Point) -> Bool {
  body.role.has_bowl() and body.bowl().distance_to(at) <= reach
}

pub fn can_catch(body: Body, drop: Drop) -> Bool { not drop.is_jolted and can_reach(body, drop.at) }

// Whether the cook is comfortably in line with a bowl, for a throw straight across the deck.
pub fn is_level(body: Body, cook: Point) -> Bool { (cook.z - body.at.z).abs() < 0.6 * reach }

// The cook holds the pan over his head, and it's wider than he is.
fn is_on_the_pan(bodies: [Body], at: Point) -> Bool {
  Role.cook.height < at.y <= pan_height
    and bodies.any(body => body.role == :cook and body.at.distance_to(at) <= pan_radius)
}

// People lean out of the way of soup that they can catch.
fn is_hit(body: Body, drop: Drop) -> Bool {
  body.role.part != :furniture
    and drop.at.y <= body.role.height
    and body.at.distance_to(drop.at) <= body.role.radius
    and not can_catch(body, drop)
}

fn within_splash(bodies: [Body], at: Point) -> Body? {
  bodies
    .filter(body => body.role.part != :furniture and body.at.distance_to(at) < splash_zone)
    .min_by(body => body.at.distance_to(at))
}
