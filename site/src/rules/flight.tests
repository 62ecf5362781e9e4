import ./helpers { party_of }
import ./cast { Role }
import ./soup { Surface }
import ./tongue { Tongue }

const bodies: List<Body> = [
  Body { role: :accordionist, at: Point { x: 2.5, z: 10.0 } },
  Body { role: :grandmother, at: Point { x: 4.8, z: 10.0 } },
  Body { role: :bench, at: Point { x: -3.0, z: 10.0 } },
]

// Throws a drop from the middle of the deck, to come down at `x`.
fn landing(x: F64, tick: Int = 1) -> Fate {
  thrown = Tongue { start: 0, side: x.sign(), target: Point { x, y: 0.9, z: 10.0 }, size: 1 }
  var outcome = Fate.flies(thrown.next_drop(Point { z: 10.0 }))
  while outcome is :flies(drop) { outcome = fate(drop, bodies, :one, tick, 0) }
  outcome
}

fn splashed(x: F64, tick: Int = 1) -> Surface? {
  :splashes(stain) = landing(x, tick: tick) else return none
  stain.surface
}

test "soup sails over the accordionist into Grandmother's dish" {
  expect landing(each(3.4, 3.9, 4.4)) == :caught(:grandmother)
}

test "a miss stains whatever it comes down on" {
  expect splashed(1.5) == :deck
  expect splashed(2.7) == :person(:accordionist)
  expect splashed(5.1) == :person(:grandmother)
  expect splashed(7.0) == :sea
}

test "soup falls through a bench's slats" { expect splashed(-3.0) == :deck }

test "every other drop of a near miss splashes up onto whoever is nearest" {
  expect splashed(1.5, tick: 2) == :person(:accordionist)
  expect splashed(-1.5, tick: 2) == :deck
}

test "soup that goes over the rail behind Grandmother doesn't splash her" {
  expect splashed(5.8, tick: each(1, 2)) == :sea
}

test "whatever comes down beyond the rail is lost at sea" (
  reel: Reel,
  tick: u16,
  along: u8,
  out: u8,
) {
  z = (reel.length + 3.0) * F64(along) / 255.0
  x = each(-1.0, 1.0) * (reel.half_width(z) + 0.01 * F64(out))
  drop = Drop { at: Point { x, y: 0.01, z }, velocity: Point { y: -5.0 }, tongue: 0 }
  :splashes(stain) =
    fate(drop, party_of(reel).bodies(tick), reel, tick, 0) else panic("expected a splash")
  expect stain.surface == :sea and stain.at.x.abs() >= reel.half_width(stain.at.z)
  expect stain.at.distance_to(drop.at) < 0.6
}

test "the deck narrows at the bow, so the same throw goes overboard there" {
  (z, surface) = each((20.0, Surface.deck), (34.0, Surface.sea))
  drop = Drop { at: Point { x: 4.5, y: 0.01, z }, velocity: Point { y: -5.0 }, tongue: 0 }
  expect fate(drop, [], :one, 1, 0) is :splashes(stain) and stain.surface == surface
}

test "a jolted drop that falls on anyone's bowl is a stain, where a wave's is caught" {
  holders = Role.all.filter(role => role.has_bowl())
  body = Body { role: holders[each(0..holders.size)], at: Point { x: 4.0, z: 10.0 } }
  is_jolted = each(true, false)
  at = Point { ..body.bowl(), y: 2.0 }
  var outcome = Fate.flies(Drop { at, velocity: Point {}, tongue: 0, is_jolted })
  while outcome is :flies(drop) { outcome = fate(drop, [body], :one, 1, 0) }
  expect if is_jolted { outcome is :splashes(_) } else { outcome == :caught(body.role) }
}

test "soup that comes down anywhere on the pan stains the cook, and soup beside it flies on" (
  bearing: u8,
  out: u8,
  height: u8,
  is_jolted: Bool,
) {
  // He stands where Grandmother would catch all of it.
  cook = Body { role: :cook, at: Point { x: 3.9, z: 10.0 } }
  (angle, is_over_the_pan) = (F64(bearing) / 40.0, each(true, false))
  distance = if is_over_the_pan { 0.599 - F64(out) / 426.0 } else { 0.601 + F64(out) / 2000.0 }
  at = cook.at + Point { x: angle.cos(), z: angle.sin() } * distance
  var outcome = Fate.flies(Drop {
    at: Point { ..at, y: 2.01 + F64(height) / 200.0 },
    velocity: Point {},
    tongue: 0,
    is_jolted,
  })

  while outcome is :flies(drop) and drop.at.y > 1.7 {
    outcome = fate(drop, bodies + [cook], :one, 1, 0)
  }

  expect if is_over_the_pan {
    outcome is :splashes(stain) and stain.surface == :person(:cook)
  } else {
    outcome is :flies(_)
  }
}
