// Where everybody is. Each follows a routine that depends only on the time and the swell.
import math { tau }

import ./cast { Role }
import ./slosh { swing_ticks }
import ./space { Point }
import ./swell { Swell }

pub const bowl_height = 0.9
const arm_length = 0.9

// A waltz's oval is this long for each meter that it's wide.
pub const oval_depth = 0.75

pub type Routine =
  | stands
  // Goes round an oval in this many bars of the waltz, and the other way if they're negative.
  | waltzes(radius: F64, bars: Int)
  // Goes downhill across the deck, as far as `reach` to either side.
  | slides(reach: F64)
  // Goes up and down the rail.
  | paces(reach: F64, bars: Int)

pub data Member { role: Role, home: Point, routine: Routine }

pub fn place(role: Role, x: F64, z: F64, routine: Routine = :stands) -> Member {
  Member { role, home: Point { x, z }, routine }
}

// A member of the party at one moment.
pub data Body { role: Role, at: Point }

pub fn Member.body(self, swell: Swell, tick: Int) -> Body {
  offset = match @routine {
    :stands => Point {}
    :waltzes(radius, bars) =>
      Point { x: turn(tick, bars).cos(), z: oval_depth * turn(tick, bars).sin() } * radius
    :slides(reach) => Point { x: reach * swell.drift(tick) }
    :paces(reach, bars) => Point { z: reach * turn(tick, bars).sin() }
  }

  Body { role: @role, at: @home + offset }
}

fn turn(tick: Int, bars: Int) -> F64 { tau * F64(tick) / F64(bars * swing_ticks) }

// Everyone aboard but the cook. A crossing is copied for each forecast, and the copies share these.
pub type Party { members: Frozen<List<Member>>, swell: Swell }

pub fn Party.new(take members: List<Member>, swell: Swell) -> Party {
  Party { members: Frozen.of(members), swell }
}

pub fn Party.bodies(self, tick: Int) -> List<Body> {
  @members.value.map(member => member.body(@swell, tick))
}

pub fn Party.roles(self) -> List<Role> { @members.value.map(member => member.role) }

pub fn Party.guests(self) -> List<Role> { @roles().filter(role => role.part == :guest) }

// Bowls are held out toward the middle of the deck.
pub fn Body.bowl(self) -> Point {
  Point { x: @at.x - arm_length * @at.x.sign(), y: bowl_height, z: @at.z }
}

// The point on the body's center line that's nearest to `point`.
pub fn Body.nearest_to(self, point: Point) -> Point {
  half = @role.length / 2.0
  Point { x: point.x.clamp(@at.x - half, @at.x + half), z: @at.z }
}

test "a bench always slides downhill" (tick: u16) {
  swell = Swell { steepness: 0.1, period: 6.0 }
  bench = Member { role: :bench, home: Point {}, routine: :slides(2.0) }
  moved = bench.body(swell, Int(tick) + 1).at.x - bench.body(swell, Int(tick) - 1).at.x
  if swell.roll(tick).abs() > 0.000001 { expect moved.sign() == swell.roll(tick).sign() }
}
