// The cook: how he answers the steering, what he runs into, and what that does to the pan.
import ./cast { Role }
import ./party { Body }
import ./reels { Reel }
import ./slosh { Slosh, rim }
import ./soup { panful }
import ./space { Point, tick_seconds }
import ./tongue { Tongue }

const top_speed = 2.4
const speed_gained_per_tick = 0.36
const stern = 1.0

// Hitting something faster than this knocks soup out of the pan, but only once in so many ticks.
const jolting_speed = 1.2
const dazed_ticks = 60

// Soup keeps the cook's forward speed for about this many seconds of its flight.
const forward_carry = 0.85

pub table Helm | sign: F64 {
  port         | -1.0
  steady       | 0.0
  starboard    | 1.0
}

pub table Pace | sign: F64 {
  astern       | -1.0
  halt         | 0.0
  ahead        | 1.0
}

pub data Steering { helm: Helm = :steady, pace: Pace = :halt }

pub data Cook {
  at: Point = Point { z: 2.0 },
  velocity: Point = Point {},
  slosh: Slosh = Slosh {},
  // The tongue that's leaving the pan. A drop of it is due in every tick that ends with one here.
  tongue: Tongue? = none,
  // What he last ran into, and the tick at which he gets over it.
  bump: (Role, Int)? = none,
}

// Everything outside the cook that bears on him during one tick.
pub data Surroundings { setting: Reel, tick: Int, bodies: List<Body> }

pub fn Cook.body(self) -> Body { Body { role: :cook, at: @at } }

spec fn Cook.has_just_collided(self, tick: Int) -> Bool {
  @bump is some((_, recovery)) and recovery == tick + dazed_ticks
}

pub spec fn Cook.has_new_tongue(self, earlier: Cook) -> Bool {
  @tongue is some(leaving) and earlier.tongue?.start != leaving.start
}

// The tongue is a collision's jolt, or else the wave is at this pan's rim on the side that it
// leaves.
pub spec fn Cook.has_cause_to_spill(self, tick: Int, drops_in_pan: Int) -> Bool {
  (@tongue?.is_jolt() == true and @has_just_collided(tick))
    or (@tongue?.side == 1.0 and @slosh.height == rim(drops_in_pan))
    or (@tongue?.side == -1.0 and @slosh.height == -rim(drops_in_pan))
}

pub fn Cook.step(edit self, steering: Steering, around: Surroundings, drops_in_pan: Int) {
  proved require 0 <= drops_in_pan <= panful
  claim if @has_new_tongue(old self) { @has_cause_to_spill(around.tick, drops_in_pan) }
  claim if drops_in_pan == 0 { @tongue is none }

  speed_before = @velocity.x
  if @bump is some((_, recovery)) and around.tick >= recovery { @bump = none }
  @pay_out_tongue()
  @walk(steering)
  for body in around.bodies {
    invariant if @has_new_tongue(old self) {
      @tongue?.is_jolt() == true and @has_just_collided(around.tick)
    }

    @collide(body, around.tick)
  }

  @stay_aboard(around.setting)
  @rock_pan((@velocity.x - speed_before) / top_speed, around, drops_in_pan)
}

fn Cook.pay_out_tongue(edit self) {
  edit leaving = @tongue else return
  leaving.thrown += 1
  if leaving.thrown >= leaving.size { @tongue = none }
}

fn Cook.walk(edit self, steering: Steering) {
  @velocity.x = nudged(@velocity.x, steering.helm.sign * top_speed)
  @velocity.z = nudged(@velocity.z, steering.pace.sign * top_speed)
  @at += @velocity * tick_seconds
}

fn nudged(speed: F64, wanted: F64) -> F64 {
  wanted.clamp(speed - speed_gained_per_tick, speed + speed_gained_per_tick)
}

// The cook always gives way, so he slides round whatever he meets, and is shoved by what meets him.
fn Cook.collide(edit self, body: Body, tick: Int) {
  nearest = body.nearest_to(@at)
  distance = nearest.distance_to(@at)
  overlap = body.role.radius + Role.cook.radius - distance
  if overlap <= 0.0 { return }

  away = if distance > 0.0 { (@at - nearest) / distance } else { Point { z: -1.0 } }
  closing_speed = max(0.0, -(@velocity.x * away.x + @velocity.z * away.z))
  @at += away * overlap
  @velocity += away * closing_speed
  if @bump is none and max(closing_speed, overlap / tick_seconds) > jolting_speed {
    @bump = (body.role, tick + dazed_ticks)
    if @tongue is none { @tongue = Tongue.of_jolt(tick, @at.toward(nearest, 0.35)) }
  }
}

fn Cook.stay_aboard(edit self, setting: Reel) {
  z = @at.z.clamp(stern, setting.length)
  room = setting.half_width(z) - Role.cook.radius
  x = @at.x.clamp(-room, room)
  if x != @at.x { @velocity.x = 0.0 }
  if z != @at.z { @velocity.z = 0.0 }
  @at = Point { x, z }
}

fn Cook.rock_pan(edit self, push: F64, around: Surroundings, drops_in_pan: Int) {
  if drops_in_pan == 0 {
    @slosh = Slosh {}
    @tongue = none
    return
  }

  roll = around.setting.swell().roll(around.tick)
  @slosh.swing(push, roll, @tongue is not none)
  if @tongue is none and @slosh.break_over(rim(drops_in_pan)) is some(speed) {
    from = @at + Point { z: @velocity.z * forward_carry }
    @tongue = Tongue.of_wave(around.tick, from, speed, roll)
  }
}
