// Where everybody, and every stain, goes in the wedding photograph. Lengths here are its pixels.
import ./cast { Role }
import ./puddles { Bounds, Drip, drift_together, run_together }
import ./reels { Reel, half_beam, prow }
import ./soup { Stain }
import ./space { Point }
import ./wedding { Wedding }

pub const width = 1200.0
pub const height = 760.0
pub const horizon = 190.0
pub const roof = 330.0
const front_row = 640.0

// The planks between the front row's feet and the frame, less a blot's own size.
const foreground = Bounds {
  left: 20.0,
  right: width - 20.0,
  back: front_row + 14.0,
  front: height - 14.0,
}

// The open water to each side of the deckhouse, between the horizon and the front row's hats, less
// a blot's own size. Each has room for the whole pan.
const port_water = Bounds { left: 11.0, right: 186.0, back: horizon + 7.0, front: 342.0 }

const starboard_water = Bounds {
  ..port_water,
  left: width - port_water.right,
  right: width - port_water.left,
}

// A cook who runs backward can throw soup almost this many meters astern of where the reel begins.
const astern = 2.0

// `x` and `y` are the sitter's feet, and `scale` is in pixels to the centimeter.
pub data Sitter { role: Role, x: F64, y: F64, scale: F64 }

// The mark that's left by the stain with this number.
pub data Blot { number: Int, x: F64, y: F64, radius: F64, squash: F64 }

// Each list is in the order of its stains.
pub data Blots { on_people: List<Blot>, on_deck: List<Blot>, at_sea: List<Blot> }

// What came down to one side of the ferry's center line. It never runs into the other side's.
data Side { on_deck: List<Drip> = [], at_sea: List<Drip> = [] }

spec fn Side.size(self) -> Int { @on_deck.size + @at_sea.size }

// The band and the dancers stand on the deckhouse roof, and the guests flank the couple in front.
pub fn sitters(wedding: Wedding) -> List<Sitter> {
  claim every sitter in result { sitter.scale >= 1.0 }

  party = wedding.party()
  guests = party.guests()
  middle = (guests.size + 1) / 2
  front = guests[..middle] + [Role.bride, Role.groom, Role.cook] + guests[middle..]
  back = party.roles().filter(role => role.part == :bystander)
  row(back, roof, 1.05) + row(front, front_row, front_scale(guests.size))
}

// The photographer steps back to fit a larger party in.
table front_scale(guests: Size) -> F64 {
  0..=6 => 1.3
  7     => 1.22
  8     => 1.13
  else  => 1.05
}

fn row(roles: [Role], y: F64, scale: F64) -> List<Sitter> {
  gaps = List.filled_by(roles.size - 1, index => scale * gap(roles[index], roles[index + 1]))
  first = (width - gaps.sum()) / 2.0
  List.filled_by(roles.size, index => Sitter {
    role: roles[index],
    x: first + gaps[..index].sum(),
    y,
    scale,
  })
}

fn gap(left: Role, right: Role) -> F64 {
  max(reach(left) + headroom(right), headroom(left) + reach(right))
}

// How many centimeters someone takes up to each side, with their hat, their arms and what they
// hold.
fn reach(role: Role) -> F64 {
  match role {
    _ if role.is_a_waltzing_pair() => 87.0
    :cook => 80.0
    :tuba_player => 72.0
    :aunt => 64.0
    :bride => 57.0
    else => 51.0
  }
}

// How much of that has to stay in sight: a face, or a newlywed's veil or hat.
fn headroom(role: Role) -> F64 {
  match role {
    _ if role.is_a_waltzing_pair() => 52.0
    :bride => 57.0
    :groom => 34.0
    else => 28.0
  }
}

pub fn blots(wedding: Wedding, stains: [Stain]) -> Blots {
  spec all = result.on_people + result.on_deck + result.at_sea
  claim all.size == stains.size

  // Each is large enough to see.
  claim every one in all { one.radius >= 5.0 and one.squash >= 0.4 }

  (setting, everyone) = (wedding.setting(), sitters(wedding))
  var on_people = List<Blot>(), port = Side {}, starboard = Side {}
  for number, stain in stains {
    invariant on_people.size + port.size() + starboard.size() == number

    edit side = if stain.at.x < 0.0 { port } else { starboard }
    match stain.surface {
      :person(role) => on_people.push(blot_on(role, everyone, number, stain.at))
      :deck => side.on_deck.push(drip_on_deck(setting, number, stain.at))
      :sea => side.at_sea.push(drip_at_sea(setting, number, stain.at))
    }
  }

  pooled = run_together(port.on_deck, foreground) + run_together(starboard.on_deck, foreground)
  slicks =
    drift_together(port.at_sea, port_water) + drift_together(starboard.at_sea, starboard_water)
  Blots { on_people, on_deck: as_blots(pooled, 13.0, 0.55), at_sea: as_blots(slicks, 8.0, 0.5) }
}

fn blot_on(role: Role, everyone: [Sitter], number: Int, at: Point) -> Blot {
  claim if everyone.all(one => one.scale >= 1.0) { result.radius >= 5.0 }

  sitter =
    everyone.first_where(one => one.role == role) else panic("everyone aboard is in the photograph")
  offset = at * (100.0 * sitter.scale)
  (x, y) = (sitter.x + offset.x, sitter.y - offset.y)
  Blot { number, x, y, radius: 5.0 * sitter.scale, squash: 1.0 }
}

// Where a drip starts, before it runs into a puddle. The whole deck is laid out at the party's
// feet, with the stern on the left.
fn drip_on_deck(setting: Reel, number: Int, at: Point) -> Drip {
  Drip { number, x: 60.0 + 1090.0 * along(setting, at), y: 702.0 + 42.0 * across(at) }
}

// Where a drip starts, before it drifts into the slick on its side of the deckhouse.
fn drip_at_sea(setting: Reel, number: Int, at: Point) -> Drip {
  x = width / 2.0 + across(at).sign() * (410.0 + 140.0 * (across(at).abs() - 0.5).tanh())
  Drip { number, x, y: 310.0 - 100.0 * along(setting, at) }
}

// This runs from 0 astern to 1 at the prow.
fn along(setting: Reel, at: Point) -> F64 { (at.z + astern) / (astern + setting.length + prow) }

// This is -1 at the port rail, and 1 at the starboard rail.
fn across(at: Point) -> F64 { at.x / half_beam }

fn as_blots(drips: [Drip], radius: F64, squash: F64) -> List<Blot> {
  drips
    .sorted_by(it => it.number)
    .map(it => Blot { number: it.number, x: it.x, y: it.y, radius, squash })
}
