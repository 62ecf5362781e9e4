// Where everybody, and every stain, goes in the wedding photograph. Lengths here are its pixels.
import ./cast { Role }
import ./puddles { Drip, Floor }
import ./reels { Reel, half_beam, prow }
import ./soup { Stain }
import ./wedding { Wedding }

pub const width = 1200.0
pub const height = 760.0
pub const horizon = 190.0
pub const roof = 330.0
const front_row = 640.0

// The planks between the front row's feet and the frame, less a blot's own size.
const foreground = Floor {
  left: 20.0,
  right: width - 20.0,
  back: front_row + 14.0,
  front: height - 14.0,
}

// The open water to each side of the deckhouse, between the horizon and the front row's hats, less
// a blot's own size. Each has room for the whole pan.
const port_water = Floor { left: 11.0, right: 186.0, back: horizon + 7.0, front: 342.0 }

const starboard_water = Floor {
  ..port_water,
  left: width - port_water.right,
  right: width - port_water.left,
}

// A cook who runs backward can throw soup almost this many meters astern of where the reel begins.
const astern = 2.0

// `x` and `y` are the sitter's feet, and `scale` is in pixels to the centimeter.
pub data Sitter { role: Role, x: F64, y: F64, scale: F64 }

pub data Blot { x: F64, y: F64, radius: F64, squash: F64 }

// The band and the dancers stand on the deckhouse roof, and the guests flank the couple in front.
pub fn sitters(wedding: Wedding) -> List<Sitter> {
  claim every sitter in result { sitter.scale >= 1.0 }

  party = wedding.party()
  guests = party.guests()
  middle = (guests.size + 1) / 2
  front = guests[..middle] + [Role.bride, Role.groom, Role.cook] + guests[middle..]
  back = party.roles().filter(role => role.part == :bystander)
  row(back, roof, 1.05) + row(front, front_row, front_scale(guests.size))
}

// The photographer steps back to fit a larger party in.
table front_scale(guests: Size) -> F64 {
  0..=6 => 1.3
  7     => 1.22
  8     => 1.13
  else  => 1.05
}

fn row(roles: [Role], y: F64, scale: F64) -> List<Sitter> {
  gaps = List.filled_by(roles.size - 1, index => scale * gap(roles[index], roles[index + 1]))
  first = (width - gaps.sum()) / 2.0
  List.filled_by(roles.size, index => Sitter {
    role: roles[index],
    x: first + gaps[..index].sum(),
    y,
    scale,
  })
}

fn gap(left: Role, right: Role) -> F64 {
  max(reach(left) + headroom(right), headroom(left) + reach(right))
}

// How many centimeters someone takes up to each side, with their hat, their arms and what they
// hold.
table reach(role: Role) -> F64 {
  :cousins or :neighbors or :in_laws => 87.0
  :cook                              => 80.0
  :tuba_player                       => 72.0
  :aunt                              => 64.0
  :bride                             => 57.0
  else                               => 51.0
}

// How much of that has to stay in sight: a face, or a newlywed's veil or hat.
table headroom(role: Role) -> F64 {
  :cousins or :neighbors or :in_laws => 52.0
  :bride                             => 57.0
  :groom                             => 34.0
  else                               => 28.0
}

pub fn blots(wedding: Wedding, stains: [Stain]) -> List<Blot> {
  claim result.size == stains.size

  // Each is large enough to see.
  claim every one in result { one.radius >= 5.0 and one.squash >= 0.4 }

  (reel, everyone) = (wedding.setting(), sitters(wedding))
  var marks = stains.map(stain => blot(stain, reel, everyone))
  var on_deck = List<Drip>(), at_sea = List<Drip>()
  for number, stain in stains {
    Blot { x, y, .. } = marks[number]
    drip = Drip { number, x, y, is_to_port: stain.at.x < 0.0 }
    if stain.surface == :deck { on_deck.push(drip) }
    if stain.surface == :sea { at_sea.push(drip) }
  }

  pooled = puddles.run_together(on_deck, foreground)
    + puddles.drift_together(at_sea.filter(drip => drip.is_to_port), port_water)
    + puddles.drift_together(at_sea.filter(drip => not drip.is_to_port), starboard_water)
  for drip in pooled {
    marks[drip.number] = Blot { ..marks[drip.number], x: drip.x, y: drip.y }
  }

  marks
}

// The whole deck is laid out at the party's feet, with the stern on the left. Soup that went
// overboard floats to one side of the deckhouse or the other.
fn blot(stain: Stain, reel: Reel, everyone: [Sitter]) -> Blot {
  claim if everyone.all(one => one.scale >= 1.0) { result.radius >= 5.0 }

  along = (stain.at.z + astern) / (astern + reel.length + prow)
  across = stain.at.x / half_beam
  match stain.surface {
    :deck => Blot { x: 60.0 + 1090.0 * along, y: 702.0 + 42.0 * across, radius: 13.0, squash: 0.55 }
    :sea => {
      x = width / 2.0 + across.sign() * (410.0 + 140.0 * (across.abs() - 0.5).tanh())
      Blot { x, y: 310.0 - 100.0 * along, radius: 8.0, squash: 0.5 }
    }
    :person(role) => {
      sitter = everyone.first_where(one => one.role == role)
        else panic("everyone aboard is in the photograph")
      offset = stain.at * (100.0 * sitter.scale)
      Blot {
        x: sitter.x + offset.x,
        y: sitter.y - offset.y,
        radius: 5.0 * sitter.scale,
        squash: 1.0,
      }
    }
  }
}
