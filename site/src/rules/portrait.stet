// Where everybody, and every stain, goes in the wedding photograph. Lengths here are its pixels.
import ./cast { Role }
import ./reels { Reel, half_beam, prow }
import ./soup { Stain }

pub const width = 1200.0
pub const height = 760.0
pub const horizon = 190.0
pub const roof = 330.0
const front_row = 640.0

// A cook who runs backward can throw soup almost this many meters astern of where the reel begins.
const astern = 2.0

// `x` and `y` are the sitter's feet, and `scale` is in pixels to the centimeter.
pub data Sitter { role: Role, x: F64, y: F64, scale: F64 }

pub data Blot { x: F64, y: F64, radius: F64, squash: F64 }

// The band and the dancers stand on the deckhouse roof, and the guests flank the couple in front.
pub fn sitters(reel: Reel) -> List<Sitter> {
  guests = reel.guests()
  middle = (guests.size + 1) / 2
  front = guests[..middle] + [Role.bride, Role.groom, Role.cook] + guests[middle..]
  back = reel.roles().filter(role => role.part == :bystander)
  row(back, roof, 124.0, 1.05) + row(front, front_row, min(135.0, 1130.0 / F64(front.size)), 1.3)
}

fn row(roles: [Role], y: F64, spacing: F64, scale: F64) -> List<Sitter> {
  first = (width - spacing * F64(roles.size - 1)) / 2.0
  List.filled_by(roles.size, index => Sitter {
    role: roles[index],
    x: first + spacing * F64(index),
    y,
    scale,
  })
}

pub fn blots(reel: Reel, stains: [Stain]) -> List<Blot> {
  claim result.size == stains.size

  // Each is large enough to see.
  claim every one in result { one.radius >= 5.0 and one.squash >= 0.4 }

  everyone = sitters(reel)
  stains.map(stain => blot(stain, reel, everyone))
}

// The whole deck is laid out at the party's feet, with the stern on the left. Soup that went
// overboard floats to one side of the deckhouse or the other.
fn blot(stain: Stain, reel: Reel, everyone: [Sitter]) -> Blot {
  along = (stain.at.z + astern) / (astern + reel.length + prow)
  across = stain.at.x / half_beam

  // The drops of one spill are fanned out, or at this scale they would hide each other.
  fan = 34.0 * (stain.at.z * 977.0).sin() * (stain.at.x * 613.0).sin()
  match stain.surface {
    :deck => Blot {
      x: 60.0 + 1090.0 * along + fan,
      y: 702.0 + 42.0 * across,
      radius: 13.0,
      squash: 0.55,
    }
    :sea => {
      x = width / 2.0 + across.sign() * (410.0 + 140.0 * (across.abs() - 0.5).tanh()) + fan
      Blot { x, y: 310.0 - 100.0 * along, radius: 11.0, squash: 0.4 }
    }
    :person(role) => {
      sitter = everyone.first_where(one => one.role == role)
        else panic("everyone aboard is in the photograph")
      offset = stain.at * (100.0 * sitter.scale)
      Blot {
        x: sitter.x + offset.x,
        y: sitter.y - offset.y,
        radius: 5.0 * sitter.scale,
        squash: 1.2,
      }
    }
  }
}
