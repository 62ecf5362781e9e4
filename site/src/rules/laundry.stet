// Where stains fall on a person: across their clothes and their hat, and never on their face.
// Lengths here are the wardrobe's, in which everyone is 170 tall.
import ./cast { Role }
import ./space { Point }

// A part of a costume, less a margin so that a stain whose middle is in it lies wholly on the
// cloth. It's centered on `x`, and reaches `low_half` to each side at its bottom and `high_half` at
// its top.
data Patch { x: F64 = 0.0, low: F64, high: F64, low_half: F64, high_half: F64 }

const jacket = Patch { low: 58.0, high: 106.0, low_half: 17.0, high_half: 16.0 }
const paunch = Patch { low: 58.0, high: 105.0, low_half: 24.0, high_half: 20.0 }
const skirt = Patch { low: 18.0, high: 76.0, low_half: 32.0, high_half: 15.0 }
const bodice = Patch { low: 76.0, high: 106.0, low_half: 13.0, high_half: 12.0 }

fn clothes(role: Role) -> List<Patch> {
  match role {
    :groom | :best_man => [jacket]
    :page_boy => [Patch { ..jacket, low_half: 15.0, high_half: 14.0 }]
    :bride | :grandmother | :aunt | :bridesmaid => [skirt, skirt, bodice]
    :vicar => [Patch { low: 20.0, high: 107.0, low_half: 21.0, high_half: 14.5 }]
    :colonel => [paunch, Patch { low: 14.0, high: 58.0, low_half: 26.0, high_half: 24.0 }]
    :dog => [Patch { ..paunch, low_half: 20.0, high_half: 17.0 }]
    :cake => [Patch { low: 55.0, high: 149.0, low_half: 31.0, high_half: 8.0 }]
    _ if role.is_a_waltzing_pair() => [
      Patch { x: -21.0, low: 58.0, high: 104.0, low_half: 15.0, high_half: 15.0 },
      Patch { x: 22.0, low: 22.0, high: 104.0, low_half: 21.0, high_half: 9.0 },
    ]
    else => [paunch]
  }
}

// The couple's headwear stays clear, the cook's is under the pan, and the rest have too little.
table hat(role: Role) -> Patch? {
  :vicar                   => Patch { low: 161.0, high: 164.0, low_half: 15.0, high_half: 9.0 }
  :aunt                    => Patch { low: 164.0, high: 178.0, low_half: 17.0, high_half: 12.0 }
  :captain or :tuba_player => Patch { low: 164.0, high: 171.0, low_half: 18.0, high_half: 18.0 }
  :colonel                 => Patch { low: 162.0, high: 177.0, low_half: 22.0, high_half: 10.0 }
  :best_man                => Patch { x: 13.0, low: 168.0, high: 188.0, low_half: 10.0, high_half: 12.0 }
  :accordionist            => Patch { x: -3.0, low: 161.0, high: 166.0, low_half: 19.0, high_half: 14.0 }
  else                     => none
}

// The place of the stain with this number, in meters from the person's feet.
pub fn place(role: Role, number: Int) -> Point {
  worn = clothes(role)
  along = spread(number, 0.7320508) * F64(worn.size)
  patch = if number % 7 == 1 and hat(role) is some(crown) {
    crown
  } else {
    worn[along.floor().to_int_clamped()]
  }

  up = along.floor_mod(1.0)
  half = patch.low_half + (patch.high_half - patch.low_half) * up
  x = patch.x + half * (2.0 * spread(number, 0.6180340) - 1.0)
  Point { x, y: patch.low + (patch.high - patch.low) * up } * (role.height / 170.0)
}

// Steps of an irrational size go round from 0 to 1 without bunching up, as random numbers would.
fn spread(number: Int, step: F64) -> F64 { (F64(number) * step).floor_mod(1.0) }
