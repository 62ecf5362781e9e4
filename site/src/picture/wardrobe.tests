import math { tau }

import ../rules/soup { Stain }
import ./figure
import ./helpers { edges, encloses }
import ./pen { Spot }

// Where these stains would go on someone, in the wardrobe's units.
fn places(role: Role, numbers: [Int]) -> List<Spot> {
  numbers.map(number => {
    at = Stain.on_person(role, number).at * (100.0 / figure.stature(role))
    Spot { x: at.x, y: -at.y }
  })
}

// A waltzer stands to one side of the pair's middle, and leans outward.
fn waltzer(dress: Costume, side: F64) -> List<List<Spot>> {
  edges(dress.clothes).map(edge => {
    edge.map(spot => Spot {
      x: spot.x + side * (15.0 - 0.07 * spot.y),
      y: spot.y + side * 0.07 * spot.x,
    })
  })
}

fn shapes(role: Role) -> List<List<Spot>> {
  match role {
    :cake => edges([:shape("M-40-48V-84H-31V-120H-22V-156H22V-120H31V-84H40V-48Z", white)])
    :cousins | :neighbors | :in_laws => waltzer(costume(role), -1.0) + waltzer(partner(role), 1.0)
    else => {
      brow = Mark.shape("M-24-140Q-22-163 0-165Q22-163 24-140Z", white)
      edges(costume(role).clothes + [brow] + costume(role).trimmings)
    }
  }
}

const everyone: List<Role> = Role.all.filter(role => role.part != :furniture)

test "the whole of every stain is on the figure, and none is on a face" {
  role = everyone[each(0..everyone.size)]
  outline = shapes(role)

  // A stain reaches 6.5 cm from its middle, and the ink 1.3 units beyond a shape's edge.
  radius = 6.5 / figure.stature(role) - 1.3
  for place in places(role, List.filled_by(360, number => number)) {
    for step in 0..12 {
      angle = tau * F64(step) / 12.0
      (x, y) = (place.x + radius * angle.cos(), place.y + radius * angle.sin())
      expect outline.any(edge => encloses(edge, x, y))
      expect role == :cake or not (-152.0 < y < -115.0)
      expect role.part != :newlywed or y >= -115.0
    }
  }
}

// A near miss stains someone with every other drop.
test "any ten stains of one spill are spread over both sides of the figure" {
  role = everyone[each(0..everyone.size)]
  for stride in [1, 2] {
    for first in 0..340 {
      across =
        places(role, List.filled_by(10, index => first + stride * index)).map(it => it.x).sorted()

      // The best man's hat is cocked to the right.
      expect across[if role == :best_man { 1 } else { 2 }] < 0.0 < across[7]

      // Shoulders are 40 wide.
      expect across[9] - across[0] + 13.0 / figure.stature(role) > 30.0
    }
  }
}
