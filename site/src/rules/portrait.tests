import random

import ./cook { Helm, Pace, Steering }
import ./crossing { Crossing }
import ./space { Point }

test "everyone who can be splashed is in the photograph, once" {
  reel = Reel.all[each(0..4)]
  aboard = Crossing(reel).bodies().map(body => body.role).filter(role => role != :bench)
  expect sitters(reel).map(sitter => Int(sitter.role)).sorted()
    == aboard.map(role => Int(role)).sorted()
}

test "a stain on the groom is drawn on the groom" {
  // He's the middle one of the first reel's seven, and a meter is 130 pixels.
  stain = Stain { surface: :person(:groom), at: Point { x: 0.1, y: 1.0 } }
  expect blots(:one, [stain]).map(it => (it.x, it.y)) == [(613.0, 510.0)]
}

test "however wild the crossing, every stain is inside the frame" {
  reel = Reel.all[each(0..4)]
  var rng = random.new(each(0..8)), crossing = Crossing(reel)
  while not crossing.is_over() {
    steering = Steering { helm: Helm.all[rng.below(3)], pace: Pace.all[min(rng.below(7) / 2, 2)] }
    for _ in 0..rng.between(10, 60) { crossing.step(steering) }
  }

  expect crossing.soup.stains.size > 100
  for it in blots(reel, crossing.soup.stains) {
    expect it.radius < it.x < width - it.radius and it.radius < it.y < height - it.radius
  }
}

test "soup that was thrown astern of the start is in the frame" {
  stains =
    List.filled_by(50, i => Stain { surface: :deck, at: Point { x: F64(i) / 10.0, z: -1.5 } })
  expect blots(:one, stains).all(it => it.x > it.radius)
}
