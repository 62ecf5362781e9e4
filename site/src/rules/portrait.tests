import ./crossing { Crossing }
import ./helpers { after, all_blots, all_weddings, party_of, steered, wild_steering }
import ./soup { Drop, Soup }

test "everyone who can be splashed is in the photograph, once" {
  wedding = all_weddings[each(0..404)]
  aboard = Crossing(wedding).bodies().map(body => body.role).filter(role => role != :bench)
  expect sitters(wedding).map(sitter => Int(sitter.role)).sorted()
    == aboard.map(role => Int(role)).sorted()
}

test "a stain on the groom is drawn on the groom" {
  // In the first reel he stands at 588, and a meter is 130 pixels.
  stain = Stain { surface: :person(:groom), at: Point { x: 0.1, y: 1.0 } }
  expect all_blots(:reel(:one), [stain]).map(it => (it.x.round(), it.y)) == [(601.0, 510.0)]
}

fn covers(sitter: Sitter, mark: Blot) -> Bool {
  meter = 100.0 * sitter.scale
  (across, up) = ((mark.x - sitter.x) / meter, (sitter.y - mark.y) / meter)

  // A hat stands above its wearer's height. wardrobe.tests checks each costume's own outline.
  across.abs() < sitter.role.radius and 0.1 < up < 1.11 * sitter.role.height
}

// Each blot has to be on what its drop hit: the planks, the open water on that side, or the person.
fn expect_on_their_surfaces(wedding: Wedding, stains: [Stain]) {
  everyone = sitters(wedding)
  for it in all_blots(wedding, stains) {
    stain = stains[it.number]
    expect match stain.surface {
      // The front row stands at 640, and the deckhouse is between 206 and 994.
      :deck => 640.0 < it.y < 760.0
      :sea => 190.0 < it.y < 368.0 and if stain.at.x > 0.0 { it.x > 994.0 } else { it.x < 206.0 }
      :person(role) => everyone.any(sitter => sitter.role == role and covers(sitter, it))
    }
  }
}

fn none_is_hidden(marks: [Blot]) -> Bool {
  Set.of(marks.map(it => "{it.x} {it.y}")).size == marks.size
}

// Steers wildly for so many ticks, checks the crossing's photograph, and returns the crossing.
fn check_a_wild_crossing(wedding: Wedding, seed: Int, ticks: Int) -> Crossing {
  crossing = steered(Crossing(wedding), wild_steering(seed, ticks))
  marks = all_blots(wedding, crossing.soup.stains)
  expect none_is_hidden(marks)
  for it in marks {
    expect it.radius < it.x < width - it.radius and it.radius < it.y < height - it.radius
  }

  expect_on_their_surfaces(wedding, crossing.soup.stains)
  crossing
}

test "however wild the crossing, each stain has a place of its own, in the frame and on what it hit" {
  set_time_limit(3m)
  for number in 1..=400 {
    expect check_a_wild_crossing(:charter(number), number, 2000).soup.stains.size > 20
  }

  for wedding in Reel.all.map(reel => Wedding.reel(reel)) {
    for seed in 0..60 { _ = check_a_wild_crossing(wedding, seed, 3000) }

    var heap = List<Stain>()
    for seed in 0..8 {
      whole = check_a_wild_crossing(wedding, seed, 15000)
      expect whole.is_over() and whole.soup.stains.size > 100
      heap += check_a_wild_crossing(wedding, seed, 4000).soup.stains
    }

    // Several pans' worth in one photograph still keep to their surfaces.
    expect heap.any(it => it.surface == :deck) and heap.any(it => it.surface == :sea)
    expect heap.any(it => it.surface is :person(_))
    expect_on_their_surfaces(wedding, heap)
  }
}

test "soup that was thrown astern of the start is in the frame" {
  stains =
    List.filled_by(50, i => Stain { surface: :deck, at: Point { x: F64(i) / 10.0, z: -1.5 } })
  expect all_blots(:reel(:one), stains).all(it => it.x > it.radius)
}

test "ten drops that run over the vicar's bowl are ten blots, on both sides and clear of his face" {
  stains = after(:one, "U100 W20 R34 L28 W200 R30 L28 W200").soup.stains
  expect stains.size == 10 and stains.all(stain => stain.surface == :person(:vicar))
  marks = all_blots(:reel(:one), stains)
  expect Set.of(marks.map(it => "{it.x.round()} {it.y.round()}")).size == 10

  places = stains.map(stain => stain.at)
  expect places.count(at => at.x < -0.08) >= 2 and places.count(at => at.x > 0.08) >= 2

  // His chin is at 1.25 m and his brows at 1.63, and a stain is 0.07 in radius.
  expect not places.any(at => 1.18 < at.y < 1.7)
}

test "whoever's bowl runs over, more drops stain more of them" {
  holders = party_of(:four).roles().filter(role => role.has_bowl())
  (role, spilled) = (holders[each(0..holders.size)], each(2, 10, 30))
  var drops = Soup()
  for _ in 0..40 + spilled {
    drops.throw(Drop { at: Point {}, velocity: Point {}, tongue: 0 })
    drops.settle(0, :caught(role))
  }

  // These squares are about as wide as half a blot.
  marks = all_blots(:reel(:four), drops.stains)
  squares = Set.of(marks.map(it => "{(it.x / 6.0).floor()} {(it.y / 6.0).floor()}"))
  expect none_is_hidden(marks) and squares.size > spilled / 2
}

test "a pan that's emptied at the stern leaves two puddles, which taper where a brick wouldn't" {
  stains = after(:four, "L42 R42 ".repeat(22) + "W600").soup.stains
  is_to_port = each(true, false)
  on_deck = blots(:reel(:four), stains).on_deck
  puddle = on_deck.filter(it => (stains[it.number].at.x < 0.0) == is_to_port)

  // An oval just touches the sides of the box around it, at 1, and a box's corners are at 1.41.
  (across, down) = (puddle.map(it => it.x).sorted(), puddle.map(it => it.y).sorted())
  expect puddle.size > 100
  expect puddle.all(it => from_the_middle(it.x, across).hypot(from_the_middle(it.y, down)) < 1.2)
}

// This is -1 at the first of the sorted values, and 1 at the last.
fn from_the_middle(value: F64, sorted: [F64]) -> F64 {
  2.0 * (value - sorted[0]) / (sorted[sorted.size - 1] - sorted[0]) - 1.0
}

// How many of the photograph's pixels these blots cover.
fn area(marks: [Blot]) -> Int {
  var pixels = Set<(Int, Int)>()
  for it in marks {
    (left, top) = ((it.x - it.radius).to_int_clamped(), (it.y - it.radius).to_int_clamped())
    size = (2.0 * it.radius).to_int_clamped() + 1
    for x in left..=left + size {
      for y in top..=top + size {
        if (F64(x) - it.x).hypot((F64(y) - it.y) / it.squash) <= it.radius { pixels.add((x, y)) }
      }
    }
  }

  pixels.size
}

type Overboard = List<(Bool, u8, u8)> where 1 <= it.size <= 6

test "wherever soup goes overboard, more of it adds to the red, by a visible blot for each drop" (
  reel: Reel,
  spills: Overboard,
) {
  set_time_limit(3m)
  var stains = List<Stain>(), before = 0
  for helping in 0..9 {
    (is_to_port, out, along) = spills[helping % spills.size]
    x = (if is_to_port { -1.0 } else { 1.0 }) * (5.5 + F64(out) / 64.0)
    at = Point { x, z: (reel.length + 7.0) * F64(along) / 255.0 - 2.0 }
    stains.grow_by(40, Stain { surface: :sea, at })

    // The smallest blot that's allowed, of 10 by 4 pixels, covers 31.
    now = area(all_blots(:reel(reel), stains))
    expect now - before >= 31 * 40
    before = now
  }
}
