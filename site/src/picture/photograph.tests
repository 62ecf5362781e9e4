import ../rules/cast { Role }
import ../rules/helpers as crossings
import ../rules/portrait { Blot }
import ../rules/soup { Stain }
import ../rules/space { Point }
import ./helpers { edges }
import ./wardrobe { Mark }

fn half_width(role: Role, marks: [Mark]) -> F64 {
  widest = edges(marks).flat_map(edge => edge.map(spot => spot.x.abs())).max() else 0.0

  // A head is 48 wide, and half of the ink lies outside an edge.
  (max(widest, 24.0) + 1.3) * figure.stature(role)
}

// How far out the hands and whatever they hold are drawn, in centimeters.
table hands(role: Role) -> F64 {
  :cook                              => 77.0
  :cousins or :neighbors or :in_laws => 87.0
  :tuba_player                       => 72.0
  else                               => 51.0
}

fn reach_of(one: Sitter) -> F64 {
  costume = wardrobe.costume(one.role)
  one.scale * max(hands(one.role), half_width(one.role, costume.clothes + costume.trimmings))
}

// A face has to be clear, and so does a newlywed's hat or veil.
fn kept_clear(role: Role) -> F64 {
  costume = wardrobe.costume(role)
  half_width(role, if role.part == :newlywed { costume.clothes + costume.trimmings } else { [] })
}

test "at every wedding, nothing of one sitter reaches another's face, or the couple's headwear" {
  everyone = portrait.sitters(crossings.all_weddings[each(0..404)])
  for one in everyone {
    reach = reach_of(one)
    expect reach < one.x < portrait.width - reach
    for other in everyone.filter(it => it.y == one.y and it.role != one.role) {
      expect (other.x - one.x).abs() > reach + other.scale * kept_clear(other.role)
    }
  }
}

// The top of someone's head or hat, or of the cook's pan.
fn top_of(sitter: Sitter) -> F64 {
  highest =
    edges(wardrobe.costume(sitter.role).trimmings).flat_map(edge => edge.map(spot => -spot.y))
  height = if sitter.role == :cook { 230.0 } else { max(highest.max() else 0.0, 200.0) + 1.3 }
  sitter.y - sitter.scale * figure.stature(sitter.role) * height
}

test "at every wedding, soup at sea is on open water, clear of the deckhouse, the rail and everyone" {
  set_time_limit(3m)
  for wedding in crossings.all_weddings {
    // These are the corners of the water that soup can reach, with a drop or the whole pan.
    var marks = List<Blot>()
    for (x, z) in [(0.1, 62.0), (10.0, 62.0), (5.5, -2.0), (10.0, -2.0)] {
      for (side, drops) in [(-1.0, 1), (1.0, 1), (-1.0, 360), (1.0, 360)] {
        stain = Stain {
          surface: :sea,
          at: Point { x: side * x, z: min(z, wedding.setting().length + 5.0) },
        }

        marks += crossings.all_blots(wedding, List.filled(drops, stain))
      }
    }

    // The roof is 788 wide, the rail's top is at 363, and a blot's dark edge is 1.5 thick.
    inward =
      marks.map(it => (it.x - 600.0).abs() - it.radius - 1.5).min() else panic("expected blots")
    lowest = marks.map(it => it.y + it.radius * it.squash + 1.5).max() else panic("expected blots")
    expect inward > 394.0 and lowest < 363.0
    expect marks.all(
      it => it.radius < it.x < 1200.0 - it.radius and it.y - it.radius * it.squash > horizon
    )
    for one in portrait.sitters(wedding) {
      expect (one.x - 600.0).abs() + reach_of(one) < inward or lowest < top_of(one)
    }
  }
}

expect caption(:reel(:one)) == "The happiest day of our lives  ~  A Calm Departure"
expect caption(:charter(39)) == "Charter 39  ~  Elsie Weds Eustace"
expect caption(:charter(400)) == "Charter 400  ~  Constance Weds Lionel"
