import ../rules/cast { Role }
import ../rules/helpers as crossings
import ./helpers { edges }
import ./wardrobe { Mark }

fn half_width(role: Role, marks: [Mark]) -> F64 {
  widest = edges(marks).flat_map(edge => edge.map(spot => spot.x.abs())).max() else 0.0

  // A head is 48 wide, and half of the ink lies outside an edge.
  (max(widest, 24.0) + 1.3) * figure.stature(role)
}

// How far out the hands and whatever they hold are drawn, in centimeters.
table hands(role: Role) -> F64 {
  :cook                              => 77.0
  :cousins or :neighbors or :in_laws => 87.0
  :tuba_player                       => 72.0
  else                               => 51.0
}

// A face has to be clear, and so does a newlywed's hat or veil.
fn kept_clear(role: Role) -> F64 {
  costume = wardrobe.costume(role)
  half_width(role, if role.part == :newlywed { costume.clothes + costume.trimmings } else { [] })
}

test "at every wedding, nothing of one sitter reaches another's face, or the couple's headwear" {
  everyone = portrait.sitters(crossings.all_weddings[each(0..404)])
  for one in everyone {
    costume = wardrobe.costume(one.role)
    reach =
      one.scale * max(hands(one.role), half_width(one.role, costume.clothes + costume.trimmings))
    expect reach < one.x < portrait.width - reach
    for other in everyone.filter(it => it.y == one.y and it.role != one.role) {
      expect (other.x - one.x).abs() > reach + other.scale * kept_clear(other.role)
    }
  }
}

expect caption(:reel(:one)) == "The happiest day of our lives  ~  A Calm Departure"
expect caption(:charter(39)) == "Charter 39  ~  Elsie Weds Eustace"
expect caption(:charter(400)) == "Charter 400  ~  Constance Weds Lionel"
