// The four crossings. After any change here, record the head waiter's tapes again (README.md).
import ./party { Member, place }
import ./space { Point, ticks_per_second }
import ./swell { Swell }

// The couple wait `length` meters from the stern, and the ferry docks after `minutes`.
pub table Reel | title: Str               | weather: Str     | length: F64 | minutes: Int {
  one          | "A Calm Departure"       | "Light airs"     | 32.0        | 3
  two          | "The Band Strikes Up"    | "A fresh breeze" | 42.0        | 3
  three        | "The Furniture Joins In" | "A heavy swell"  | 47.0        | 4
  four         | "For Better, for Worse"  | "A full gale"    | 57.0        | 4
}

pub const half_beam = 5.5

// The deck begins to narrow this far before the couple, and comes to a point this far beyond them.
const shoulder = 4.0
pub const prow = 5.0

pub fn Reel.half_width(self, z: F64) -> F64 {
  narrowing = ((z - @length + shoulder) / (shoulder + prow)).clamp(0.0, 1.0)
  half_beam * (1.0 - narrowing * narrowing)
}

pub fn Reel.has_deck_under(self, point: Point) -> Bool { point.x.abs() < @half_width(point.z) }

pub fn Reel.docking_tick(self) -> Int { @minutes * 60 * ticks_per_second }

pub fn Reel.next(self) -> Reel? { Reel.all.get(Int(self) + 1) }

pub fn Reel.swell(self) -> Swell {
  match self {
    :one => Swell { steepness: 0.05, period: 7.0 }
    :two => Swell { steepness: 0.07, period: 7.0 }
    :three => Swell { steepness: 0.1, period: 6.3 }
    :four => Swell { steepness: 0.135, period: 5.6 }
  }
}

// Everyone but the couple, from stern to bow.
pub fn passengers(reel: Reel) -> List<Member> {
  match reel {
    :one => [
      place(:vicar, 4.7, 6.0),
      place(:grandmother, -4.8, 12.0),
      place(:accordionist, -2.5, 11.8),
      place(:cousins, 0.5, 16.0, routine: :waltzes(1.8, 6)),
      place(:aunt, 4.7, 20.0),
      place(:bench, 0.0, 23.0, routine: :slides(2.2)),
      place(:captain, -4.7, 26.0),
    ]
    :two => [
      place(:bridesmaid, -4.7, 6.0),
      place(:cousins, 1.0, 9.0, routine: :waltzes(2.0, 5)),
      place(:vicar, 4.8, 12.5),
      place(:tuba_player, 2.5, 12.3),
      place(:page_boy, -4.7, 18.0, routine: :paces(1.0, 7)),
      place(:neighbors, 0.0, 20.5, routine: :waltzes(2.6, -6)),
      place(:aunt, 4.7, 23.5),
      place(:grandmother, -4.8, 29.5),
      place(:accordionist, -2.5, 29.3),
      place(:in_laws, 0.3, 34.0, routine: :waltzes(2.4, 5)),
      place(:best_man, 4.4, 36.0, routine: :slides(0.5)),
    ]
    :three => [
      place(:colonel, 4.2, 6.0, routine: :slides(0.7)),
      place(:bench, 0.0, 8.7, routine: :slides(3.2)),
      place(:aunt, -4.7, 11.5),
      place(:bench, -1.0, 14.2, routine: :slides(2.2)),
      place(:dog, 4.7, 17.5, routine: :paces(1.1, 6)),
      place(:cake, 0.0, 20.7, routine: :slides(3.4)),
      place(:captain, -4.7, 23.0),
      place(:bench, 1.0, 25.7, routine: :slides(2.2)),
      place(:grandmother, 4.8, 29.0),
      place(:accordionist, 2.5, 28.8),
      place(:neighbors, -0.3, 33.0, routine: :waltzes(2.3, 5)),
      place(:best_man, -4.3, 35.0, routine: :slides(0.6)),
      place(:bench, 0.0, 38.3, routine: :slides(3.2)),
      place(:vicar, 4.7, 41.0),
    ]
    :four => [
      place(:captain, -4.7, 6.0),
      place(:bench, 0.0, 8.7, routine: :slides(3.2)),
      place(:best_man, 4.2, 11.5, routine: :slides(0.7)),
      place(:cousins, 0.0, 14.5, routine: :waltzes(2.3, -4)),
      place(:page_boy, -4.7, 17.5, routine: :paces(1.1, 6)),
      place(:aunt, 4.8, 23.0),
      place(:tuba_player, 2.5, 22.8),
      place(:cake, 0.0, 26.0, routine: :slides(3.4)),
      place(:colonel, -4.2, 28.5, routine: :slides(0.7)),
      place(:in_laws, 0.0, 31.3, routine: :waltzes(2.3, 5)),
      place(:bridesmaid, 4.3, 34.0, routine: :waltzes(0.6, 6)),
      place(:bench, 0.0, 37.0, routine: :slides(3.2)),
      place(:vicar, -4.7, 39.5),
      place(:neighbors, 0.0, 42.3, routine: :waltzes(2.3, -5)),
      place(:dog, 4.7, 45.0, routine: :paces(1.1, 5)),
      place(:bench, 0.0, 48.0, routine: :slides(3.2)),
      place(:grandmother, -4.8, 51.0),
      place(:accordionist, -2.5, 50.8),
    ]
  }
}
