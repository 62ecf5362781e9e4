// How a crossing is judged.
import ./crossing { Crossing }
import ./soup { Soup, serving }

pub table Star  | title: Str {
  everyone_fed  | "Every guest fed"
  couple_served | "Two servings for the couple"
  tidy          | "Both, and under three spilled"
}

pub fn has_earned(crossing: Crossing, star: Star) -> Bool {
  spec drops = crossing.soup
  claim if star == :everyone_fed {
    result == (every guest in crossing.reel.guests() { drops.bowl(guest) >= 20 })
  }

  claim if star == :couple_served {
    result == (drops.bowl(:bride) >= 20 and drops.bowl(:groom) >= 20)
  }

  guests_ate = crossing.reel.guests().all(guest => crossing.soup.has_fed(guest))
  couple_ate = crossing.soup.has_fed(:bride) and crossing.soup.has_fed(:groom)
  match star {
    :everyone_fed => guests_ate
    :couple_served => couple_ate
    :tidy => guests_ate and couple_ate and crossing.soup.stains.size < 3 * serving
  }
}

pub fn stars(crossing: Crossing) -> Int { Star.all.count(star => has_earned(crossing, star)) }

// Where the drops have ended up.
pub data Account { in_bowls: Int, in_pan: Int, on_people: Int, on_deck: Int, at_sea: Int }

pub fn Account.total(self) -> Int { @in_bowls + @in_pan + @on_people + @on_deck + @at_sea }

pub fn account(drops: Soup) -> Account {
  claim result.total() + drops.flying.size == 360

  var sums = Account {
    in_bowls: drops.in_bowls(),
    in_pan: drops.pan,
    on_people: 0,
    on_deck: 0,
    at_sea: 0,
  }

  for stain in drops.stains {
    match stain.surface {
      :person(_) => sums.on_people += 1
      :deck => sums.on_deck += 1
      :sea => sums.at_sea += 1
    }
  }

  sums
}
