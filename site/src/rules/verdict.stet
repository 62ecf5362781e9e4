// How a crossing is judged.
import ./crossing { Crossing }
import ./soup { Soup, serving }

pub table Star  | title: Str {
  everyone_fed  | "Every guest fed"
  couple_served | "Two servings for the couple"
  tidy          | "Both, and under three spilled"
}

spec fn feeds_the_guests(crossing: Crossing) -> Bool {
  every guest in crossing.party.guests() { crossing.soup.bowl(guest) >= 20 }
}

spec fn feeds_the_couple(crossing: Crossing) -> Bool {
  crossing.soup.bowl(:bride) >= 20 and crossing.soup.bowl(:groom) >= 20
}

spec fn is_a_triumph(crossing: Crossing) -> Bool {
  feeds_the_guests(crossing) and feeds_the_couple(crossing) and crossing.soup.stains.size < 60
}

pub fn has_earned(crossing: Crossing, star: Star) -> Bool {
  claim if star == :everyone_fed { result == feeds_the_guests(crossing) }
  claim if star == :couple_served { result == feeds_the_couple(crossing) }
  claim if star == :tidy { result == is_a_triumph(crossing) }

  guests_ate = crossing.party.guests().all(guest => crossing.soup.has_fed(guest))
  couple_ate = crossing.soup.has_fed(:bride) and crossing.soup.has_fed(:groom)
  match star {
    :everyone_fed => guests_ate
    :couple_served => couple_ate
    :tidy => guests_ate and couple_ate and crossing.soup.stains.size < 3 * serving
  }
}

pub fn stars(crossing: Crossing) -> Int {
  spec deeds = [feeds_the_guests(crossing), feeds_the_couple(crossing), is_a_triumph(crossing)]
  claim result == deeds.count(is_done => is_done)

  Star.all.count(star => has_earned(crossing, star))
}

// Where the drops have ended up.
pub data Account { in_bowls: Int, in_pan: Int, on_people: Int, on_deck: Int, at_sea: Int }

pub fn Account.total(self) -> Int { @in_bowls + @in_pan + @on_people + @on_deck + @at_sea }

pub fn account(drops: Soup) -> Account {
  claim result.total() + drops.flying.size == 360
  claim result.in_pan == drops.pan
  claim result.on_people == drops.stains.count(stain => stain.surface is :person(_))
  claim result.on_deck == drops.stains.count(stain => stain.surface == :deck)
  claim result.at_sea == drops.stains.count(stain => stain.surface == :sea)

  var sums = Account {
    in_bowls: drops.in_bowls(),
    in_pan: drops.pan,
    on_people: 0,
    on_deck: 0,
    at_sea: 0,
  }

  for stain in drops.stains {
    match stain.surface {
      :person(_) => sums.on_people += 1
      :deck => sums.on_deck += 1
      :sea => sums.at_sea += 1
    }
  }

  sums
}
