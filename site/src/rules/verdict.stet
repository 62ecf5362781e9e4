// How a crossing is judged.
import ./crossing { Crossing }
import ./soup { serving }

pub table Star  | title: Str {
  everyone_fed  | "Every guest fed"
  couple_served | "Two servings for the couple"
  tidy          | "Under three servings spilled"
}

pub fn has_earned(crossing: Crossing, star: Star) -> Bool {
  spec account = crossing.soup
  claim if star == :everyone_fed {
    result == (every guest in crossing.reel.guests() { account.bowl(guest) >= 20 })
  }

  claim if star == :couple_served {
    result == (account.bowl(:bride) >= 20 and account.bowl(:groom) >= 20)
  }

  match star {
    :everyone_fed => crossing.reel.guests().all(guest => crossing.soup.has_fed(guest))
    :couple_served => crossing.soup.has_fed(:bride) and crossing.soup.has_fed(:groom)
    :tidy => crossing.soup.stains.size < 3 * serving
  }
}

pub fn stars(crossing: Crossing) -> Int { Star.all.count(star => has_earned(crossing, star)) }
