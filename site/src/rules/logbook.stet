// The player's records. Only this file can change a best.
import json { Json }

import ./charters { Charter }
import ./race { Tenths }
import ./wedding { Wedding }

pub type Stars = Int where 0 <= it <= 3

pub type Records {
  best_stars: Map<Text, Stars> = Map(),
  best_times: Map<Text, Tenths> = Map(),
  pub is_muted: Bool = false,
}

// Players' browsers already hold records under these names.
pub Records is Json {
  best_stars as "best"
  best_times as "times"
}

pub fn Records.new() -> Records { Records {} }

fn key(wedding: Wedding) -> Text {
  match wedding {
    :reel(reel) => reel.name
    :charter(number) => "{number}"
  }
}

pub fn Records.stars(self, wedding: Wedding) -> Stars { @best_stars.get(key(wedding)) else 0 }

pub fn Records.time(self, wedding: Wedding) -> Tenths? { @best_times.get(key(wedding)) }

pub fn Records.award(edit self, wedding: Wedding, stars: Stars, time: Tenths?) {
  // Best stars never fall, and a best time never rises or is lost.
  claim every one: Wedding { @stars(one) >= (old self).stars(one) }
  claim every one: Wedding {
    if (old self).time(one) is some(was) { @time(one) is some(now) and now <= was }
  }

  // This wedding keeps the better of each, and no other's records change.
  claim @stars(wedding) == max(stars, old @stars(wedding))
  claim @time(wedding) == time or @time(wedding) == old @time(wedding)
  claim if time is some(tenths) { @time(wedding) is some(now) and now <= tenths }
  claim every other: Wedding {
    other == wedding
      or (@stars(other) == (old self).stars(other) and @time(other) == (old self).time(other))
  }

  claim @is_muted == old @is_muted

  @best_stars[key(wedding)] = max(stars, @stars(wedding))
  if time is some(tenths) {
    @best_times[key(wedding)] = min(tenths, @time(wedding) else tenths)
  }
}

pub fn Records.charters_won(self) -> Int {
  var won = 0
  for number in 1..=charters.count {
    if @stars(:charter(number)) == 3 { won += 1 }
  }

  won
}

// The lowest without three stars, or the first if none is left.
pub fn Records.charter_to_offer(self) -> Charter {
  claim every lower: Charter { lower >= result or @stars(:charter(lower)) == 3 }
  claim @stars(:charter(result)) < 3
    or (result == 1 and every number: Charter { @stars(:charter(number)) == 3 })

  for number in 1..=charters.count {
    if @stars(:charter(number)) < 3 { return number }
  }

  1
}
