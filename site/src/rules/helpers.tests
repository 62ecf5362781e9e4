// Crossings that the rules' tests share.
import random

import ./cook { Helm, Pace, Steering }
import ./crossing { Crossing }
import ./reels { Reel }
import ./tapes

// The crossing that these words of a tape lead to.
pub fn after(reel: Reel, words: Str) -> Crossing {
  var crossing = Crossing(reel)
  for steering in tapes.unwind(words) { crossing.step(steering) }
  crossing
}

// The steering for each tick of a lurch toward the bow, with new keys at least once a second.
pub fn wild_steering(seed: Int, ticks: Int) -> List<Steering> {
  var rng = random.new(seed), keys = List<Steering>()
  while keys.size < ticks {
    steering = Steering { helm: Helm.all[rng.below(3)], pace: Pace.all[min(rng.below(7) / 2, 2)] }
    keys.grow_by(rng.between(10, 60), steering)
  }

  keys
}

pub fn is_an_apology(card: Text?) -> Bool {
  words = (card else "").lower_ascii()
  ["apolog", "sorry", "regret", "pardon", "forgive", "excuse"].any(word => words.contains(word))
}
