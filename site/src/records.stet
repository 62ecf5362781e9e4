// What the browser remembers between visits.
import json { Json }
import storage

import ./rules/reels { Reel }

type Stars = Int where 0 <= it <= 3

// The keys of `best` are the reels' names.
data Records { best: Map<Text, Stars> = Map(), is_muted: Bool = false }
Records is Json

live saved = storage.slot("wedding-ferry", Records {})

pub live is_muted = @saved.value.is_muted

pub fn toggle_sound() { @saved.change(it => it.is_muted = not it.is_muted) }

pub fn best_stars(reel: Reel) -> Int { @saved.value.best.get(reel.name) else 0 }

pub fn award(reel: Reel, stars: Int) {
  @saved.change(it => it.best[reel.name] = max(stars, it.best.get(reel.name) else 0))
}
