// What the browser remembers between visits.
import storage

import ./rules/crossing { Crossing }
import ./rules/logbook { Records }
import ./rules/race
import ./rules/verdict

live saved = storage.slot("wedding-ferry", Records())

pub live all = @saved.value
pub live is_muted = @saved.value.is_muted

pub fn toggle_sound() { @saved.change(it => it.is_muted = not it.is_muted) }

pub fn award(crossing: Crossing) {
  (stars, time) = (verdict.stars(crossing), race.time(crossing))
  @saved.change(it => it.award(crossing.wedding, stars, time))
}
