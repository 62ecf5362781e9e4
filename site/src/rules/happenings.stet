// What one tick of a crossing gives the title cards and the band to react to.
import ./cast { Role }
import ./cook { Steering }
import ./crossing { Crossing, Stage }
import ./soup { Surface, serving }
import ./wedding { Wedding }

// Someone who's this near the couple is reminded of any guests that they've passed.
const last_chance = 4.0

// Below this, a single swerve soon stops being enough to throw a serving.
const low_pan = 13 * serving

pub type Happening =
  | began(Wedding)
  | sloshed
  | threw
  | fed(Role)
  | half_fed
  | splashed(Surface)
  | bumped(Role)
  | pan_is_low
  | pan_is_short
  | left_guests_hungry
  | ended(Stage)

// Moves the crossing on by a tick, and reports on it.
pub fn during_step(edit crossing: Crossing, steering: Steering) -> List<Happening> {
  // No stain goes unreported.
  claim every index in old crossing.soup.stains.size..crossing.soup.stains.size {
    result.has(:splashed(crossing.soup.stains[index].surface))
  }

  // Nor does any guest's serving.
  claim every guest in crossing.party.guests() {
    if crossing.soup.has_fed(guest) and not (old crossing).soup.has_fed(guest) {
      result.has(:fed(guest))
    }
  }

  before = copy crossing
  crossing.step(steering)
  to_cook(before, crossing) + to_soup(before, crossing)
}

fn to_cook(before: Crossing, after: Crossing) -> List<Happening> {
  var seen = List<Happening>()
  if after.tick == 1 { seen.push(:began(after.wedding)) }
  if before.calming_side() == 0.0 and after.calming_side() != 0.0 { seen.push(:sloshed) }

  if after.cook.tongue?.start == after.tick { seen.push(:threw) }
  if after.cook.bump != before.cook.bump and after.cook.bump is some((role, _)) {
    seen.push(:bumped(role))
  }

  if before.cook.at.z < after.setting.length - last_chance <= after.cook.at.z
      and leaves_a_guest_hungry(after) {
    seen.push(:left_guests_hungry)
  }

  if after.stage != before.stage { seen.push(:ended(after.stage)) }
  seen
}

fn to_soup(before: Crossing, after: Crossing) -> List<Happening> {
  (was, now, hungry) = (before.soup, after.soup, before.hungry_guests())
  var seen: List<Happening> =
    now.stains[was.stains.size..].map(stain => Happening.splashed(stain.surface))
  for index, guest in hungry {
    invariant every one in hungry[..index] {
      if now.has_fed(one) { seen.has(:fed(one)) }
    }

    if now.has_fed(guest) {
      seen.push(:fed(guest))
    } else if now.bowl(guest) > was.bowl(guest) and now.flying.is_empty() {
      seen.push(:half_fed)
    }
  }

  if after.stage != :under_way { return seen }
  if now.pan < low_pan <= was.pan { seen.push(:pan_is_low) }
  if now.pan < was.pan
      and not has_enough_for_the_couple(after)
      and has_enough_for_the_couple(before) {
    seen.push(:pan_is_short)
  }

  seen
}

// A warning has to allow for the soup that's on its way to a bowl.
fn leaves_a_guest_hungry(crossing: Crossing) -> Bool {
  landed = crossing.soup_once_landed()
  crossing.party.guests().any(guest => not landed.has_fed(guest))
}

fn has_enough_for_the_couple(crossing: Crossing) -> Bool {
  if crossing.soup.pan >= 2 * serving { return true }
  landed = crossing.soup_once_landed()
  landed.pan + min(landed.bowl(:bride), serving) + min(landed.bowl(:groom), serving) >= 2 * serving
}
