// Where the soup would go if the cook swerved now, found by trying it on a copy of the crossing.
import ./cast { Role }
import ./cook { Helm, Steering, Surroundings }
import ./crossing { Crossing }
import ./flight
import ./party { Body, bowl_height }
import ./slosh { swing_ticks }
import ./soup { Drop, Soup, serving }
import ./space { Point }
import ./tongue { Tongue }

// `landing` is the point of the deck under the middle of where the throw's own drops come down.
// `feeds` is the guest who needs it, and would get a serving whether the swerve is held or let go.
pub data Aim { throw: Tongue, landing: Point, feeds: Role? }

// The ring that's drawn around `landing` is larger for more soup.
pub fn Aim.radius(self) -> F64 { 0.1 + 0.016 * F64(@throw.size) }

fn swerved(steering: Steering) -> Steering {
  Steering { ..steering, helm: if steering.helm == :port { Helm.starboard } else { :port } }
}

pub fn forecast(crossing: Crossing, steering: Steering) -> Aim? {
  (throw, begun) = try once_begun(crossing, steering)
  follow(crossing, steering, throw, begun)
}

// Whether the forecast feeds a guest. This is quicker, since it doesn't follow a hopeless throw.
pub fn calls_for_a_swerve(crossing: Crossing, steering: Steering) -> Bool {
  claim if result { forecast(crossing, steering)?.feeds is not none }

  (throw, begun) = once_begun(crossing, steering) else return false
  could_feed(throw, begun) and follow(crossing, steering, throw, begun).feeds is not none
}

// Swerves, and stops as the first drop of a new tongue leaves.
fn once_begun(crossing: Crossing, steering: Steering) -> (Tongue, Crossing)? {
  if steering.helm == :steady { return none }
  var trial = copy crossing
  for _ in 0..swing_ticks / 3 {
    trial.step(swerved(steering))
    if trial.cook.tongue is some(throw) and throw.start == trial.tick { return (throw, trial) }
  }

  none
}

// Whether the throw would help a hungry guest to a serving, if nobody were in its way and they
// caught all the earlier soup too.
fn could_feed(throw: Tongue, begun: Crossing) -> Bool {
  var catchers = List<Body>()
  for drop in 0..throw.size {
    landing = throw.landing(drop)
    catchers += begun.party.bodies(throw.landing_tick(drop))
      .filter(body => flight.can_reach(body, landing))
  }

  earlier = begun.soup.flying.count(drop => drop.tongue != throw.start)
  begun.hungry_guests().any(guest => {
    caught = catchers.count(body => body.role == guest)
    caught > 0 and begun.soup.bowl(guest) + earlier + caught >= serving
  })
}

fn follow(now: Crossing, steering: Steering, throw: Tongue, begun: Crossing) -> Aim {
  thrown = once_thrown(begun, swerved(steering))
  drops = thrown.soup.flying.filter(drop => drop.tongue == throw.start)
  (without, landed) = (thrown.soup_once_landed(but_for: drops.size), thrown.soup_once_landed())

  // A drop that no bowl catches flies on, and meets the deck a little farther out.
  share_caught = F64(landed.in_bowls() - without.in_bowls()) / F64(drops.size)
  landing = middle_at(drops, 0.0).toward(middle_at(drops, bowl_height), share_caught)
  feeds = begun.hungry_guests().first_where(guest => {
    landed.has_fed(guest)
      and not without.has_fed(guest)
      and is_surely_fed(guest, begun, swerved(steering))
      and not is_about_to_be_fed(guest, now, steering)
  })

  Aim { throw, landing: Point { ..landing, y: 0.0 }, feeds }
}

// Stops as the tongue's last drop leaves. A later tongue isn't counted on, since the player may not
// throw it.
fn once_thrown(take trial: Crossing, steering: Steering) -> Crossing {
  while trial.cook.tongue is some(leaving) and leaving.thrown < leaving.size - 1 {
    trial.step(steering)
  }

  trial
}

fn middle_at(drops: [Drop], height: F64) -> Point {
  var sum = Point {}
  for drop in drops { sum += flight.touchdown(drop, height) }
  sum / F64(drops.size)
}

fn is_surely_fed(guest: Role, begun: Crossing, swerve: Steering) -> Bool {
  // A cook who swerves after his own soup runs under it.
  if begun.cook.tongue?.side == swerve.helm.sign { return false }

  // Holding the swerve drags the tongue's tail along a flatter path, and either path may have
  // someone in its way.
  once_thrown(begun, Steering {}).soup_once_landed().has_fed(guest)
}

// The rest of a tongue that's leaving counts too. So does soup that the cook is running under,
// since he may yet stop short of it.
fn is_about_to_be_fed(guest: Role, now: Crossing, steering: Steering) -> Bool {
  once_thrown(now, steering).soup_once_landed(is_cook_aside: true).has_fed(guest)
}
