// Where the soup would go if the cook swerved now, found by trying it on a copy of the crossing.
import ./cast { Role }
import ./cook { Helm, Steering, Surroundings }
import ./crossing { Crossing }
import ./flight
import ./party { Body, bowl_height }
import ./slosh { swing_ticks }
import ./soup { Drop, Soup, serving }
import ./space { Point }
import ./tongue { Tongue }

// `landing` is the point of the deck under the middle of where the drops come down. `feeds` is the
// hungry guest who'd get a serving, whether the swerve is held or let go.
pub data Aim { throw: Tongue, landing: Point, feeds: Role? }

// The ring that's drawn around `landing` is larger for more soup.
pub fn Aim.radius(self) -> F64 { 0.1 + 0.016 * F64(@throw.size) }

fn swerved(steering: Steering) -> Steering {
  Steering { ..steering, helm: if steering.helm == :port { Helm.starboard } else { :port } }
}

pub fn forecast(crossing: Crossing, steering: Steering) -> Aim? {
  (throw, begun) = try once_begun(crossing, steering)
  follow(throw, begun, swerved(steering))
}

// Whether the forecast feeds a guest. This is quicker, since it doesn't follow a hopeless throw.
pub fn calls_for_a_swerve(crossing: Crossing, steering: Steering) -> Bool {
  claim if result { forecast(crossing, steering)?.feeds is not none }

  (throw, begun) = once_begun(crossing, steering) else return false
  could_feed(throw, begun) and follow(throw, begun, swerved(steering)).feeds is not none
}

// Swerves, and stops as the first drop leaves.
fn once_begun(crossing: Crossing, steering: Steering) -> (Tongue, Crossing)? {
  if steering.helm == :steady or not crossing.soup.flying.is_empty() { return none }
  var trial = copy crossing
  for _ in 0..swing_ticks / 3 {
    trial.step(swerved(steering))
    throw = trial.cook.tongue else continue
    return (throw, trial)
  }

  none
}

// Whether a hungry guest would get a serving if nobody were in the way.
fn could_feed(throw: Tongue, begun: Crossing) -> Bool {
  var catchers = List<Body>()
  for drop in 0..throw.size {
    landing = throw.landing(drop)
    catchers += begun.party.bodies(throw.landing_tick(drop))
      .filter(body => flight.can_reach(body, landing))
  }

  begun.hungry_guests().any(guest => {
    begun.soup.bowl(guest) + catchers.count(body => body.role == guest) >= serving
  })
}

fn follow(throw: Tongue, begun: Crossing, swerve: Steering) -> Aim {
  thrown = once_thrown(begun, swerve)
  (drops, landed) = (thrown.soup.flying, thrown.soup_once_landed())

  // A drop that no bowl catches flies on, and meets the deck a little farther out.
  share_caught = F64(landed.in_bowls() - thrown.soup.in_bowls()) / F64(drops.size)
  landing = middle_at(drops, 0.0).toward(middle_at(drops, bowl_height), share_caught)
  Aim { throw, landing: Point { ..landing, y: 0.0 }, feeds: surely_fed(begun, swerve, landed) }
}

// Stops as the tongue's last drop leaves. A later tongue isn't counted on, since the player may not
// throw it.
fn once_thrown(take trial: Crossing, steering: Steering) -> Crossing {
  while trial.cook.tongue is some(leaving) and leaving.thrown < leaving.size - 1 {
    trial.step(steering)
  }

  trial
}

fn middle_at(drops: [Drop], height: F64) -> Point {
  var sum = Point {}
  for drop in drops { sum += flight.touchdown(drop, height) }
  sum / F64(drops.size)
}

fn surely_fed(begun: Crossing, swerve: Steering, if_held: Soup) -> Role? {
  // A cook who swerves after his own soup runs under it.
  if begun.cook.tongue?.side == swerve.helm.sign { return none }

  // Holding the swerve drags the tongue's tail along a flatter path, and either path may have
  // someone in its way.
  guest = try begun.hungry_guests().first_where(one => if_held.has_fed(one))
  if_let_go = once_thrown(begun, Steering {}).soup_once_landed()
  if if_let_go.has_fed(guest) { guest } else { none }
}
