// Where the soup would go if the cook swerved now, found by trying it on a copy of the crossing.
import ./cast { Role }
import ./cook { Helm, Steering, Surroundings }
import ./crossing { Crossing }
import ./flight
import ./slosh { swing_ticks }
import ./soup { Soup }
import ./tongue { Tongue }

// `feeds` is the hungry guest who'd get a serving, whether the swerve is held or let go.
pub data Aim { throw: Tongue, feeds: Role? }

fn swerved(steering: Steering) -> Steering {
  Steering { ..steering, helm: if steering.helm == :port { Helm.starboard } else { :port } }
}

pub fn forecast(crossing: Crossing, steering: Steering) -> Aim? {
  if steering.helm == :steady or not crossing.soup.flying.is_empty() { return none }
  var trial = copy crossing
  for _ in 0..swing_ticks / 3 {
    trial.step(swerved(steering))
    throw = trial.cook.tongue else continue
    return Aim { throw, feeds: surely_fed(trial, swerved(steering)) }
  }

  none
}

fn surely_fed(begun: Crossing, swerve: Steering) -> Role? {
  // A cook who swerves after his own soup runs under it.
  if begun.cook.tongue?.side == swerve.helm.sign { return none }

  // A held swerve drags the tongue's tail along a flatter path, which may have someone in its way.
  held = after_tongue(begun, swerve)
  guest = try begun.hungry_guests().first_where(one => held.has_fed(one))
  if after_tongue(begun, Steering {}).has_fed(guest) { guest } else { none }
}

// The soup once the tongue that has just begun is down. A later one isn't counted on, since the
// player may not throw it.
fn after_tongue(take trial: Crossing, steering: Steering) -> Soup {
  while trial.cook.tongue is some(leaving) and leaving.thrown < leaving.size - 1 {
    trial.step(steering)
  }

  trial.soup_once_landed()
}
