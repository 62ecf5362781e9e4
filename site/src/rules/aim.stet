// Where the soup would go if the cook swerved now, found by trying it on a copy of the crossing.
import ./cast { Role }
import ./cook { Helm, Steering, Surroundings }
import ./crossing { Crossing }
import ./flight
import ./slosh { swing_ticks }
import ./tongue { Tongue }

// `feeds` is the hungry guest who'd get a serving.
pub data Aim { throw: Tongue, feeds: Role? }

fn swerved(steering: Steering) -> Steering {
  Steering { ..steering, helm: if steering.helm == :port { Helm.starboard } else { :port } }
}

pub fn forecast(crossing: Crossing, steering: Steering) -> Aim? {
  if steering.helm == :steady or not crossing.soup.flying.is_empty() { return none }
  var trial = copy crossing
  for _ in 0..swing_ticks / 3 {
    trial.step(swerved(steering))
    throw = trial.cook.tongue else continue
    return Aim { throw, feeds: fed_after_letting_go(trial) }
  }

  none
}

fn fed_after_letting_go(take trial: Crossing) -> Role? {
  hungry = trial.hungry_guests()
  while not trial.soup.flying.is_empty() { trial.step(Steering {}) }
  hungry.first_where(guest => trial.soup.has_fed(guest))
}
