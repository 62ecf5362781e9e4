// Where the soup would go if the cook swerved now, found by trying it on a copy of the crossing.
import ./cast { Role }
import ./cook { Helm, Steering }
import ./crossing { Crossing }
import ./flight
import ./party { Body, bowl_height }
import ./slosh { swing_ticks }
import ./soup { Drop, Soup, bowlful, serving }
import ./space { Point }
import ./tongue { Tongue }

// `landing` is the point of the deck under the middle of where the throw's own drops come down.
// `feeds` is the guest who needs it, and would get a serving whether the swerve is held or let go.
pub data Aim { throw: Tongue, landing: Point, feeds: Role? }

// The ring that's drawn around `landing` is larger for more soup.
pub fn Aim.radius(self) -> F64 { 0.1 + 0.016 * F64(@throw.size) }

// A swerve that's being tried. `begun` is the crossing as the first drop of `throw` leaves.
data Swerve { steering: Steering, throw: Tongue, begun: Crossing }

// What a swerve comes to if it's held. `drops` are the throw's own, as the last of them leaves.
// `catches` has the catcher of each that's caught, and `earlier_catches` the same for older soup.
data Held { soup: Soup, drops: List<Drop>, catches: List<Role>, earlier_catches: List<Role> }

pub fn forecast(crossing: Crossing, running: Steering) -> Aim? {
  follow(try begin_swerve(crossing, running), crossing, running)
}

// Whether the forecast feeds a guest. This is quicker, since it doesn't follow a hopeless throw.
pub fn calls_for_a_swerve(crossing: Crossing, running: Steering) -> Bool {
  claim if result { forecast(crossing, running)?.feeds is not none }

  swerve = begin_swerve(crossing, running) else return false
  swerve.could_feed() and follow(swerve, crossing, running).feeds is not none
}

// A guest has to be fed if the swerve is held, fed if it's let go, and hungry if there's none.
fn follow(swerve: Swerve, crossing: Crossing, running: Steering) -> Aim {
  held = swerve.held()
  feeds = swerve.begun.hungry_guests().first_where(guest => {
    held.makes_up_a_serving(guest)
      and not swerve.chases_its_throw()
      and swerve.feeds_if_let_go(guest)
      and not is_about_to_be_fed(guest, crossing, running)
  })

  Aim { throw: swerve.throw, landing: held.landing(), feeds }
}

fn swerved(running: Steering) -> Steering {
  Steering { ..running, helm: if running.helm == :port { Helm.starboard } else { :port } }
}

fn begin_swerve(crossing: Crossing, running: Steering) -> Swerve? {
  if running.helm == :steady { return none }
  steering = swerved(running)
  var trial = copy crossing
  for _ in 0..swing_ticks / 3 {
    trial.step(steering)
    if trial.cook.tongue is some(throw) and throw.start == trial.tick {
      return Swerve { steering, throw, begun: trial }
    }
  }

  none
}

// Whether the throw would help a hungry guest to a serving, if nobody were in its way and they
// caught all the earlier soup too.
fn Swerve.could_feed(self) -> Bool {
  var catchers = List<Body>()
  for drop in 0..@throw.size {
    landing = @throw.landing(drop)
    catchers += @begun.party.bodies(@throw.landing_tick(drop))
      .filter(body => flight.can_reach(body, landing))
  }

  earlier = @begun.soup.flying.count(drop => drop.tongue != @throw.start)
  @begun.hungry_guests().any(guest => {
    caught = catchers.count(body => body.role == guest)
    caught > 0 and @begun.soup.bowl(guest) + earlier + caught >= serving
  })
}

fn Swerve.held(self) -> Held {
  thrown = once_thrown(@begun, @steering)
  drops = thrown.soup.flying.filter(drop => drop.tongue == @throw.start)
  earlier = thrown.soup.flying.filter(drop => drop.tongue != @throw.start)
  cook = [thrown.cook.body()]
  (catches, earlier_catches) = (catches_of(drops, thrown, cook), catches_of(earlier, thrown, cook))
  Held { soup: thrown.soup, drops, catches, earlier_catches }
}

// Holding the swerve drags the tongue's tail along a flatter path, and either path may have someone
// in its way.
fn Swerve.feeds_if_let_go(self, guest: Role) -> Bool {
  once_thrown(@begun, Steering {}).soup_once_landed().has_fed(guest)
}

// A cook who swerves after his own soup runs under it.
fn Swerve.chases_its_throw(self) -> Bool { @throw.side == @steering.helm.sign }

// Whether the soup that's already on its way will do. The rest of a tongue that's leaving counts,
// and the cook is left out of its way, since he may yet stop short of soup that he's running under.
fn is_about_to_be_fed(guest: Role, crossing: Crossing, running: Steering) -> Bool {
  thrown = once_thrown(crossing, running)
  topped_up(thrown.soup.bowl(guest), guest, catches_of(thrown.soup.flying, thrown, [])) >= serving
}

fn Held.bowl_without_the_throw(self, role: Role) -> Int {
  topped_up(@soup.bowl(role), role, @earlier_catches)
}

fn Held.bowl(self, role: Role) -> Int { topped_up(@bowl_without_the_throw(role), role, @catches) }

fn Held.makes_up_a_serving(self, guest: Role) -> Bool {
  @bowl_without_the_throw(guest) < serving <= @bowl(guest)
}

// A drop that no bowl keeps is taken to fly on, and meets the deck a little farther out.
fn Held.landing(self) -> Point {
  kept = Role.all.sum(role => @bowl(role) - @bowl_without_the_throw(role))
  share = F64(kept) / F64(@drops.size)
  Point { ..middle_at(@drops, 0.0).toward(middle_at(@drops, bowl_height), share), y: 0.0 }
}

fn middle_at(drops: [Drop], height: F64) -> Point {
  var sum = Point {}
  for drop in drops { sum += flight.touchdown(drop, height) }
  sum / F64(drops.size)
}

// Stops as the tongue's last drop leaves. A later tongue isn't counted on, since the player may not
// throw it.
fn once_thrown(take trial: Crossing, steering: Steering) -> Crossing {
  while trial.cook.tongue is some(leaving) and leaving.thrown < leaving.size - 1 {
    trial.step(steering)
  }

  trial
}

// Follows some of a crossing's drops down among its party, and these others, who stand still.
// Returns the catcher of each one that's caught.
fn catches_of(take drops: List<Drop>, crossing: Crossing, others: [Body]) -> List<Role> {
  var catches = List<Role>(), tick = crossing.tick
  while not drops.is_empty() {
    tick += 1
    bodies = crossing.party.bodies(tick) + others
    for drop in replace(edit drops, []) {
      match flight.fate(drop, bodies, crossing.setting, tick, 0) {
        :flies(moved) => drops.push(moved)
        :caught(role) => catches.push(role)
        :splashes(_) => continue
      }
    }
  }

  catches
}

// What's in someone's bowl after these catches. The rest runs over.
fn topped_up(bowl: Int, role: Role, catches: [Role]) -> Int {
  min(bowl + catches.count(catcher => catcher == role), bowlful)
}
