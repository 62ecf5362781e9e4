// One crossing, from the stern to the couple. It moves a tick at a time, by the steering alone.
import ./cast { Role }
import ./cook { Cook, Steering, Surroundings }
import ./flight
import ./party { Body, Party }
import ./reels { Reel }
import ./slosh { rim }
import ./soup { Soup, follows }
import ./wedding { Wedding }

// The cook is steered until he reaches the couple, the ferry docks or the player cuts the crossing
// short. Then the last drops come down.
pub type Stage = under_way | at_the_bow | docked | cut_short

pub type Crossing {
  pub readonly wedding: Wedding,
  // These two are the wedding's, and are kept because every tick needs them. A charter's setting is
  // the reel that lends it its weather, deck and time limit.
  pub readonly setting: Reel,
  pub readonly party: Party,
  pub readonly tick: Int = 0,
  pub readonly stage: Stage = :under_way,
  // The tick at which the cook reached the couple.
  pub readonly arrival: Int? = none,
  pub readonly cook: Cook = Cook {},
  pub readonly soup: Soup = Soup(),
}
  claim (@arrival is not none) == (@stage == :at_the_bow)
  claim 0 <= (@arrival else 0) <= @tick

pub fn Crossing.new(wedding: Wedding) -> Crossing {
  Crossing { wedding, setting: wedding.setting(), party: wedding.party() }
}

pub fn Crossing.roll(self) -> F64 { @setting.swell().roll(@tick) }

// How near the wave is to leaving the pan, from -1 at the port rim to 1 at the starboard rim.
pub fn Crossing.surge(self) -> F64 { (@cook.slosh.height / rim(@soup.pan)).clamp(-1.0, 1.0) }

pub fn Crossing.calming_side(self) -> F64 { @cook.slosh.calming_side(@roll()) }

pub fn Crossing.hungry_guests(self) -> List<Role> {
  @party.guests().filter(guest => not @soup.has_fed(guest))
}

pub fn Crossing.newlywed_being_served(self) -> Role? {
  if @stage != :at_the_bow or @soup.pan == 0 { return none }

  // Soup that's still in the air may be on its way to one of them.
  if not @soup.flying.is_empty() { return none }
  if not @soup.has_fed(:bride) { return :bride }
  if not @soup.has_fed(:groom) { return :groom }
  none
}

pub fn Crossing.bodies(self) -> List<Body> { @party.bodies(@tick) + [@cook.body()] }

pub fn Crossing.is_over(self) -> Bool {
  // At the end nothing is in the air: every drop is in the pan, in a bowl or a stain.
  claim if result {
    @soup.pan + @soup.in_bowls() + @soup.stains.size == soup.panful
  }

  // A cook who reaches the couple never keeps soup back while one of them is short.
  claim if result and @stage == :at_the_bow {
    @soup.pan == 0 or (@soup.bowl(:bride) >= 20 and @soup.bowl(:groom) >= 20)
  }

  // Nothing else holds up the end.
  spec both_are_served = @soup.bowl(:bride) >= 20 and @soup.bowl(:groom) >= 20
  spec is_done = @stage is :docked | :cut_short
    or (@stage == :at_the_bow and (@soup.pan == 0 or both_are_served))
  claim result == (is_done and @soup.flying.is_empty())

  @stage != :under_way and @soup.flying.is_empty() and @newlywed_being_served() is none
}

spec fn for_the_couple(drops: Soup) -> Int { drops.pan + drops.bowl(:bride) + drops.bowl(:groom) }

pub fn Crossing.step(edit self, steering: Steering) {
  claim follows(@soup, old @soup)

  // Nothing that happens changes whose wedding it is.
  claim @wedding == old @wedding and @setting == old @setting and identical(@party, old @party)

  // Once the steering is out of your hands, soup can only leave the pan for the couple's bowls.
  claim if old @stage != :under_way { for_the_couple(@soup) >= for_the_couple(old @soup) }

  // While you steer, soup only leaves the pan in a tongue, and a drop at a time.
  claim if @stage == :under_way {
    @soup.pan == old @soup.pan - if @cook.tongue is none { 0 } else { 1 }
  }

  claim if @cook.has_new_tongue(old @cook) { @cook.has_cause_to_spill(@tick, old @soup.pan) }
  claim if old @is_over() { @is_over() }

  // You steer until you reach the couple or the time is up, and never again.
  claim @tick == old @tick + 1
  claim if old @stage != :under_way {
    @stage == old @stage
  } else if @cook.at.z >= @setting.length {
    @stage == :at_the_bow
  } else {
    @stage == if @tick < @setting.minutes * 3600 { Stage.under_way } else { :docked }
  }

  claim @arrival
    == if @stage != old @stage and @stage == :at_the_bow { some(@tick) } else { old @arrival }

  @tick += 1
  if @stage == :under_way { @steer(steering) }
  if @newlywed_being_served() is some(newlywed) { @soup.pour(newlywed) }

  move_drops(edit @soup, @bodies(), @setting, @tick)
}

fn Crossing.steer(edit self, steering: Steering) {
  proved require @stage == :under_way
  claim follows(@soup, old @soup)

  // Each drop of a jolt is marked as jolted, and no drop of a wave is.
  claim if @cook.tongue is some(leaving) { @soup.flying.last()?.is_jolted == leaving.is_jolt() }

  around = Surroundings { setting: @setting, tick: @tick, bodies: @party.bodies(@tick) }
  @cook.step(steering, around, @soup.pan)
  if @cook.tongue is some(leaving) { @soup.throw(leaving.next_drop(@cook.at)) }
  if @tick >= @setting.docking_tick() { @stage = :docked }
  if @cook.at.z >= @setting.length {
    @stage = :at_the_bow
    @arrival = @tick
  }

  if @stage != :under_way { @cook = Cook { at: @cook.at } }
}

// Stops the cook where he stands, if he's still being steered.
pub fn Crossing.cut_short(edit self) {
  if @stage != :under_way { return }
  @stage = :cut_short
  @cook = Cook { at: @cook.at }
}

// How the crossing ends if nobody steers again.
pub fn Crossing.played_out(self) -> Crossing {
  claim result.is_over()

  var trial = copy self
  while not trial.is_over() { trial.step(Steering {}) }
  trial
}

// Where the soup would end up if no more of it left the pan, and the cook stayed where he is.
pub fn Crossing.soup_once_landed(self) -> Soup {
  var trial = copy self
  while not trial.soup.flying.is_empty() {
    trial.tick += 1
    move_drops(edit trial.soup, trial.bodies(), trial.setting, trial.tick)
  }

  trial.soup
}

fn move_drops(edit account: Soup, bodies: [Body], setting: Reel, tick: Int) {
  claim follows(account, old account) and account.pan == old account.pan

  // Going backward, a drop that lands doesn't shift those that are still to be moved.
  for index in reverse 0..account.flying.size {
    fate = flight.fate(account.flying[index], bodies, setting, tick, account.stains.size)
    account.settle(index, fate)
  }
}
