// The private charters. Each one's party is drawn by a lot that depends only on its number.
// Players' records belong to those numbers, and so do the head waiter's tapes, so keep every draw.
import random { Rng }

import ./cast { Role, waltzing_pairs }
import ./party { Member, place }
import ./reels { Reel }

pub const count = 400

// Some seeds give two charters the same line-up. A test shows that this one doesn't.
const seed = 1927

pub type Charter = Int where 1 <= it <= count

pub fn parse(entry: Str) -> Charter? { Charter.of(try entry.trim().parse_digits(10)) }

pub fn reel(charter: Charter) -> Reel {
  claim (result == :one) == (charter % 4 == 1) and (result == :two) == (charter % 4 == 2)
  claim (result == :three) == (charter % 4 == 3)

  Reel.all[(charter - 1) % Reel.all.size]
}

const brides: List<Text> = [
  "Mabel", "Edith", "Clara", "Winifred", "Olive", "Hattie", "Beatrice", "Maud", "Violet", "Agnes",
  "Lillian", "Nellie", "Dorothy", "Pearl", "Gladys", "Ida", "Florence", "Myrtle", "Elsie",
  "Constance",
]

const grooms: List<Text> = [
  "Horace", "Percy", "Wilbur", "Cecil", "Ambrose", "Stanley", "Rupert", "Chester", "Basil",
  "Ernest", "Monty", "Harold", "Clarence", "Otto", "Roscoe", "Algernon", "Sidney", "Barnaby",
  "Lionel", "Eustace",
]

// Each bride weds each groom once, and both names change from one charter to the next.
pub fn title(charter: Charter) -> Text {
  (round, bride) = ((charter - 1) / brides.size, (charter - 1) % brides.size)
  "{brides[bride]} Weds {grooms[(round + bride) % grooms.size]}"
}

table fewest_guests(like: Reel) -> Int {
  :one   => 4
  :two   => 5
  :three => 7
  :four  => 8
}

const restless: List<Role> = [:bridesmaid, :page_boy, :colonel, :best_man, :dog]
const sedate: List<Role> = [:grandmother, :vicar, :aunt, :captain]

// The first guest is this far from the stern, and the last this far from the couple. The rest are
// evenly spaced, and then each may be moved by the leeway.
const clear_deck = 6.0
const leeway = 0.3

// Everyone but the couple, from stern to bow. Guests line the rails, and whatever crosses the deck
// has the gap between two of them to itself.
pub fn passengers(charter: Charter) -> List<Member> {
  var rng = random.stream(seed, charter)
  roles = invite(edit rng, reel(charter))
  spacing = (reel(charter).length - 2.0 * clear_deck) / F64(roles.size - 1)
  var guests = List<Member>()
  for index, role in roles {
    z = clear_deck + spacing * F64(index) + meters(edit rng, -leeway, leeway)
    guests.push(seat(edit rng, role, z))
  }

  band = hire_band(edit rng, guests)
  (guests + band + fill_gaps(edit rng, guests)).sorted_by(member => member.home.z)
}

// One guest is sure to stand still, so that a musician can get in their way.
fn invite(edit rng: Rng, like: Reel) -> List<Role> {
  size = fewest_guests(like) + rng.below(2)
  var guests = rng.sample(restless, Int(like) + 1)
  guests += rng.sample(sedate, 1)
  others = (restless + sedate).filter(role => not guests.has(role))
  guests += rng.sample(others, size - guests.size)
  rng.shuffle(edit guests)
  guests
}

// Each guest moves as they do in the reels.
fn seat(edit rng: Rng, role: Role, z: F64) -> Member {
  side = F64(either_way(edit rng))
  match role {
    :page_boy | :dog => {
      reach = meters(edit rng, 1.0, 1.1)
      place(role, side * 4.7, z, routine: :paces(reach, bars(edit rng, 5, 7)))
    }
    :colonel | :best_man => {
      reach = meters(edit rng, 0.5, 0.7)
      place(role, side * (4.9 - reach), z, routine: :slides(reach))
    }
    :bridesmaid => place(role, side * 4.3, z, routine: :waltzes(0.6, bars(edit rng, 5, 7)))
    else => place(role, side * 4.8, z)
  }
}

fn hire_band(edit rng: Rng, guests: [Member]) -> List<Member> {
  size = 1 + rng.below(2)
  listeners = rng.sample(guests.filter(guest => guest.routine is :stands), size)
  musicians = rng.sample([Role.accordionist, :tuba_player], listeners.size)
  List.filled_by(listeners.size, index => {
    home = listeners[index].home
    place(musicians[index], 2.5 * home.x.sign(), home.z - 0.2)
  })
}

// One gap is left empty. The rest get a waltzing pair, a bench, and whatever else the lot gives.
fn fill_gaps(edit rng: Rng, guests: [Member]) -> List<Member> {
  gaps = rng.sample(List.filled_by(guests.size - 1, index => index), guests.size - 2)
  pairs = rng.sample(waltzing_pairs, 3)
  spares = [pairs[1], pairs[2], :cake, :bench, :bench, :bench]
  roles = [pairs[0], Role.bench] + rng.sample(spares, gaps.size - 2)
  var traffic = List<Member>()
  for index, gap in gaps {
    traffic.push(set_loose(edit rng, roles[index], guests[gap].home.z, guests[gap + 1].home.z))
  }

  traffic
}

fn set_loose(edit rng: Rng, role: Role, astern: F64, ahead: F64) -> Member {
  (middle, room) = ((astern + ahead) / 2.0, (ahead - astern) / 2.0)
  x = meters(edit rng, -0.8, 0.8)
  if role is :bench | :cake {
    z = middle + meters(edit rng, -0.4, 0.4)
    return place(role, x, z, routine: :slides(meters(edit rng, 2.0, 3.1 - x.abs())))
  }

  // The oval stops short of the guests at each side, and of a musician at each end.
  widest = min(2.6 - x.abs(), (room - 1.15) / party.oval_depth)
  radius = widest - meters(edit rng, 0.0, 0.3)
  place(role, x, middle, routine: :waltzes(radius, bars(edit rng, 4, 6)))
}

fn meters(edit rng: Rng, low: F64, high: F64) -> F64 { low + (high - low) * rng.float() }

fn bars(edit rng: Rng, fewest: Int, most: Int) -> Int {
  (fewest + rng.below(most - fewest + 1)) * either_way(edit rng)
}

fn either_way(edit rng: Rng) -> Int { 2 * rng.below(2) - 1 }
