// The advice that talks a player through the first reel, until two guests have been fed.
import ./crossing { Crossing }
import ./flight

pub type Lesson = walk | go_back | run(is_to_starboard: Bool) | calm

pub fn next(crossing: Crossing) -> Lesson? {
  hungry = crossing.hungry_guests()
  if crossing.wedding != :reel(:one) or crossing.stage != :under_way or hungry.size <= 2 {
    return none
  }

  if not crossing.soup.flying.is_empty() { return :calm }

  cook = crossing.cook.at
  guest =
    try crossing.bodies().first_where(body => hungry.has(body.role) and body.at.z > cook.z - 3.0)
  if flight.is_level(guest, cook) { return :run(guest.at.x > 0.0) }
  if guest.at.z > cook.z { :walk } else { :go_back }
}
