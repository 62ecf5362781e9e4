expect Reel.all.map(reel => reel.guests().size) == [4, 6, 7, 9]

// Bowls and stains are kept by role, so two people with one role would share them.
test "nobody is aboard twice" {
  people = Reel.all[each(0..4)].roles().filter(role => role.part != :furniture)
  expect Set.of(people).size == people.size
}

test "nobody goes over the rail, or through anybody else" (reel: Reel, tick: u16) {
  bodies = reel.bodies(tick)
  for index, body in bodies {
    expect body.at.x.abs() + body.role.length / 2.0 + body.role.radius < reel.half_width(body.at.z)
    for other in bodies[..index] {
      gap = body.nearest_to(other.at).distance_to(other.nearest_to(body.at))
      expect gap > body.role.radius + other.role.radius
    }
  }
}
