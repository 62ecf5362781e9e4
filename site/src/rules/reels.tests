import ./helpers { party_of }

expect Reel.all.map(reel => party_of(reel).guests().size) == [4, 6, 7, 9]

// Bowls and stains are kept by role, so two people with one role would share them.
test "nobody is aboard twice" {
  people = party_of(Reel.all[each(0..4)]).roles().filter(role => role.part != :furniture)
  expect Set.of(people).size == people.size
}

test "nobody goes over the rail, or through anybody else" (reel: Reel, tick: u16) {
  bodies = party_of(reel).bodies(tick)
  for index, body in bodies {
    expect body.at.x.abs() + body.role.length / 2.0 + body.role.radius < reel.half_width(body.at.z)
    for other in bodies[..index] {
      gap = body.nearest_to(other.at).distance_to(other.nearest_to(body.at))
      expect gap > body.role.radius + other.role.radius
    }
  }
}

test "dancers, furniture and restless guests each cover two meters, even late in a crossing" {
  reel = Reel.all[each(0..4)]
  moments = List.filled_by(20, index => party_of(reel).bodies(10000 + 30 * index))
  for index, body in moments[0] {
    if body.role is :cousins | :neighbors | :in_laws | :bench | :cake | :page_boy | :dog {
      places = moments.map(bodies => bodies[index].at)
      expect places.any(one => places.any(other => one.distance_to(other) > 1.9))
    }
  }
}
