import ./helpers { all_weddings, steered }
import ./crossing { Crossing }

expect unwind("L2 W1") == [Steering { helm: :port }, Steering { helm: :port }, Steering {}]

test "every crossing lets you feed everyone, and bring two servings to the couple" {
  set_time_limit(3m)
  for wedding in all_weddings {
    at_the_end = steered(Crossing(wedding), performance(wedding))
    expect at_the_end.stage == :at_the_bow
    crossing = at_the_end.played_out()
    for role in crossing.party.roles().filter(role => role.has_bowl()) {
      expect crossing.soup.bowl(role) >= 20
    }

    // A person needs room for mistakes: four whole servings, and half of the time.
    expect crossing.soup.pan >= 80 and crossing.tick < crossing.setting.docking_tick() / 2
    expect crossing.soup.stains.is_empty()
  }
}

test "the head waiter holds one key at a time, and keeps to each for a sixth of a second" {
  words = (Reel.all.map(reel => Text(tape(reel))).join(" ") + " " + charter_tapes)
  expect charter_tapes.lines().size == 400
  for word in words.words() {
    expect word[0] is 'U' | 'L' | 'R' | 'W' and word[1..].to_int() is some(ticks) and ticks >= 10
  }
}
