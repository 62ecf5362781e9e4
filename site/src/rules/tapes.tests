import ./helpers { party_of }
import ./crossing { Crossing }

expect unwind("L2 W1") == [Steering { helm: :port }, Steering { helm: :port }, Steering {}]

test "every crossing lets you feed everyone, and bring two servings to the couple" {
  for reel in Reel.all {
    var crossing = Crossing(:reel(reel))
    for keys in performance(:reel(reel)) { crossing.step(keys) }
    expect crossing.stage == :at_the_bow
    while not crossing.is_over() { crossing.step(Steering {}) }
    for role in party_of(reel).roles().filter(role => role.has_bowl()) {
      expect crossing.soup.bowl(role) >= 20
    }

    // A person needs room for mistakes: four whole servings, and half of the time.
    expect crossing.soup.pan >= 80 and crossing.tick < reel.docking_tick() / 2
    expect crossing.soup.stains.is_empty()
  }
}
