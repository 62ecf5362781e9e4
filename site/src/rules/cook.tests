import ./helpers { party_of }

// Steers across an empty deck, and returns the tongues that leave the pan.
fn tongues(
  moves: [(Helm, Int)],
  pan: Int = 360,
  reel: Reel = :one,
  start: Int = 0,
) -> List<Tongue> {
  var cook = Cook {}, tick = start, thrown = List<Tongue>()
  for (helm, ticks) in moves {
    for _ in 0..ticks {
      tick += 1
      cook.step(Steering { helm }, Surroundings { setting: reel, tick, bodies: [] }, pan)
      if cook.tongue is some(leaving) and leaving.thrown == 0 { thrown.push(leaving) }
    }
  }

  thrown
}

const swerve: List<(Helm, Int)> = [(:starboard, 34), (:port, 26), (:steady, 120)]

test "a swerve throws one whole serving the way the cook was running" {
  [thrown] = tongues(swerve) else panic("expected one tongue")
  expect thrown.side == 1.0 and thrown.size >= 20 and 3.5 < thrown.target.x < 4.5
}

test "a low pan keeps its soup in one swerve, and gives it up in two" {
  expect tongues(swerve, pan: 100).is_empty()
  expect tongues([(Helm.port, 34)] + swerve, pan: 100).map(t => (t.side, t.size)) == [(1.0, 25)]
}

test "the same swerve throws farther downhill than uphill" {
  downhill = tongues(swerve, reel: :four, start: 36)[0]
  uphill = tongues(swerve, reel: :four, start: 204)[0]
  expect downhill.target.x > uphill.target.x + 0.5
}

test "the swell alone spills nothing, even from a brimming pan" {
  expect tongues([(:steady, 2000)], reel: Reel.all[each(0..4)]).is_empty()
}

test "a bench stops the cook, and leaning on it jolts the pan only once" {
  var cook = Cook {}, jolts = 0
  bench = Body { role: :bench, at: Point { z: 4.0 } }
  for tick in 1..300 {
    cook.step(Steering { pace: :ahead }, Surroundings { setting: :one, tick, bodies: [bench] }, 360)
    if cook.tongue?.thrown == 0 { jolts += 1 }
  }

  expect cook.at.z.is_near(3.34, 0.001) and jolts == 1
}

test "no steering takes the cook off the deck" (reel: Reel, moves: List<(Steering, u8)>) {
  var cook = Cook {}, tick = 0
  for (steering, ticks) in moves {
    for _ in 0..ticks {
      tick += 1
      cook.step(
        steering,
        Surroundings { setting: reel, tick, bodies: party_of(reel).bodies(tick) },
        360,
      )
      expect cook.at.x.abs() < reel.half_width(cook.at.z) and 0.0 < cook.at.z <= reel.length
    }
  }
}

test "down to the last spare serving, a wind-up leaves a third of a second in which to swerve" {
  (pan, wind_up) = each((260, 20), (210, 20), (160, 26), (110, 32), (65, 32))
  moves: List<(Helm, Int)> = [(:port, wind_up), (:starboard, each(36..=56)), (:port, 28)]
  expect tongues(moves, pan: pan).map(it => (it.side, it.size >= 20)) == [(1.0, true)]
}

test "a cook who steps on the beat calms the slosh, and one who steps against it stirs it up" {
  // A wave that starts high to starboard is running to port on the beat.
  (height, along, against) =
    each((1.0, Helm.port, Helm.starboard), (-1.0, Helm.starboard, Helm.port))
  sizes = [along, :steady, against].map(helm => {
    var cook = Cook { slosh: Slosh { height } }
    for tick in 0..26 {
      steering = Steering { helm: if tick < 18 { Helm.steady } else { helm } }
      cook.step(steering, Surroundings { setting: :one, tick, bodies: [] }, 360)
    }

    cook.slosh.height.hypot(cook.slosh.speed)
  })

  expect sizes[0] < sizes[1] / 3.0 and sizes[2] > 1.5 * sizes[1]
}

// A cook on an empty deck, with a pan that has served one guest.
data Drill { reel: Reel = :one, tick: Int = 0, cook: Cook = Cook {}, has_spilled: Bool = false }

fn Drill.then(take self, helm: Helm, ticks: Int) -> Drill {
  for _ in 0..ticks {
    @tick += 1
    @cook.step(Steering { helm }, Surroundings { setting: @reel, tick: @tick, bodies: [] }, 335)
    if @cook.tongue is not none { @has_spilled = true }
  }

  self
}

fn Drill.lit_arrow(self) -> Helm {
  side = @cook.slosh.calming_side(@reel.swell().roll(@tick))
  Helm.all.first_where(helm => helm.sign == side) else panic("expected a side")
}

test "a quick step as the arrow lights doesn't spill a wave that would have died away" {
  var drill = Drill { cook: Cook { slosh: Slosh { height: -1.4 } } }
  while drill.lit_arrow() == :steady { drill = drill.then(:steady, 1) }
  expect not drill.then(:steady, 200).has_spilled
  expect not drill.then(drill.lit_arrow(), 12).then(:steady, 200).has_spilled
}

// How far the soup is from that of a cook who has only ridden the swell.
fn Drill.wave(self, calm: Drill) -> F64 {
  (own, settled) = (@cook.slosh, calm.then(:steady, @tick - calm.tick).cook.slosh)
  (own.height - settled.height).hypot(own.speed - settled.speed)
}

test "in any swell, a whole step within a third of a second of the arrow lighting calms the wave" {
  var steps = 0
  reel = Reel.all[each(0..4)]
  for start in 600..1020 by 20 {
    for height in [-1.2, -1.0, -0.85, 0.85, 1.0, 1.2] {
      calm = Drill { reel }.then(:steady, start)
      var drill = copy calm
      drill.cook.slosh.height += height
      while drill.lit_arrow() == :steady and drill.tick < start + 42 {
        drill = drill.then(:steady, 1)
      }

      if drill.lit_arrow() == :steady or drill.then(:steady, 50).has_spilled { continue }

      for delay in 0..=20 by 2 {
        for held in [4, 6, 8] {
          stepped = drill.then(:steady, delay).then(drill.lit_arrow(), held).then(:steady, 20)
          left_alone = drill.then(:steady, stepped.tick - drill.tick)
          expect stepped.wave(calm) < left_alone.wave(calm) and not stepped.has_spilled
          steps += 1
        }
      }
    }
  }

  expect steps > 3000
}
