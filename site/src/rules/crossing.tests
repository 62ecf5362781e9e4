import ./cook { Helm, Pace }
import ./helpers { after }

fn hold(edit crossing: Crossing, ticks: Int, helm: Helm = :steady, pace: Pace = :halt) {
  for _ in 0..ticks { crossing.step(Steering { helm, pace }) }
}

test "drawing level with the vicar and swerving feeds him, and spills nothing" {
  var crossing = Crossing(:reel(:one))
  hold(edit crossing, 100, pace: :ahead)
  hold(edit crossing, each(24..=36), helm: :starboard)
  hold(edit crossing, 26, helm: :port)
  hold(edit crossing, 120)
  expect crossing.soup.bowl(:vicar) == 25 and crossing.soup.pan == 335
  expect crossing.hungry_guests() == [:grandmother, :aunt, :captain]
}

test "the couple get a serving each when the cook reaches them" {
  var crossing = Crossing(:reel(:one))
  while not crossing.is_over() { hold(edit crossing, 1, pace: :ahead) }
  expect crossing.stage == :at_the_bow
  expect crossing.soup.bowl(:bride) == 20 and crossing.soup.bowl(:groom) == 20
}

test "if the ferry docks first, soup in the air still lands, and the couple get none" {
  var crossing = Crossing(:reel(:one))
  hold(edit crossing, 180 * 60 - 60)
  hold(edit crossing, 30, helm: :starboard)
  hold(edit crossing, 30, helm: :port)
  expect crossing.stage == :docked and not crossing.is_over()
  hold(edit crossing, 120, pace: :ahead)
  expect crossing.is_over() and crossing.soup.in_bowls() == 0 and crossing.cook.at.z == 2.0
}

test "the same steering gives the same crossing" (reel: Reel, moves: List<(Steering, u8)>) {
  var first = Crossing(:reel(reel)), second = Crossing(:reel(reel))
  for (steering, ticks) in moves {
    hold(edit first, ticks / 4, helm: steering.helm, pace: steering.pace)
    hold(edit second, ticks / 4, helm: steering.helm, pace: steering.pace)
  }

  expect first == second
}

test "the cook doesn't pour into a bowl that his last throw is about to fill" {
  var crossing = after(:one, "W100 U730 R60 W300 L34")
  hold(edit crossing, 16, helm: :starboard, pace: :ahead)
  hold(edit crossing, 25)
  hold(edit crossing, 200, pace: :ahead)
  expect crossing.soup.stains.size == 0
  expect crossing.soup.bowl(:bride) == 25 and crossing.soup.bowl(:groom) == 20
}

test "whatever is in the air at the bow, the cook pours just what the couple still need" {
  var lobs = 0
  for (run, swerve) in [("R60 W300 L34", Helm.starboard), ("L60 W300 R34", Helm.port)] {
    for walk in 700..745 {
      var crossing = after(:one, "W100 U{walk} {run}")
      while crossing.stage == :under_way { hold(edit crossing, 1, helm: swerve, pace: :ahead) }
      (thrown, served) = (crossing.soup_once_landed(), crossing.played_out().soup)
      for role in [Role.bride, Role.groom] {
        expect served.bowl(role) == max(20, thrown.bowl(role))
      }

      expect served.stains == thrown.stains
      if thrown.in_bowls() > 10 { lobs += 1 }
    }
  }

  expect lobs >= 20
}

test "four bumps into the vicar serve him nothing, and leave twenty stains" {
  drops = after(:one, "U100 W20 R104 L8 W98 R10 L8 W98 R10 L8 W98 R10 L8 W120").soup
  expect (drops.pan, drops.bowl(:vicar), drops.stains.size) == (340, 0, 20)
}

test "a bump adds nothing to the throw that follows it" {
  drops = after(:one, "U100 W20 R104 L8 W120 L80 W200 R34 L28 W85").soup
  expect (drops.pan, drops.bowl(:vicar), drops.stains.size) == (330, 25, 5)
}

test "a wave is caught whole, though the cook bumps the accordionist while it's leaving" {
  bumped = after(:one, "U245 W20 L40 R12 L20").cook
  expect bumped.bump is some((:accordionist, _)) and bumped.tongue?.side == -1.0
  drops = after(:one, "U245 W20 L40 R12 L28 W120").soup
  expect drops.bowl(:grandmother) == 25 and drops.pan == 335
}

test "charter 39 has a heavy swell and four minutes, and a cook who stays put spills nothing" {
  crossing = Crossing(:charter(39)).played_out()
  expect crossing.setting.weather == "A heavy swell" and crossing.party.guests().size is 7 | 8
  expect crossing.stage == :docked and crossing.tick == 4 * 3600
  expect crossing.soup.pan == 360 and crossing.soup.stains.is_empty()
  expect crossing.cook.at == Cook {}.at
}
