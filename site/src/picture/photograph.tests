import test_tabs { BrowserTab, TestColor, css, wait }

import ../helpers as page {
  color_in_print, dues, earned, is_soup, photograph_now, play, race_results, shows_soup, start,
}
import ../rules/cast { Role }
import ../rules/helpers as crossings
import ../rules/portrait { Blot }
import ../rules/reels { Reel }
import ../rules/soup { Stain }
import ../rules/space { Point }
import ./helpers { edges }
import ./wardrobe { Mark }

fn half_width(role: Role, marks: [Mark]) -> F64 {
  widest = edges(marks).flat_map(edge => edge.map(spot => spot.x.abs())).max() else 0.0

  // A head is 48 wide, and half of the ink lies outside an edge.
  (max(widest, 24.0) + 1.3) * figure.stature(role)
}

// How far out the hands and whatever they hold are drawn, in centimeters.
table hands(role: Role) -> F64 {
  :cook                              => 77.0
  :cousins or :neighbors or :in_laws => 87.0
  :tuba_player                       => 72.0
  else                               => 51.0
}

fn reach_of(one: Sitter) -> F64 {
  costume = wardrobe.costume(one.role)
  one.scale * max(hands(one.role), half_width(one.role, costume.clothes + costume.trimmings))
}

// A face has to be clear, and so does a newlywed's hat or veil.
fn kept_clear(role: Role) -> F64 {
  costume = wardrobe.costume(role)
  half_width(role, if role.part == :newlywed { costume.clothes + costume.trimmings } else { [] })
}

test "at every wedding, nothing of one sitter reaches another's face, or the couple's headwear" {
  everyone = portrait.sitters(crossings.all_weddings[each(0..404)])
  for one in everyone {
    reach = reach_of(one)
    expect reach < one.x < portrait.width - reach
    for other in everyone.filter(it => it.y == one.y and it.role != one.role) {
      expect (other.x - one.x).abs() > reach + other.scale * kept_clear(other.role)
    }
  }
}

// The top of someone's head or hat, or of the cook's pan.
fn top_of(sitter: Sitter) -> F64 {
  highest =
    edges(wardrobe.costume(sitter.role).trimmings).flat_map(edge => edge.map(spot => -spot.y))
  height = if sitter.role == :cook { 230.0 } else { max(highest.max() else 0.0, 200.0) + 1.3 }
  sitter.y - sitter.scale * figure.stature(sitter.role) * height
}

test "at every wedding, soup at sea is on open water, clear of the deckhouse, the rail and everyone" {
  set_time_limit(3m)
  for wedding in crossings.all_weddings {
    // These are the corners of the water that soup can reach, with a drop or the whole pan.
    var marks = List<Blot>()
    for (x, z) in [(0.1, 62.0), (10.0, 62.0), (5.5, -2.0), (10.0, -2.0)] {
      for (side, drops) in [(-1.0, 1), (1.0, 1), (-1.0, 360), (1.0, 360)] {
        stain = Stain {
          surface: :sea,
          at: Point { x: side * x, z: min(z, wedding.setting().length + 5.0) },
        }

        marks += crossings.all_blots(wedding, List.filled(drops, stain))
      }
    }

    // The roof is 788 wide, the rail's top is at 363, and a blot's dark edge is 1.5 thick.
    inward =
      marks.map(it => (it.x - 600.0).abs() - it.radius - 1.5).min() else panic("expected blots")
    lowest = marks.map(it => it.y + it.radius * it.squash + 1.5).max() else panic("expected blots")
    expect inward > 394.0 and lowest < 363.0
    expect marks.all(
      it => it.radius < it.x < 1200.0 - it.radius and it.y - it.radius * it.squash > horizon
    )
    for one in portrait.sitters(wedding) {
      expect (one.x - 600.0).abs() + reach_of(one) < inward or lowest < top_of(one)
    }
  }
}

expect caption(:reel(:one)) == "The happiest day of our lives  ~  A Calm Departure"
expect caption(:charter(39)) == "Charter 39  ~  Elsie Weds Eustace"
expect caption(:charter(400)) == "Charter 400  ~  Constance Weds Lionel"

// The rest of these tests read the print back from the page.

// The color at a place on someone in the photograph, in the wardrobe's units.
fn color_on(tab: BrowserTab, reel: Reel, role: Role, x: F64, y: F64) -> TestColor {
  sitter = portrait.sitters(:reel(reel)).first_where(one => one.role == role)
    else panic("expected a sitter")
  scale = sitter.scale * role.height / 1.7
  color_in_print(tab, sitter.x + x * scale, sitter.y + y * scale)
}

test "the head waiter's photograph of reel four shows the groom's whole top hat and face"
    with test_tabs {
  set_time_limit(3m)
  tab = start(reel: :four, frames_a_second: 4)
  tab.press("p")
  tab.click("Watch the head waiter")
  wait(70s)
  tab.resize(1700, 1000)

  // These are the corners of the hat's crown, which is 14% gray, and the edge of his face, at 90%.
  for side in [-1.0, 1.0] {
    for (x, y, tone) in [
      (18.0, -194.0, 36), (16.0, -164.0, 36), (20.0, -140.0, 230), (15.0, -126.0, 230),
    ] {
      expect (color_on(tab, :four, :groom, side * x, y).r - tone).abs() <= 1
    }
  }
}

// This looks down the left side of someone in the first reel, since a bowl is held on the right.
fn looks_stained(tab: BrowserTab, role: Role) -> Bool {
  heights = List.filled_by(15, index => -20.0 - 6.0 * F64(index))
  heights.any(y => [-6.0, -14.0].any(x => is_soup(color_on(tab, :one, role, x, y))))
}

test "the photograph shows soup on the sea, the deck and the party, and none on the innocent"
    with test_tabs {
  set_time_limit(3m)
  keys = "R105 L210 R105 W60 U105 R75 L45 R45 L45 W60 U135 L45 R45 L45 R45 U900"
  tab = start(frames_a_second: 4)
  play(tab, keys)
  tab.resize(1280, 800)
  expect tab.texts(css(".account dd")) == ["2.00", "6.75", "4.00", "2.75", "2.50", "18.00"]
  expect tab.name_of(css("#photograph")) == "The wedding photograph, with 185 stains"

  // Each blot is at least a few pixels across.
  stains = crossings.after(:one, keys).soup.stains
  expect stains.size == 185
  for blot in crossings.all_blots(:reel(:one), stains) {
    expect shows_soup(tab, blot.x - 2.0, blot.y) and shows_soup(tab, blot.x + 2.0, blot.y)
  }

  // These places don't come from the blots. The first two are the water on each side.
  expect shows_soup(tab, 80.0, 300.0) and shows_soup(tab, 1120.0, 300.0)
  expect [Role.vicar, :accordionist, :bride].map(role => looks_stained(tab, role))
    == [true, true, false]
}

test "a cook who empties his pan at the stern can see the photograph from there" with test_tabs {
  set_time_limit(3m)
  tab = start(reel: :four)
  tab.resize(64, 40)
  play(tab, "L42 R42 ".repeat(22) + "W600")
  expect photograph_now(tab) == ["0.00", "0.00", "0.60", "15.40", "2.00"]
  expect earned(tab).is_empty() and race_results(tab).is_empty()

  // Each puddle is long through its middle, and has no corner at its far edge or its near one.
  tab.resize(1280, 800)
  for (middle, edge) in [(672.0, 654.0), (722.0, 742.0)] {
    expect [55.0, 128.0, 200.0].all(x => shows_soup(tab, x, middle))
      and shows_soup(tab, 160.0, edge)
    expect not [55.0, 200.0].any(x => shows_soup(tab, x, edge))
  }
}

// The points of a grid on this part of the photograph that are red.
fn red_points(tab: BrowserTab, left: Int, right: Int, top: Int, bottom: Int) -> List<(Int, Int)> {
  (print, scale) = (css("#photograph"), tab.bounding_box(css("#photograph")).width / 1260.0)
  var red = List<(Int, Int)>()
  for y in top..bottom by 8 {
    for x in left..right by 20 {
      if is_soup(tab.color_at(print, F64(x + 30) * scale, F64(y + 30) * scale)) { red.push((x, y)) }
    }
  }

  red
}

test "soup that goes over the starboard rail makes one slick, to the right of the deckhouse"
    with test_tabs {
  set_time_limit(5m)
  tab = start()
  play(tab, "R102 L30")
  expect photograph_now(tab, 1280, 800) == ["0.00", "17.40", "0.00", "0.00", "0.60"]
  expect dues(tab) == ["We apologise to the herring."]

  slick = red_points(tab, 1000, 1200, 192, 368)
  (x, y) = slick.first() else panic("expected a slick")
  expect slick.all(it => (it.0 - x).abs() <= 60 and (it.1 - y).abs() <= 24)
  expect red_points(tab, 10, 200, 192, 368).is_empty()
  expect red_points(tab, 10, 1200, 650, 760).is_empty()
}

// Plays reel four, and returns the account and how many points of a grid on the water are red.
fn red_at_sea(keys: Str) -> (List<Text>, Int) {
  tab = start(reel: :four, frames_a_second: 30)
  tab.resize(64, 40)
  play(tab, keys)
  tab.set_frame_rate(4)
  play(tab, "W600")
  account = photograph_now(tab, 1280, 800)

  // All of this soup goes over the port side. Each row of the grid is shifted a little.
  (print, scale) = (css("#photograph"), tab.bounding_box(css("#photograph")).width / 1260.0)
  var red = 0
  for y in 192..368 by 3 {
    for x in y % 13..200 by 13 {
      if is_soup(tab.color_at(print, F64(x + 30) * scale, F64(y + 30) * scale)) { red += 1 }
    }
  }

  tab.close()
  (account, red)
}

test "four times the soup overboard puts at least three times the red on the sea" with test_tabs {
  set_time_limit(10m)
  (much, large) = red_at_sea("L42 R42 U8 ".repeat(26))
  (little, small) = red_at_sea("L42 R42 ".repeat(22))
  expect much == ["0.00", "0.00", "0.55", "9.05", "8.40"]
  expect little == ["0.00", "0.00", "0.60", "15.40", "2.00"]
  expect large >= 3 * small and small > 0
}
