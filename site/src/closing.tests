import test_tabs { BrowserTab, TestColor, css, wait }

import ./helpers {
  await_the_photograph, color_in_print, cross_badly, earned, figures, is_soup, play, race_card,
  shows_soup, start, start_the_head_waiter,
}
import ./rules/cast { Role }
import ./rules/helpers as crossings
import ./rules/portrait
import ./rules/reels { Reel }

with test_tabs

// The color at a place on someone in the photograph, in the wardrobe's units.
fn color_on(tab: BrowserTab, reel: Reel, role: Role, x: F64, y: F64) -> TestColor {
  sitter = portrait.sitters(:reel(reel)).first_where(one => one.role == role)
    else panic("expected a sitter")
  scale = sitter.scale * role.height / 1.7
  color_in_print(tab, sitter.x + x * scale, sitter.y + y * scale)
}

// This looks down the left side of someone in the first reel, since a bowl is held on the right.
fn looks_stained(tab: BrowserTab, role: Role) -> Bool {
  heights = List.filled_by(15, index => -20.0 - 6.0 * F64(index))
  heights.any(y => [-6.0, -14.0].any(x => is_soup(color_on(tab, :one, role, x, y))))
}

test "the closing card accounts for the soup, and the photograph shows every stain" {
  set_time_limit(3m)
  tab = start()
  cross_badly(tab)
  tab.resize(1280, 800)

  // The vicar has 25 drops and the couple 40. One miss is 25 more, and the bench knocks out 5.
  // Those come down on the cook, or splash up onto him.
  expect tab.texts(css(".account dd")) == ["3.25", "13.25", "0.25", "1.25", "0.00", "18.00"]
  expect earned(tab) == ["★ Two servings for the couple"]
  expect tab.is_visible("Still hungry: Grandmother · Aunt Augusta · The captain")

  // These are the vicar's bowl and Grandmother's, and the deck to port and to starboard.
  expect shows_soup(tab, 235.0, 544.0) and not shows_soup(tab, 338.0, 565.0)
  expect shows_soup(tab, 287.0, 675.0) and not shows_soup(tab, 287.0, 735.0)

  same = crossings.after(:one, "U102 R30 L24 W90 L30 R24 W90 U1800")
  expect same.soup.stains.size == 30
  for blot in crossings.all_blots(:reel(:one), same.soup.stains) {
    expect shows_soup(tab, blot.x, blot.y)
  }

  tab.click("Save photograph")

  // The browser encodes it in real time, and one long wait would skip past that.
  for _ in 0..10000 {
    if not tab.downloads().is_empty() { break }
    wait(1ms)
  }

  expect tab.downloads().size == 1
  expect tab.downloads()[0].body[1..].starts_with("PNG")
  tab.click("Next reel")
  expect figures(tab) == ["18.0", "0 of 6", "3:00"]
  wait(2s)
  expect figures(tab)[2] != "3:00"
  tab.reload()
  expect tab.texts(css(".best")) == ["★☆☆", "☆☆☆", "☆☆☆", "☆☆☆"]
}

test "the photograph shows soup on the sea, the deck and the party, and none on the innocent" {
  set_time_limit(3m)
  keys = "R105 L210 R105 W60 U105 R75 L45 R45 L45 W60 U135 L45 R45 L45 R45 U900"
  tab = start(frames_a_second: 4)
  play(tab, keys)
  tab.resize(1280, 800)
  expect tab.texts(css(".account dd")) == ["2.00", "6.75", "4.00", "2.75", "2.50", "18.00"]
  expect tab.name_of(css("#photograph")) == "The wedding photograph, with 185 stains"

  // Each blot is at least a few pixels across.
  stains = crossings.after(:one, keys).soup.stains
  expect stains.size == 185
  for blot in crossings.all_blots(:reel(:one), stains) {
    expect shows_soup(tab, blot.x - 2.0, blot.y) and shows_soup(tab, blot.x + 2.0, blot.y)
  }

  // These places don't come from the blots. The first two are the water on each side.
  expect shows_soup(tab, 80.0, 300.0) and shows_soup(tab, 1120.0, 300.0)
  expect [Role.vicar, :accordionist, :bride].map(role => looks_stained(tab, role))
    == [true, true, false]
}

test "the head waiter earns all three stars, but not for you" {
  set_time_limit(3m)
  tab = start_the_head_waiter()
  tab.set_frame_rate(4)
  wait(28s)
  expect tab.is_visible("A Triumph of Catering") and earned(tab).size == 3
  expect tab.texts(css(".account dd")) == ["7.00", "11.00", "0.00", "0.00", "0.00", "18.00"]
  expect race_card(tab) == ["Head waiter", "24.0 s"] and tab.stored(:local, "wedding-ferry") is none
  tab.click("All reels")
  expect tab.texts(css(".best"))[0] == "☆☆☆"
}

test "on a phone, the closing screen opens at the photograph" {
  set_time_limit(3m)
  tab = start(frames_a_second: 4)
  tab.resize(360, 640)
  play(tab, "U900")
  await_the_photograph(tab, within: 10s)
  expect tab.bounding_box(css("#photograph")).y >= 0.0
}

test "in any window, the whole photograph is in sight, and Enter goes on to the next reel" {
  set_time_limit(3m)
  (width, height) = each((320, 568), (640, 280), (800, 600), (932, 330), (1280, 720))
  tab = start(frames_a_second: 4)
  play(tab, "U900")
  tab.resize(width, height)
  await_the_photograph(tab, within: 10s)
  wait(500ms)

  box = tab.bounding_box(css("#photograph"))
  expect box.x >= 0.0 and box.x + box.width <= F64(width) and box.width >= 280.0
  expect box.y >= 0.0 and box.y + box.height <= F64(height)
  tab.press("enter")
  expect figures(tab)[1] == "0 of 6"
}

test "the head waiter's photograph of reel four shows the groom's whole top hat and face" {
  set_time_limit(3m)
  tab = start(reel: :four, frames_a_second: 4)
  tab.press("p")
  tab.click("Watch the head waiter")
  wait(70s)
  tab.resize(1700, 1000)

  // These are the corners of the hat's crown, which is 14% gray, and the edge of his face, at 90%.
  for side in [-1.0, 1.0] {
    for (x, y, tone) in [
      (18.0, -194.0, 36), (16.0, -164.0, 36), (20.0, -140.0, 230), (15.0, -126.0, 230),
    ] {
      expect (color_on(tab, :four, :groom, side * x, y).r - tone).abs() <= 1
    }
  }
}
