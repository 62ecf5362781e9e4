import test_tabs { css, wait }

import ./helpers {
  await_the_photograph, cross_badly, earned, figures, play, race_card, shows_soup, start,
  start_the_head_waiter,
}
import ./rules/helpers as crossings

with test_tabs

test "the closing card accounts for the soup, and the photograph shows every stain" {
  set_time_limit(3m)
  tab = start()
  cross_badly(tab)
  tab.resize(1280, 800)

  // The vicar has 25 drops and the couple 40. One miss is 25 more, and the bench knocks out 5.
  // Those come down on the cook, or splash up onto him.
  expect tab.texts(css(".account dd")) == ["3.25", "13.25", "0.25", "1.25", "0.00", "18.00"]
  expect earned(tab) == ["★ Two servings for the couple"]
  expect tab.is_visible("Still hungry: Grandmother · Aunt Augusta · The captain")

  // These are the vicar's bowl and Grandmother's, and the deck to port and to starboard.
  expect shows_soup(tab, 235.0, 544.0) and not shows_soup(tab, 338.0, 565.0)
  expect shows_soup(tab, 287.0, 675.0) and not shows_soup(tab, 287.0, 735.0)

  same = crossings.after(:one, "U102 R30 L24 W90 L30 R24 W90 U1800")
  expect same.soup.stains.size == 30
  for blot in crossings.all_blots(:reel(:one), same.soup.stains) {
    expect shows_soup(tab, blot.x, blot.y)
  }

  tab.click("Save photograph")

  // The browser encodes it in real time, and one long wait would skip past that.
  for _ in 0..10000 {
    if not tab.downloads().is_empty() { break }
    wait(1ms)
  }

  expect tab.downloads().size == 1
  expect tab.downloads()[0].body[1..].starts_with("PNG")
  tab.click("Next reel")
  expect figures(tab) == ["18.0", "0 of 6", "3:00"]
  wait(2s)
  expect figures(tab)[2] != "3:00"
  tab.reload()
  expect tab.texts(css(".best")) == ["★☆☆", "☆☆☆", "☆☆☆", "☆☆☆"]
}

test "the head waiter earns all three stars, but not for you" {
  set_time_limit(3m)
  tab = start_the_head_waiter()
  tab.set_frame_rate(4)
  wait(28s)
  expect tab.is_visible("A Triumph of Catering") and earned(tab).size == 3
  expect tab.texts(css(".account dd")) == ["7.00", "11.00", "0.00", "0.00", "0.00", "18.00"]
  expect race_card(tab) == ["Head waiter", "24.0 s"] and tab.stored(:local, "wedding-ferry") is none
  tab.click("All reels")
  expect tab.texts(css(".best"))[0] == "☆☆☆"
}

test "on a phone, the closing screen opens at the photograph" {
  set_time_limit(3m)
  tab = start(frames_a_second: 4)
  tab.resize(360, 640)
  play(tab, "U900")
  await_the_photograph(tab, within: 10s)
  expect tab.bounding_box(css("#photograph")).y >= 0.0
}

test "in any window, the whole photograph is in sight, and Enter goes on to the next reel" {
  set_time_limit(3m)
  (width, height) = each((320, 568), (640, 280), (800, 600), (932, 330), (1280, 720))
  tab = start(frames_a_second: 4)
  play(tab, "U900")
  tab.resize(width, height)
  await_the_photograph(tab, within: 10s)
  wait(500ms)

  box = tab.bounding_box(css("#photograph"))
  expect box.x >= 0.0 and box.x + box.width <= F64(width) and box.width >= 280.0
  expect box.y >= 0.0 and box.y + box.height <= F64(height)
  tab.press("enter")
  expect figures(tab)[1] == "0 of 6"
}
