import test_tabs { css, wait }

import ./helpers {
  await_the_photograph, earned, figures, offer, open_charters, play, sail, shows_soup, start,
  walk_to_the_photograph,
}
import ./rules/crossing { Crossing }
import ./rules/helpers as crossings
import ./rules/tapes
import ./rules/verdict

with test_tabs

test "with nothing saved, charter 1 is offered, and Enter starts it without a lesson" {
  tab = open_charters()
  expect offer(tab) == [
    "1",
    "0 of 400 with three stars",
    "Mabel Weds Horace",
    "Light airs · 5 guests",
    "☆☆☆ · No time yet",
  ]
  tab.press("enter")
  wait(250ms)
  expect figures(tab) == ["18.0", "0 of 5", "3:00"] and tab.count(css(".prompter")) == 0
  expect tab.texts(css(".title-card p")) == ["Charter 1: Mabel Weds Horace"]
}

test "anything but a charter's number is refused, and starts nothing" {
  tab = open_charters()
  for entry in ["0", "401", "-3", "2.5", "soup", ""] {
    tab.type("Charter number", entry)
    tab.press("enter")
    expect offer(tab)[2..] == ["Charters run from 1 to 400."] and figures(tab).is_empty()
    expect tab.is_disabled("Set sail") and tab.is_disabled("Watch the head waiter")
  }

  tab.click("Next number")
  expect offer(tab)[0] == "1" and not tab.is_visible("Charters run from 1 to 400.")
}

test "the lowest charter without three stars is offered, and no reel has its stars" {
  tab = start()
  tab.store(:local, "wedding-ferry", `{"best":{"1":3,"2":3,"3":2,"4":3},"times":{"4":612}}`)
  tab.reload()
  expect tab.texts(css(".best, .best-time")) == ["☆☆☆", "☆☆☆", "☆☆☆", "☆☆☆"]
  tab.click("Private charters")
  expect offer(tab) == [
    "3",
    "3 of 400 with three stars",
    "Clara Weds Wilbur",
    "A heavy swell · 8 guests",
    "★★☆ · No time yet",
  ]
  tab.click("Next number")
  expect offer(tab)[3..] == ["A full gale · 8 guests", "★★★ · Best time 61.2 s"]
}

test "keys and fingers step through the charters, and round the ends" {
  tab = open_charters()
  for (key, number) in [("left", "400"), ("down", "399"), ("up", "400"), ("right", "1")] {
    tab.press(key)
    expect offer(tab)[0] == number
  }

  for (button, number) in [("Next number", "2"), ("Next number", "3"), ("Previous number", "2")] {
    tab.tap(button)
    expect offer(tab)[0] == number
  }

  // In the field, left and right move the caret.
  tab.press_in("Charter number", "left")
  tab.press_in("Charter number", "up")
  expect offer(tab)[0] == "3"
}

test "the choice stays when the film behind it starts over" {
  set_time_limit(3m)
  tab = open_charters()
  tab.type("Charter number", "39")
  wait(35s)
  expect offer(tab)[0] == "39"
}

test "on any phone, the whole chooser is in sight, even with the longest title" {
  tab = open_charters()
  tab.type("Charter number", "340")
  expect offer(tab)[2] == "Constance Weds Algernon"
  for (width, height) in [(320, 568), (375, 553), (360, 800), (568, 320)] {
    tab.resize(width, height)
    frame = tab.bounding_box(css(".chooser"))
    for box in tab.bounding_boxes(css(".chooser :is(button, input, h2, p)")) {
      expect frame.x <= box.x and box.x + box.width <= frame.x + frame.width <= F64(width)
      expect frame.y <= box.y and box.y + box.height <= frame.y + frame.height <= F64(height)
    }
  }
}

test "charter 39 plays the same after another charter and a reload, and just as the rules do" {
  set_time_limit(5m)
  keys = "U105 R30 L30 W90 L45 R45 U150 L45 R45 U1500"
  same = crossings.steered(Crossing(:charter(39)), tapes.unwind(keys))
  drops = verdict.account(same.soup)
  account = [drops.in_bowls, drops.in_pan, drops.on_people, drops.on_deck, drops.at_sea, 360]
  expect same.is_over() and same.soup.stains.size > 50

  tab = open_charters()
  for _ in 0..2 {
    sail(tab, 39)
    expect figures(tab) == ["18.0", "0 of 8", "4:00"]
    play(tab, keys)
    expect tab.texts(css(".account dd")) == account.map(it => wording.exact_servings(it))
    tab.resize(1280, 800)
    for blot in crossings.all_blots(:charter(39), same.soup.stains) {
      expect shows_soup(tab, blot.x, blot.y)
    }

    tab.resize(640, 400)
    tab.click("Next charter")
    play(tab, "U60 R30 L30 W60")
    tab.reload()
    wait(500ms)
    tab.click("Private charters")
  }
}

test "the head waiter wins charter 400 within two minutes, and nothing is saved" {
  set_time_limit(5m)
  tab = open_charters()
  tab.type("Charter number", "400")
  tab.click("Watch the head waiter")
  await_the_photograph(tab, within: 2m)
  expect earned(tab).size == 3
  expect tab.texts(css(".account dd")) == ["11.80", "6.20", "0.00", "0.00", "0.00", "18.00"]
  expect tab.texts(css(".race dt, .race dd, .faster")) == ["Head waiter", "54.7 s"]
  expect tab.stored(:local, "wedding-ferry") is none
  tab.click("Try it yourself")
  wait(250ms)
  expect tab.is_visible("Charter 400: Constance Weds Lionel")
}

test "charter 399 leads to 400, which leads no further, and each keeps its own star" {
  set_time_limit(5m)
  tab = open_charters()
  sail(tab, 399)
  walk_to_the_photograph(tab)
  tab.click("Next charter")
  walk_to_the_photograph(tab)
  expect tab.is_visible("The end of charter 400")
  expect tab.texts(css(".choices button"))
    == ["Cross again", "Save photograph", "Private charters", "All reels"]

  tab.click("Private charters")
  for best in ["★☆☆", "★☆☆", "☆☆☆"] {
    tab.press("left")
    expect offer(tab)[4] == "{best} · No time yet"
  }
}

test "reel four's closing card leads to the charters, and so does a charter's interval" {
  set_time_limit(3m)
  tab = start(reel: :four, frames_a_second: 4)
  walk_to_the_photograph(tab)
  tab.click("Private charters")
  sail(tab, 2)
  tab.press("p")
  tab.click("Start again")
  tab.press("p")
  expect tab.is_visible("Charter 2 · Edith Weds Percy")
  tab.click("Private charters")
  expect offer(tab)[0] == "1"
}
