import test_tabs { css, wait }

import ./helpers { figures, hold, open_titles, play, serve_the_vicar, start, start_the_head_waiter }

with test_tabs

test "a swerve at the vicar feeds him" {
  set_time_limit(2m)
  tab = start()
  serve_the_vicar(tab)
  expect figures(tab) == ["16.7", "1 of 4", "2:56"]
}

test "the README's example feeds the first guest, with or without a pause on his line" {
  set_time_limit(2m)
  tab = open_titles()
  tab.press("enter")
  play(tab, "U102 W{each(0, 30, 120)} R30 L30 W90")
  expect figures(tab)[..2] == ["16.7", "1 of 4"]
  expect tab.texts(css(".title-card p")) == ["“For what we have just received, at speed…”"]
}

test "the head waiter serves by himself, until you take the pan" {
  set_time_limit(2m)
  tab = start_the_head_waiter()
  wait(5s)
  expect figures(tab)[1] == "1 of 4"
  tab.click("Try it yourself")
  expect figures(tab) == ["18.0", "0 of 4", "3:00"] and not tab.is_visible("Try it yourself")
}

test "M mutes the band, in a crossing or its interval, and that's remembered" {
  set_time_limit(2m)
  tab = start()
  for key in each("m", "p m p").words() { tab.press(key) }
  expect tab.attribute("Mute", "aria-pressed") == "true"
  tab.reload()
  expect tab.attribute("Mute", "aria-pressed") == "true"
  tab.click("Mute")
  expect tab.attribute("Mute", "aria-pressed") == "false"
}

test "each press of M mutes or unmutes, on every screen" {
  set_time_limit(3m)
  (tab, screen) = (start(frames_a_second: 4), game.Screen.all[each(0..game.Screen.all.size)])
  match screen {
    :titles => tab.reload()
    :charters => {
      tab.reload()
      tab.click("Private charters")
    }
    :playing => wait(250ms)
    :interval => tab.press("p")
    :photograph => {
      hold(tab, "up", 20s)
      expect tab.is_visible("Save photograph")
    }
  }

  for is_muted in [true, false] {
    tab.press("m")
    expect tab.stored(:local, "wedding-ferry")?.contains(`"is_muted":true`) == is_muted
  }
}

test "on any phone, the card, the figures, the lesson and the buttons keep clear of each other" {
  set_time_limit(3m)
  (button, width, height) = each(
    ("Reel one", 360, 740),
    ("Reel one", 740, 360),
    ("Watch the head waiter", 320, 568),
    ("Watch the head waiter", 360, 800),
    ("Watch the head waiter", 375, 553),
    ("Watch the head waiter", 390, 664),
    ("Watch the head waiter", 568, 320),
  )
  tab = open_titles()
  tab.resize(width, height)
  tab.click(button)

  // Two seconds in, the head waiter has come to a longer lesson.
  for time in [200ms, 1800ms] {
    wait(time)
    boxes = tab.bounding_boxes(css(".tally, .title-card p, .prompter, .toolbar, .take-over"))
    expect boxes.size == if button == "Reel one" { 4 } else { 5 }
    for index, box in boxes {
      expect box.x >= 0.0 and box.x + box.width <= F64(width) and box.y + box.height <= F64(height)
      expect not boxes[..index].any(other => other.overlaps(box))
    }
  }

  tab.click("Pause")
  expect not tab.overflows_horizontally(css(".choices, .take-over"))
}

test "random clicks and keys break nothing" {
  set_time_limit(3m)
  start().run_random_steps(25)
}
