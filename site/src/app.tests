import test_tabs { css, open_tab, wait }

import ./helpers { figures, hold, is_soup, serve_the_vicar, start, start_the_head_waiter, swerve }

with test_tabs

test "the film opens on a gray deck and a pan of red soup" {
  tab = start()
  wait(100ms)
  plank = tab.color_at(css(".deck"), 200.0, 350.0)
  expect is_soup(tab.color_at(css(".deck"), 320.0, 207.0))
  expect plank.r > 120 and plank.r == plank.g == plank.b
}

test "Enter starts the first reel with a full pan" {
  tab = open_tab("/")
  tab.press("enter")
  expect figures(tab) == ["18.0", "0 of 4", "3:00"]
}

test "a swerve at the vicar feeds him" {
  tab = start()
  serve_the_vicar(tab)
  expect figures(tab) == ["16.7", "1 of 4", "2:56"]
}

test "WASD steers too, and a swerve works while the first key is still down" {
  tab = start()
  hold(tab, "w", 1700ms)
  tab.key_down("d")
  wait(500ms)
  tab.key_down("a")
  wait(400ms)
  tab.key_up("d")
  tab.key_up("a")
  wait(1500ms)
  expect figures(tab) == ["16.7", "1 of 4", "2:56"]
}

test "a finger can serve, and a second finger doesn't disturb it" {
  (tab, deck) = (start(), css(".deck"))
  tab.finger_down(deck, 300.0, 300.0)
  tab.finger_move(deck, 300.0, 260.0)
  tab.finger_down(deck, 500.0, 300.0, finger: 2)
  tab.finger_up(finger: 2)
  wait(1700ms)
  tab.finger_move(deck, 400.0, 280.0)
  wait(500ms)
  tab.finger_move(deck, 260.0, 280.0)
  wait(400ms)
  expect tab.count(css(".joystick")) == 1
  tab.cancel_touch()
  wait(1500ms)
  expect figures(tab) == ["16.7", "1 of 4", "2:56"] and tab.count(css(".joystick")) == 0
}

test "the interval stops the clock, and forgets the keys that were held" {
  set_time_limit(2m)
  (tab, key) = (start(), each("p", "escape"))
  tab.key_down("up")
  wait(1700ms)
  tab.press(key)
  tab.key_up("up")
  wait(3s)
  expect tab.is_visible("Carry on")
  tab.press(key)
  wait(2s)
  swerve(tab, "right", "left")
  expect figures(tab) == ["16.7", "1 of 4", "2:54"]
}

test "leaving the tab calls an interval" {
  tab = start()
  tab.hide()
  tab.show()
  expect tab.is_visible("Carry on")
}

test "starting again refills the pan of the same reel" {
  tab = start(reel: :three)
  swerve(tab, "right", "left")
  expect figures(tab)[0] == "16.7"
  tab.click("Pause")
  tab.click("Start again")
  expect figures(tab) == ["18.0", "0 of 7", "4:00"]
}

test "the head waiter serves by himself, until you take the pan" {
  tab = start_the_head_waiter()
  wait(5s)
  expect figures(tab)[1] == "1 of 4"
  tab.click("Try it yourself")
  expect figures(tab) == ["18.0", "0 of 4", "3:00"] and not tab.is_visible("Try it yourself")
}

test "M mutes the band, and that's remembered" {
  tab = start()
  tab.press("m")
  tab.reload()
  expect tab.attribute("Mute", "aria-pressed") == "true"
  tab.click("Mute")
  expect tab.attribute("Mute", "aria-pressed") == "false"
}

test "M mutes the band during the interval" {
  tab = start()
  tab.press("p")
  tab.press("m")
  tab.press("p")
  expect tab.attribute("Mute", "aria-pressed") == "true"
}

test "each press of M mutes or unmutes, on every screen" {
  set_time_limit(3m)
  (tab, screen) = (start(frames_a_second: 4), game.Screen.all[each(0..game.Screen.all.size)])
  match screen {
    :titles => tab.reload()
    :charters => {
      tab.reload()
      tab.click("Private charters")
    }
    :playing => wait(250ms)
    :interval => tab.press("p")
    :photograph => {
      hold(tab, "up", 20s)
      expect tab.is_visible("Save photograph")
    }
  }

  for is_muted in [true, false] {
    tab.press("m")
    expect tab.stored(:local, "wedding-ferry")?.contains(`"is_muted":true`) == is_muted
  }
}

test "on a phone, either way up, the card, the figures and the buttons keep clear of each other" {
  tab = start()
  (width, height) = each((360, 740), (740, 360))
  tab.resize(width, height)
  wait(200ms)
  boxes = tab.bounding_boxes(css(".tally, .title-card p, .prompter, .toolbar"))
  expect boxes.size == 4
  for index, box in boxes {
    expect box.x >= 0.0 and box.x + box.width <= F64(width) and box.y + box.height <= F64(height)
    expect not boxes[..index].any(other => other.overlaps(box))
  }
}

test "on a phone, the button to take the pan doesn't cover the lesson" {
  tab = start_the_head_waiter()
  tab.resize(390, 664)
  wait(200ms)
  expect not tab.bounding_box("Try it yourself").overlaps(tab.bounding_box(css(".prompter")))
}

test "on any phone, each screen's buttons can be pressed, and nothing covers anything else" {
  set_time_limit(3m)
  (width, height) = each((320, 568), (375, 553), (360, 800), (568, 320))
  tab = open_tab("/")
  tab.resize(width, height)
  tab.set_frame_rate(4)
  wait(500ms)
  tab.click("Watch the head waiter")
  wait(2s)

  boxes = tab.bounding_boxes(css(".tally, .title-card p, .prompter, .toolbar, .take-over"))
  expect boxes.size == 5
  for index, box in boxes {
    expect box.x >= 0.0 and box.x + box.width <= F64(width) and box.y + box.height <= F64(height)
    expect not boxes[..index].any(other => other.overlaps(box))
  }

  tab.click("Pause")
  expect not tab.overflows_horizontally(css(".choices, .take-over"))
}

test "random clicks and keys break nothing" {
  set_time_limit(3m)
  start().run_random_steps(25)
}
