import test_tabs { css, open_tab, wait }

import ./helpers { figures, hold, serve_the_vicar, start, start_the_head_waiter }

with test_tabs

test "a swerve at the vicar feeds him" {
  tab = start()
  serve_the_vicar(tab)
  expect figures(tab) == ["16.7", "1 of 4", "2:56"]
}

test "the head waiter serves by himself, until you take the pan" {
  tab = start_the_head_waiter()
  wait(5s)
  expect figures(tab)[1] == "1 of 4"
  tab.click("Try it yourself")
  expect figures(tab) == ["18.0", "0 of 4", "3:00"] and not tab.is_visible("Try it yourself")
}

test "M mutes the band, and that's remembered" {
  tab = start()
  tab.press("m")
  tab.reload()
  expect tab.attribute("Mute", "aria-pressed") == "true"
  tab.click("Mute")
  expect tab.attribute("Mute", "aria-pressed") == "false"
}

test "M mutes the band during the interval" {
  tab = start()
  tab.press("p")
  tab.press("m")
  tab.press("p")
  expect tab.attribute("Mute", "aria-pressed") == "true"
}

test "each press of M mutes or unmutes, on every screen" {
  set_time_limit(3m)
  (tab, screen) = (start(frames_a_second: 4), game.Screen.all[each(0..game.Screen.all.size)])
  match screen {
    :titles => tab.reload()
    :charters => {
      tab.reload()
      tab.click("Private charters")
    }
    :playing => wait(250ms)
    :interval => tab.press("p")
    :photograph => {
      hold(tab, "up", 20s)
      expect tab.is_visible("Save photograph")
    }
  }

  for is_muted in [true, false] {
    tab.press("m")
    expect tab.stored(:local, "wedding-ferry")?.contains(`"is_muted":true`) == is_muted
  }
}

test "on a phone, either way up, the card, the figures and the buttons keep clear of each other" {
  tab = start()
  (width, height) = each((360, 740), (740, 360))
  tab.resize(width, height)
  wait(200ms)
  boxes = tab.bounding_boxes(css(".tally, .title-card p, .prompter, .toolbar"))
  expect boxes.size == 4
  for index, box in boxes {
    expect box.x >= 0.0 and box.x + box.width <= F64(width) and box.y + box.height <= F64(height)
    expect not boxes[..index].any(other => other.overlaps(box))
  }
}

test "on a phone, the button to take the pan doesn't cover the lesson" {
  tab = start_the_head_waiter()
  tab.resize(390, 664)
  wait(200ms)
  expect not tab.bounding_box("Try it yourself").overlaps(tab.bounding_box(css(".prompter")))
}

test "on any phone, each screen's buttons can be pressed, and nothing covers anything else" {
  set_time_limit(3m)
  (width, height) = each((320, 568), (375, 553), (360, 800), (568, 320))
  tab = open_tab("/")
  tab.resize(width, height)
  tab.set_frame_rate(4)
  wait(500ms)
  tab.click("Watch the head waiter")
  wait(2s)

  boxes = tab.bounding_boxes(css(".tally, .title-card p, .prompter, .toolbar, .take-over"))
  expect boxes.size == 5
  for index, box in boxes {
    expect box.x >= 0.0 and box.x + box.width <= F64(width) and box.y + box.height <= F64(height)
    expect not boxes[..index].any(other => other.overlaps(box))
  }

  tab.click("Pause")
  expect not tab.overflows_horizontally(css(".choices, .take-over"))
}

test "random clicks and keys break nothing" {
  set_time_limit(3m)
  start().run_random_steps(25)
}
