import test_tabs { css, open_blank_tab, open_tab, wait }

import ./helpers { figures, sail, start, start_the_head_waiter, swerve }

with test_tabs

test "Enter starts the first reel with a full pan" {
  tab = open_tab("/")
  tab.press("enter")
  expect figures(tab) == ["18.0", "0 of 4", "3:00"]
}

test "the interval stops the clock, and forgets the keys that were held" {
  set_time_limit(2m)
  (tab, key) = (start(), each("p", "escape"))
  tab.key_down("up")
  wait(1700ms)
  tab.press(key)
  tab.key_up("up")
  wait(3s)
  expect tab.is_visible("Carry on")
  tab.press(key)
  wait(2s)
  swerve(tab, "right", "left")
  expect figures(tab) == ["16.7", "1 of 4", "2:54"]
}

test "leaving the tab calls an interval" {
  tab = start()
  tab.hide()
  tab.show()
  expect tab.is_visible("Carry on")
}

test "starting again refills the pan of the same reel" {
  tab = start(reel: :three)
  swerve(tab, "right", "left")
  expect figures(tab)[0] == "16.7"
  tab.click("Pause")
  tab.click("Start again")
  expect figures(tab) == ["18.0", "0 of 7", "4:00"]
}

test "the head waiter's interval has no photograph to offer, and yours still starts at Carry on" {
  set_time_limit(2m)
  tab = start_the_head_waiter()
  tab.press("p")
  expect tab.texts(css(".choices button"))
    == ["Carry on", "Start again", "Watch the head waiter", "All reels"]
  tab.click("Start again")
  tab.press("p")
  expect tab.texts(css(".choices button"))
    == ["Carry on", "Start again", "Photograph now", "Watch the head waiter", "All reels"]
  tab.press("enter")
  wait(2s)
  expect tab.count(css("dialog")) == 0 and figures(tab)[2] == "2:58"
}

test "on a small phone, either way up, a charter's interval shows all six buttons and its advice" {
  set_time_limit(3m)
  tab = open_blank_tab()
  if each(false, true) { tab.add_touch_screen() }
  tab.visit("/")
  tab.set_frame_rate(4)
  tab.click("Private charters")
  sail(tab, 340)
  tab.press("p")
  for (width, height) in [(320, 568), (568, 320), (375, 553), (667, 331)] {
    tab.resize(width, height)
    wait(500ms)
    (frame, buttons) = (tab.bounding_box(css("dialog")), tab.bounding_boxes(css("dialog button")))
    expect buttons.size == 6
    expect 0.0 <= frame.x and frame.x + frame.width <= F64(width)
    expect 0.0 <= frame.y and frame.y + frame.height <= F64(height)

    // The frame's border and the studs in its corners take up 22 pixels.
    for box in buttons + [tab.bounding_box(css("dialog hgroup"))] {
      expect frame.x + 22.0 <= box.x and box.x + box.width <= frame.x + frame.width - 22.0
      expect frame.y + 22.0 <= box.y and box.y + box.height <= frame.y + frame.height - 22.0
    }

    last_line = tab.bounding_box(css(".advice dd:last-child"))
    expect last_line.y + last_line.height < buttons[0].y
  }
}
