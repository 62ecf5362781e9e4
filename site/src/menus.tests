import test_tabs { css, open_blank_tab, wait }

import ./helpers {
  dues, earned, feed_the_guests, figures, open_charters, photograph_now, play, race_results, sail,
  serve_the_vicar, start, start_the_head_waiter,
}

with test_tabs

test "a photograph at the start has no star and no time, and the reel can be crossed again" {
  set_time_limit(3m)
  tab = start()
  play(tab, "W120")
  expect photograph_now(tab) == ["0.00", "18.00", "0.00", "0.00", "0.00"]
  expect earned(tab).is_empty() and race_results(tab).is_empty() and tab.is_focused("Next reel")
  expect tab.is_visible("Still hungry: The vicar · Grandmother · Aunt Augusta · The captain")
  tab.click("Cross again")
  expect figures(tab) == ["18.0", "0 of 4", "3:00"]
  serve_the_vicar(tab)
  expect figures(tab) == ["16.7", "1 of 4", "2:56"]
}

test "a miss that's still in the air gets its apology, and the photograph still opens in full view" {
  set_time_limit(3m)
  (width, height) = each((1280, 760), (320, 568))
  tab = start(frames_a_second: 60)
  feed_the_guests(tab, "W300 L42 R42")
  expect photograph_now(tab, width, height) == ["5.75", "11.75", "0.50", "0.00", "0.00"]
  expect dues(tab) == ["Sorry, Captain. Red is correct only on the port side."]

  wait(250ms)
  box = tab.bounding_box(css("#photograph"))
  expect box.x >= 0.0 and box.x + box.width <= F64(width) and box.width >= 280.0
  expect box.y >= 0.0 and box.y + box.height <= F64(height)
}

test "the closing card gives thanks before its apology, and the next crossing owes neither" {
  set_time_limit(3m)
  tab = start()
  play(tab, "U102 W18 L30 R54 L42")
  expect photograph_now(tab) == ["1.25", "15.50", "0.00", "1.25", "0.00"]
  expect dues(tab)
    == ["“For what we have just received, at speed…”", "The management apologises to the deck."]
  tab.click("Cross again")
  expect photograph_now(tab)[1] == "18.00" and dues(tab).is_empty()
}

test "the closing card repeats an apology that's a tick short of its second and a half" {
  set_time_limit(3m)
  apology = "The management apologises to the deck."
  (ticks, is_repeated) = each((136, true), (137, false))
  tab = start(frames_a_second: 60)
  tab.resize(64, 40)
  play(tab, "R30 L30 W{ticks}")
  expect tab.texts(css(".title-card p")) == [apology]
  expect photograph_now(tab) == ["0.00", "16.75", "0.00", "1.25", "0.00"]
  expect dues(tab) == if is_repeated { [apology] } else { [] }
}

test "a taste that's still in the air gets an apology and no thanks, and leaves the vicar hungry" {
  set_time_limit(2m)
  tab = start()
  play(tab, "U102 R18 W24 R30 L30")
  expect photograph_now(tab) == ["0.35", "17.65", "0.00", "0.00", "0.00"]
  expect tab.is_visible("Still hungry: The vicar · Grandmother · Aunt Augusta · The captain")
  expect dues(tab) == ["Sorry, that was only a taste. A serving takes a harder swerve."]
}

test "a bump's apology that's cut off also speaks for the drops that it knocked out" {
  set_time_limit(2m)
  tab = start()
  play(tab, "U342")
  expect photograph_now(tab) == ["0.00", "17.75", "0.25", "0.00", "0.00"]
  expect dues(tab) == ["“Excuse me!” It was not that kind of waltz."]
}

test "a charter's photograph can be taken at once too, and leads to the next charter" {
  set_time_limit(3m)
  tab = open_charters()
  sail(tab, 39)
  play(tab, "U105 R30 L30 W90 L45 R45 W600")
  expect photograph_now(tab) == ["1.25", "15.50", "0.00", "1.25", "0.00"]
  expect earned(tab).is_empty()
    and race_results(tab).is_empty()
    and tab.is_visible("The end of charter 39")

  others = Wedding.charter(39).party().guests().filter(guest => guest != :colonel)
  expect others.size == 7
  expect tab.is_visible("Still hungry: {others.map(guest => guest.title).join(" · ")}")
  tab.click("Next charter")
  wait(250ms)
  expect tab.texts(css(".title-card p"))[0].starts_with("Charter 40: ")
}

test "the head waiter's interval has no photograph to offer, and yours still starts at Carry on" {
  set_time_limit(2m)
  tab = start_the_head_waiter()
  tab.press("p")
  expect tab.texts(css(".choices button"))
    == ["Carry on", "Start again", "Watch the head waiter", "All reels"]
  tab.click("Start again")
  tab.press("p")
  expect tab.texts(css(".choices button"))
    == ["Carry on", "Start again", "Photograph now", "Watch the head waiter", "All reels"]
  tab.press("enter")
  wait(2s)
  expect tab.count(css("dialog")) == 0 and figures(tab)[2] == "2:58"
}

test "a film that runs to its end still fades into the photograph, and owes nothing" {
  set_time_limit(3m)
  tab = start(frames_a_second: 4)
  play(tab, "U900 W300")
  expect tab.count(css("#photograph.fades-in")) == 1
  expect tab.name_of(css("#photograph")).ends_with("5 stains") and dues(tab).is_empty()
}

test "a ferry that docks first ends the film two seconds later, with nothing earned or owed" {
  set_time_limit(5m)
  tab = start(frames_a_second: 4)
  tab.resize(64, 40)
  play(tab, "W10800")
  expect figures(tab)[2] == "0:00"
  expect tab.texts(css(".title-card p"))
    == ["We regret that the ferry has arrived before the soup."]
  play(tab, "W105")
  expect tab.count(css("#photograph")) == 0
  play(tab, "W15")
  expect tab.count(css("#photograph.fades-in")) == 1
  expect tab.texts(css(".verdict h2")) == ["Our Sincere Apologies"]
  expect earned(tab).is_empty() and race_results(tab).is_empty() and dues(tab).is_empty()
  expect tab.texts(css(".account dd"))[..5] == ["0.00", "18.00", "0.00", "0.00", "0.00"]
}

test "on a small phone, either way up, a charter's interval shows all six buttons and its advice" {
  set_time_limit(3m)
  tab = open_blank_tab()
  if each(false, true) { tab.add_touch_screen() }
  tab.visit("/")
  tab.set_frame_rate(4)
  tab.click("Private charters")
  sail(tab, 340)
  tab.press("p")
  for (width, height) in [(320, 568), (568, 320), (375, 553), (667, 331)] {
    tab.resize(width, height)
    wait(500ms)
    (frame, buttons) = (tab.bounding_box(css("dialog")), tab.bounding_boxes(css("dialog button")))
    expect buttons.size == 6
    expect 0.0 <= frame.x and frame.x + frame.width <= F64(width)
    expect 0.0 <= frame.y and frame.y + frame.height <= F64(height)

    // The frame's border and the studs in its corners take up 22 pixels.
    for box in buttons + [tab.bounding_box(css("dialog hgroup"))] {
      expect frame.x + 22.0 <= box.x and box.x + box.width <= frame.x + frame.width - 22.0
      expect frame.y + 22.0 <= box.y and box.y + box.height <= frame.y + frame.height - 22.0
    }

    last_line = tab.bounding_box(css(".advice dd:last-child"))
    expect last_line.y + last_line.height < buttons[0].y
  }
}
