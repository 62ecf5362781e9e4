import test_tabs { BrowserTab, css, wait }

import ./helpers {
  await_the_photograph, copy_the_head_waiter, cross_badly, dues, earned, feed_the_guests, figures,
  open_charters, photograph_now, play, race_card, race_results, sail, serve_the_vicar, shows_soup,
  start, start_the_head_waiter,
}
import ./rules/helpers as crossings
import ./rules/wedding { Wedding }

with test_tabs

test "the closing card accounts for the soup, and the photograph shows every stain" {
  set_time_limit(3m)
  tab = start()
  cross_badly(tab)
  tab.resize(1280, 800)

  // The vicar has 25 drops and the couple 40. One miss is 25 more, and the bench knocks out 5.
  // Those come down on the cook, or splash up onto him.
  expect tab.texts(css(".account dd")) == ["3.25", "13.25", "0.25", "1.25", "0.00", "18.00"]
  expect earned(tab) == ["★ Two servings for the couple"]
  expect tab.is_visible("Still hungry: Grandmother · Aunt Augusta · The captain")

  // These are the vicar's bowl and Grandmother's, and the deck to port and to starboard.
  expect shows_soup(tab, 235.0, 544.0) and not shows_soup(tab, 338.0, 565.0)
  expect shows_soup(tab, 287.0, 675.0) and not shows_soup(tab, 287.0, 735.0)

  same = crossings.after(:one, "U102 R30 L24 W90 L30 R24 W90 U1800")
  expect same.soup.stains.size == 30
  for blot in crossings.all_blots(:reel(:one), same.soup.stains) {
    expect shows_soup(tab, blot.x, blot.y)
  }

  tab.click("Save photograph")

  // The browser encodes it in real time, and one long wait would skip past that.
  for _ in 0..10000 {
    if not tab.downloads().is_empty() { break }
    wait(1ms)
  }

  expect tab.downloads().size == 1
  expect tab.downloads()[0].body[1..].starts_with("PNG")
  tab.click("Next reel")
  expect figures(tab) == ["18.0", "0 of 6", "3:00"]
  wait(2s)
  expect figures(tab)[2] != "3:00"
  tab.reload()
  expect tab.texts(css(".best")) == ["★☆☆", "☆☆☆", "☆☆☆", "☆☆☆"]
}

test "the head waiter earns all three stars, but not for you" {
  set_time_limit(3m)
  tab = start_the_head_waiter()
  tab.set_frame_rate(4)
  wait(28s)
  expect tab.is_visible("A Triumph of Catering") and earned(tab).size == 3
  expect tab.texts(css(".account dd")) == ["7.00", "11.00", "0.00", "0.00", "0.00", "18.00"]
  expect race_card(tab) == ["Head waiter", "24.0 s"] and tab.stored(:local, "wedding-ferry") is none
  tab.click("All reels")
  expect tab.texts(css(".best"))[0] == "☆☆☆"
}

test "a film that runs to its end still fades into the photograph, and owes nothing" {
  set_time_limit(3m)
  tab = start(frames_a_second: 4)
  play(tab, "U900 W300")
  expect tab.count(css("#photograph.fades-in")) == 1
  expect tab.name_of(css("#photograph")).ends_with("5 stains") and dues(tab).is_empty()
}

test "a ferry that docks first ends the film two seconds later, with nothing earned or owed" {
  set_time_limit(5m)
  tab = start(frames_a_second: 4)
  tab.resize(64, 40)
  play(tab, "W10800")
  expect figures(tab)[2] == "0:00"
  expect tab.texts(css(".title-card p"))
    == ["We regret that the ferry has arrived before the soup."]
  play(tab, "W105")
  expect tab.count(css("#photograph")) == 0
  play(tab, "W15")
  expect tab.count(css("#photograph.fades-in")) == 1
  expect tab.texts(css(".verdict h2")) == ["Our Sincere Apologies"]
  expect earned(tab).is_empty() and race_results(tab).is_empty() and dues(tab).is_empty()
  expect tab.texts(css(".account dd"))[..5] == ["0.00", "18.00", "0.00", "0.00", "0.00"]
}

test "a photograph at the start has no star and no time, and the reel can be crossed again" {
  set_time_limit(3m)
  tab = start()
  play(tab, "W120")
  expect photograph_now(tab) == ["0.00", "18.00", "0.00", "0.00", "0.00"]
  expect earned(tab).is_empty() and race_results(tab).is_empty() and tab.is_focused("Next reel")
  expect tab.is_visible("Still hungry: The vicar · Grandmother · Aunt Augusta · The captain")
  tab.click("Cross again")
  expect figures(tab) == ["18.0", "0 of 4", "3:00"]
  serve_the_vicar(tab)
  expect figures(tab) == ["16.7", "1 of 4", "2:56"]
}

test "a charter's photograph can be taken at once too, and leads to the next charter" {
  set_time_limit(3m)
  tab = open_charters()
  sail(tab, 39)
  play(tab, "U105 R30 L30 W90 L45 R45 W600")
  expect photograph_now(tab) == ["1.25", "15.50", "0.00", "1.25", "0.00"]
  expect earned(tab).is_empty()
    and race_results(tab).is_empty()
    and tab.is_visible("The end of charter 39")

  others = Wedding.charter(39).party().guests().filter(guest => guest != :colonel)
  expect others.size == 7
  expect tab.is_visible("Still hungry: {others.map(guest => guest.title).join(" · ")}")
  tab.click("Next charter")
  wait(250ms)
  expect tab.texts(css(".title-card p"))[0].starts_with("Charter 40: ")
}

test "the closing card gives thanks before its apology, and the next crossing owes neither" {
  set_time_limit(3m)
  tab = start()
  play(tab, "U102 W18 L30 R54 L42")
  expect photograph_now(tab) == ["1.25", "15.50", "0.00", "1.25", "0.00"]
  expect dues(tab)
    == ["“For what we have just received, at speed…”", "The management apologises to the deck."]
  tab.click("Cross again")
  expect photograph_now(tab)[1] == "18.00" and dues(tab).is_empty()
}

test "the closing card repeats an apology that's a tick short of its second and a half" {
  set_time_limit(3m)
  apology = "The management apologises to the deck."
  (ticks, is_repeated) = each((136, true), (137, false))
  tab = start(frames_a_second: 60)
  tab.resize(64, 40)
  play(tab, "R30 L30 W{ticks}")
  expect tab.texts(css(".title-card p")) == [apology]
  expect photograph_now(tab) == ["0.00", "16.75", "0.00", "1.25", "0.00"]
  expect dues(tab) == if is_repeated { [apology] } else { [] }
}

test "a taste that's still in the air gets an apology and no thanks, and leaves the vicar hungry" {
  set_time_limit(2m)
  tab = start()
  play(tab, "U102 R18 W24 R30 L30")
  expect photograph_now(tab) == ["0.35", "17.65", "0.00", "0.00", "0.00"]
  expect tab.is_visible("Still hungry: The vicar · Grandmother · Aunt Augusta · The captain")
  expect dues(tab) == ["Sorry, that was only a taste. A serving takes a harder swerve."]
}

test "a bump's apology that's cut off also speaks for the drops that it knocked out" {
  set_time_limit(2m)
  tab = start()
  play(tab, "U342")
  expect photograph_now(tab) == ["0.00", "17.75", "0.25", "0.00", "0.00"]
  expect dues(tab) == ["“Excuse me!” It was not that kind of waltz."]
}

test "a miss that's still in the air gets its apology, and the photograph still opens in full view" {
  set_time_limit(3m)
  (width, height) = each((1280, 760), (320, 568))
  tab = start(frames_a_second: 60)
  feed_the_guests(tab, "W300 L42 R42")
  expect photograph_now(tab, width, height) == ["5.75", "11.75", "0.50", "0.00", "0.00"]
  expect dues(tab) == ["Sorry, Captain. Red is correct only on the port side."]

  wait(250ms)
  expect_the_whole_photograph(tab, width, height)
}

fn expect_the_whole_photograph(tab: BrowserTab, width: Int, height: Int) {
  box = tab.bounding_box(css("#photograph"))
  expect box.x >= 0.0 and box.x + box.width <= F64(width) and box.width >= 280.0
  expect box.y >= 0.0 and box.y + box.height <= F64(height)
}

test "in any window, the whole photograph is in sight, and Enter goes on to the next reel" {
  set_time_limit(3m)
  (width, height) = each((320, 568), (360, 640), (640, 280), (800, 600), (932, 330), (1280, 720))
  tab = start(frames_a_second: 4)
  play(tab, "U900")
  tab.resize(width, height)
  await_the_photograph(tab, within: 10s)
  expect_the_whole_photograph(tab, width, height)
  wait(500ms)
  expect_the_whole_photograph(tab, width, height)
  tab.press("enter")
  expect figures(tab)[1] == "0 of 6"
}

test "in a low window, a closing card with times doesn't push the photograph out of sight" {
  set_time_limit(5m)
  tab = copy_the_head_waiter(9)
  tab.set_frame_rate(4)
  tab.resize(1280, 540)
  await_the_photograph(tab)
  wait(500ms)
  expect tab.count(css(".race dd")) == 3
  expect_the_whole_photograph(tab, 1280, 540)
}
