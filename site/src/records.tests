import test_tabs { BrowserTab, css, wait }

import ./helpers {
  await_the_photograph, copy_the_head_waiter, cross_badly, dues, earned, feed_the_guests, figures,
  offer, open_charters, photograph_now, play, race_card, race_results, sail, start,
}
import ./rules/helpers as crossings
import ./wording

with test_tabs

test "however you leave, a reel's stars are yours from the moment that you reach the couple" {
  set_time_limit(3m)
  (ticks, way_out) = each((810, "reload"), (840, "reload"), (840, "Start again"))
  tab = start(frames_a_second: 4)
  play(tab, "U{ticks}")
  has_arrived = tab.is_visible("The happy couple! Hold still for the photograph.")
  expect has_arrived == (ticks == 840)
  if way_out != "reload" {
    tab.press("p")
    tab.click(way_out)
  }

  tab.reload()
  expect tab.texts(css(".best"))[0] == if has_arrived { "★☆☆" } else { "☆☆☆" }
}

test "a star is kept if you go back to the reels just before the photograph" {
  set_time_limit(3m)
  tab = start(frames_a_second: 4)
  play(tab, "U900")
  tab.press("p")
  tab.click("All reels")
  expect tab.texts(css(".best"))[0] == "★☆☆"
}

test "a photograph short of the couple serves them nothing, and the guests' star is remembered" {
  set_time_limit(3m)
  tab = start(frames_a_second: 60)
  feed_the_guests(tab, "W300")
  expect photograph_now(tab) == ["5.00", "13.00", "0.00", "0.00", "0.00"]
  expect earned(tab) == ["★ Every guest fed"]
    and race_results(tab).is_empty()
    and dues(tab).is_empty()
  tab.reload()
  expect tab.texts(css(".best, .best-time")) == ["★☆☆", "☆☆☆", "☆☆☆", "☆☆☆"]
}

test "a last serving that's still in the air is thanked for, and its star is remembered" {
  set_time_limit(3m)
  tab = start(frames_a_second: 60)
  feed_the_guests(tab, "W20")
  expect figures(tab)[1] == "3 of 4"
  expect photograph_now(tab) == ["5.00", "13.00", "0.00", "0.00", "0.00"]
  expect dues(tab) == ["The captain dines. Nobody asks who is steering."]
  expect earned(tab) == ["★ Every guest fed"] and race_results(tab).is_empty()
  tab.reload()
  expect tab.texts(css(".best"))[0] == "★☆☆"
}

test "a player can win a charter by the keys, and its time is saved as the couple are reached" {
  set_time_limit(5m)
  tab = copy_the_head_waiter(1)
  expect tab.count(css("#photograph")) == 0
  tab.resize(640, 400)
  tab.reload()
  tab.click("Private charters")
  expect offer(tab)[..2] == ["2", "1 of 400 with three stars"]
  tab.press("left")
  expect offer(tab)[4] == "★★★ · Best time {wording.time(race.head_waiters_time(:charter(1)))}"
}

test "a worse crossing doesn't replace your best" {
  set_time_limit(3m)
  tab = start()
  tab.store(:local, "wedding-ferry", `{"best":{"one":3,"two":2},"times":{"one":231}}`)
  cross_badly(tab)
  expect race_card(tab).is_empty()
  tab.click("All reels")
  expect tab.texts(css(".best-time")) == ["23.1 s"]
  expect tab.texts(css(".best")) == ["★★★", "★★☆", "☆☆☆", "☆☆☆"]
}

test "a photograph at the bow keeps the time, and a later one short of it spoils no record" {
  set_time_limit(5m)
  tab = start(frames_a_second: 60)
  feed_the_guests(tab, "W30 U156 W60")
  expect photograph_now(tab) == ["7.00", "11.00", "0.00", "0.00", "0.00"]
  expect earned(tab).size == 3
  expect race_results(tab) == ["23.1 s", "23.1 s", "24.0 s", "Faster than the head waiter!"]

  tab.click("Cross again")
  feed_the_guests(tab, "W300")
  expect photograph_now(tab) == ["5.00", "13.00", "0.00", "0.00", "0.00"]
  expect earned(tab) == ["★ Every guest fed"] and race_results(tab).is_empty()
  tab.click("All reels")
  expect tab.texts(css(".best, .best-time"))[..2] == ["23.1 s", "★★★"]
}

// Feeds everyone in the first reel, waits for so many ticks, and walks up to the couple.
fn run_the_race(tab: BrowserTab, ticks: Int, pause: Duration = 0s) -> List<Text> {
  play(tab, "{crossings.feed_all} W15")
  if pause > 0s {
    tab.press("p")
    wait(pause)
    tab.press("p")
  }

  play(tab, "W{ticks - 15} U156 W180")
  race_results(tab)
}

test "four races in the first reel: a best time only falls, and a tie isn't faster" {
  set_time_limit(10m)
  tab = start(frames_a_second: 60)
  tab.resize(64, 40)
  expect run_the_race(tab, 385) == ["29.0 s", "29.0 s", "24.0 s"]
  expect tab.texts(css(".race dt")) == ["Your time", "Your best", "Head waiter"]
  tab.press_in("Cross again", "enter")
  expect run_the_race(tab, 83) == ["24.0 s", "24.0 s", "24.0 s"]
  tab.press_in("Cross again", "enter")
  expect run_the_race(tab, 30, pause: 10s)
    == ["23.1 s", "23.1 s", "24.0 s", "Faster than the head waiter!"]
  tab.press_in("Cross again", "enter")
  expect run_the_race(tab, 385) == ["29.0 s", "23.1 s", "24.0 s"]
  tab.reload()
  expect tab.texts(css(".best-time")) == ["23.1 s"]
}

test "two tabs that cross at once each keep their star, and neither spoils a better record" {
  set_time_limit(5m)
  (first, second) = (open_charters(), open_charters())
  sail(first, 1)
  sail(second, 5)
  for tab in [first, second] { tab.key_down("up") }
  first.store(:local, "wedding-ferry", `{"best":{"1":3},"times":{"1":300}}`, is_heard: false)
  for tab in [first, second] { await_the_photograph(tab) }

  second.click("Private charters")
  for (number, best) in [("1", "★★★ · Best time 30.0 s"), ("5", "★☆☆ · No time yet")] {
    second.type("Charter number", number)
    expect offer(second)[4] == best
  }
}

test "records from before the race keep their stars and muting, and have no times" {
  tab = start()
  tab.store(:local, "wedding-ferry", `{"best":{"one":3,"three":2},"is_muted":true}`)
  tab.reload()
  expect tab.texts(css(".best")) == ["★★★", "☆☆☆", "★★☆", "☆☆☆"]
  expect tab.attribute("Mute", "aria-pressed") == "true" and tab.count(css(".best-time")) == 0
}
