import test_tabs { BrowserTab, TestColor, css, wait }

import ./helpers { hold, is_soup, serve_the_vicar, start, swerve }

with test_tabs

// The window is 640 by 400, so at the cook's feet, which are at (320, 320), a meter is 54 pixels.
fn pixel(tab: BrowserTab, x: Int, y: Int) -> TestColor {
  tab.color_at(css(".deck"), F64(x), F64(y))
}

test "only the soup is tinted" {
  set_time_limit(2m)
  tab = start(reel: "Reel four")
  wait(1s)
  for x in 20..640 by 50 {
    for y in 7..400 by 40 {
      color = pixel(tab, x, y)
      is_pan_or_gauge = x == 320 and (y == 207 or y == 367)
      expect if is_pan_or_gauge { is_soup(color) } else { color.r == color.g == color.b }
    }
  }
}

test "a served bowl turns red, and so does the deck where a miss lands" {
  tab = start()
  serve_the_vicar(tab)
  expect is_soup(pixel(tab, 523, 263)) and not is_soup(pixel(tab, 122, 316))
  swerve(tab, "left", "right")
  expect is_soup(pixel(tab, 122, 316))
}

test "a run at a bowl brings the cue to swerve, and a run at nothing doesn't" {
  tab = start()
  is_level = each(true, false)
  if is_level { hold(tab, "up", 1700ms) } else { wait(1700ms) }
  hold(tab, "right", 500ms)
  expect (pixel(tab, 385, 150).r < 30) == is_level
}

test "the gauge lights the arrow that points the way the soup is going" {
  tab = start()
  wait(1s)
  hold(tab, "right", 100ms)
  expect pixel(tab, 285, 384).r > 200 and pixel(tab, 355, 384).r < 100
}

test "the film flickers, except for someone who has asked for less motion" {
  (tab, is_reduced) = (start(), each(true, false))
  tab.set_reduced_motion(is_reduced)
  wait(1s)
  var tones = Set<Int>()
  for _ in 0..5 {
    wait(100ms)
    tones.add(pixel(tab, 2, 2).r)
  }

  expect (tones.size == 1) == is_reduced
}

test "a run at the vicar puts the ring under his bowl, and piles the soup up to port" {
  tab = start()
  hold(tab, "up", 1700ms)
  expect pixel(tab, 533, 329).r < 210
  hold(tab, "right", 300ms)
  expect is_soup(pixel(tab, 284, 350)) and not is_soup(pixel(tab, 356, 350))
  hold(tab, "right", 200ms)
  expect pixel(tab, 533, 329).r > 230
}
