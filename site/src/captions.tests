import test_tabs { css, wait }

import ./helpers { hold, play, serve_the_vicar, start, swerve }

with test_tabs

test "a title card apologises for a miss, and then goes" {
  tab = start()
  swerve(tab, "right", "left")
  expect tab.texts(css(".title-card p")) == ["The management apologises to the deck."]
  wait(3500ms)
  expect tab.count(css(".title-card p")) == 0
}

test "a title card apologises to whoever is splashed" {
  tab = start()
  hold(tab, "up", 1700ms)
  hold(tab, "right", 600ms)
  swerve(tab, "right", "left")
  expect tab.has_text(css(".title-card p"), "We beg the vicar’s forgiveness.")
}

test "a guest who's been fed has something to say" {
  tab = start()
  serve_the_vicar(tab)
  expect tab.texts(css(".title-card p")) == ["“For what we have just received, at speed…”"]
}

test "the lessons follow the cook" {
  (tab, prompter) = (start(), css(".prompter"))
  expect tab.has_text(prompter, "stop on the chalk line")
  hold(tab, "up", 2200ms)
  expect tab.has_text(prompter, "Too far!")
  hold(tab, "down", 600ms)
  expect tab.texts(css(".prompter kbd")) == ["→", "←"]
}

test "the reminder to go back shows with the captain's thanks, and covers nothing in any window" {
  set_time_limit(3m)
  tab = start(frames_a_second: 4)
  play(tab, "W120 U600 W15 L30 R30 W30 U45")
  expect tab.count(css(".reminder")) == 0
  play(tab, "U15")
  expect tab.texts(css(".title-card p, .reminder")) == [
    "The captain dines. Nobody asks who is steering.",
    "A stomach rumbles astern. Will the cook go back?",
  ]

  for (width, height) in [(320, 568), (390, 844), (568, 320), (800, 600), (1280, 720)] {
    tab.resize(width, height)
    box = tab.bounding_box(css(".reminder"))
    expect box.x >= 0.0 and box.x + box.width <= F64(width)
    expect not tab.bounding_boxes(css(".tally, .title-card p, .toolbar"))
      .any(it => it.overlaps(box))

    // The pan, the lesson and the signs are all lower than this.
    expect box.y + box.height < 0.49 * F64(height)
  }

  play(tab, "U120")
  expect tab.count(css(".reminder")) == 0
}
