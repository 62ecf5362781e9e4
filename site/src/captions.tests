import test_tabs { css, wait }

import ./helpers { hold, serve_the_vicar, start, swerve }

with test_tabs

test "a title card apologises for a miss, and then goes" {
  tab = start()
  swerve(tab, "right", "left")
  expect tab.texts(css(".title-card p")) == ["The management apologises to the deck."]
  wait(3500ms)
  expect tab.count(css(".title-card p")) == 0
}

test "a title card apologises to whoever is splashed" {
  tab = start()
  hold(tab, "up", 1700ms)
  hold(tab, "right", 600ms)
  swerve(tab, "right", "left")
  expect tab.has_text(css(".title-card p"), "We beg the vicar’s forgiveness.")
}

test "a guest who's been fed has something to say" {
  tab = start()
  serve_the_vicar(tab)
  expect tab.texts(css(".title-card p")) == ["“For what we have just received, at speed…”"]
}

test "the lessons follow the cook" {
  (tab, prompter) = (start(), css(".prompter"))
  expect tab.has_text(prompter, "stop on the chalk line")
  hold(tab, "up", 2200ms)
  expect tab.has_text(prompter, "Too far!")
  hold(tab, "down", 600ms)
  expect tab.texts(css(".prompter kbd")) == ["→", "←"]
}
