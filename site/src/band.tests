import test_tabs { wait }

import ./helpers { figures, play, serve_the_vicar, start, swerve }

type Listener {}

Listener is Speaker {
  fn play(self, _note: Note) {}
}

with test_tabs, Speaker = Listener {}

fn heard() -> List<Note> { Speaker.play.calls.map(call => call.args.note) }

test "a serving and a spill are heard over the waltz, unless M has been pressed" {
  set_time_limit(2m)
  (tab, is_muted) = (start(), each(false, true))
  wait(200ms)
  if is_muted { tab.press("m") }
  before = heard().size
  serve_the_vicar(tab)
  swerve(tab, "left", "right")
  expect before > 0 and figures(tab)[..2] == ["15.5", "1 of 4"]

  instruments = Set.of(heard()[before..].map(note => note.instrument))
  expect instruments.size == if is_muted { 0 } else { Instrument.all.size }
}

test "once M is pressed again, the waltz is heard from its next beat" {
  tab = start()
  tab.press("m")
  before = heard().size

  // A beat is 28 ticks, so the third bar begins just after 2.8 seconds.
  wait(2500ms)
  tab.press("m")
  wait(200ms)
  expect heard().size == before
  wait(300ms)
  expect heard()[before..].map(note => (note.instrument, note.pitch))
    == [(:tuba, 43), (:accordion, 77), (:accordion, 77)]
}

test "a guest's chime has three rising notes, and M stops those that haven't begun" {
  set_time_limit(2m)
  (tab, is_muted) = (start(), each(false, true))
  play(tab, "U102 R30 L24 W60")
  tab.set_frame_rate(60)
  expect figures(tab)[1] == "0 of 4"
  while figures(tab)[1] == "0 of 4" { wait(17ms) }
  if is_muted { tab.press("m") }
  wait(300ms)

  chime = heard().filter(note => note.instrument == :bell).map(note => note.pitch)
  expect chime == if is_muted { [84] } else { [84, 88, 91] }
}
