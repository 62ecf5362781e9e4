import test_tabs { BoundingBox, BrowserTab, TestColor, css, wait }

import ./helpers { hold, is_soup, play, serve_the_vicar, start, start_the_head_waiter, swerve }
import ./picture/camera { Camera }
import ./picture/guides
import ./rules/aim
import ./rules/cast { Role }
import ./rules/cook { Steering }
import ./rules/crossing { Crossing }
import ./rules/helpers as crossings
import ./rules/soup { Surface }
import ./rules/space { Point }

with test_tabs

// The window is 640 by 400, so at the cook's feet, which are at (320, 320), a meter is 54 pixels.
fn pixel(tab: BrowserTab, x: Int, y: Int) -> TestColor {
  tab.color_at(css(".deck"), F64(x), F64(y))
}

// Plays the first reel on a print with no scratches, and returns the same crossing by the rules.
fn film(keys: Str, frames_a_second: Int = 10) -> (BrowserTab, Crossing) {
  tab = start(frames_a_second: frames_a_second)
  tab.set_reduced_motion(true)
  play(tab, keys)
  (tab, crossings.after(:one, keys))
}

fn color_of(tab: BrowserTab, crossing: Crossing, point: Point) -> TestColor {
  spot = Camera(640.0, 400.0, crossing.cook.at.z, crossing.roll()).see(point)
  tab.color_at(css(".deck"), spot.x, spot.y)
}

test "the film opens on a gray deck and a pan of red soup" {
  tab = start()
  wait(100ms)
  plank = tab.color_at(css(".deck"), 200.0, 350.0)
  expect is_soup(tab.color_at(css(".deck"), 320.0, 207.0))
  expect plank.r > 120 and plank.r == plank.g == plank.b
}

test "only the soup is tinted" {
  set_time_limit(2m)
  tab = start(reel: :four)
  wait(1s)
  for x in 20..640 by 50 {
    for y in 7..400 by 40 {
      color = pixel(tab, x, y)
      is_pan_or_gauge = x == 320 and (y == 207 or y == 367)
      expect if is_pan_or_gauge { is_soup(color) } else { color.r == color.g == color.b }
    }
  }
}

test "a served bowl turns red, and so does the deck where a miss lands" {
  tab = start()
  serve_the_vicar(tab)
  expect is_soup(pixel(tab, 523, 263)) and not is_soup(pixel(tab, 122, 316))
  swerve(tab, "left", "right")
  expect is_soup(pixel(tab, 122, 316))
}

test "a run at a bowl brings the cue to swerve, and a run at nothing doesn't" {
  tab = start()
  is_level = each(true, false)
  if is_level { hold(tab, "up", 1700ms) } else { wait(1700ms) }
  hold(tab, "right", 500ms)
  expect (pixel(tab, 385, 362).r < 30) == is_level
}

// How many pixels of the countdown's row are black. The sign is from (380, 357) to (478, 392).
fn countdown(tab: BrowserTab) -> Int {
  2 * List.filled_by(45, index => pixel(tab, 384 + 2 * index, 386)).count(color => color.r < 100)
}

test "a white sign counts down to the black one, and goes when the key is let go" {
  set_time_limit(2m)
  (tab, _) = film("U102 W18")
  tab.key_down("right")
  for expected in [70, 42, 14] {
    wait(100ms)
    expect pixel(tab, 385, 362).r > 230 and (countdown(tab) - expected).abs() <= 2
  }

  is_held = each(true, false)
  if not is_held { tab.key_up("right") }
  wait(100ms)
  expect if is_held { pixel(tab, 385, 362).r < 30 } else { 120 < pixel(tab, 385, 362).r < 210 }
}

test "neither sign hides the bench" {
  set_time_limit(2m)
  (tab, same) = film("U102 W18 R{each(12, 30)}")
  bench = same.bodies().first_where(body => body.role == :bench) else panic("expected a bench")
  expect not (60 < pixel(tab, 385, 362).r < 220)
  tones =
    List.filled_by(9, up => color_of(tab, same, bench.at + Point { x: 0.6, y: 0.1 * F64(up) }).r)
  expect tones.any(tone => tone < 80) and tones.any(tone => 150 < tone < 210)
}

test "in any window, nothing on the page covers the signs" {
  set_time_limit(3m)
  tab = start_the_head_waiter()
  wait(2100ms)
  expect tab.has_text(css(".prompter"), "When “Ready…” runs out, swerve")
  for (width, height) in [
    (320, 568), (375, 553), (390, 844), (568, 320), (768, 1024), (800, 600), (1280, 720),
  ] {
    tab.resize(width, height)
    sign = guides.sign_spot(Camera(F64(width), F64(height), 0.0, 0.0))
    (across, down) = (70.0 * sign.scale, 25.0 * sign.scale)
    board = BoundingBox {
      x: sign.x - across,
      y: sign.y - down,
      width: 2.0 * across,
      height: 2.0 * down,
    }

    boxes = tab.bounding_boxes(css(".prompter, .take-over"))
    expect boxes.size == 2 and not boxes.any(box => box.overlaps(board))
  }
}

test "the gauge lights the arrow that points the way the soup is going" {
  tab = start()
  wait(1s)
  hold(tab, "right", 100ms)
  expect pixel(tab, 285, 384).r > 200 and pixel(tab, 355, 384).r < 100
}

test "the film flickers, except for someone who has asked for less motion" {
  (tab, is_reduced) = (start(), each(true, false))
  tab.set_reduced_motion(is_reduced)
  wait(1s)
  var tones = Set<Int>()
  for _ in 0..5 {
    wait(100ms)
    tones.add(pixel(tab, 2, 2).r)
  }

  expect (tones.size == 1) == is_reduced
}

test "a run at the vicar puts the ring under his bowl, and piles the soup up to port" {
  tab = start()
  hold(tab, "up", 1700ms)
  expect pixel(tab, 533, 329).r < 210
  hold(tab, "right", 300ms)
  expect is_soup(pixel(tab, 284, 350)) and not is_soup(pixel(tab, 356, 350))
  hold(tab, "right", 200ms)
  expect pixel(tab, 533, 329).r > 230
}

test "the sign and the ring are drawn while earlier soup is in the air" {
  set_time_limit(2m)
  (tab, same) = film("U102 W18 L30 R54")
  expect same.soup.flying.size == 25 and pixel(tab, 385, 362).r < 30
  ring = aim.forecast(same, Steering { helm: :starboard }) else panic("expected a ring")
  expect color_of(tab, same, ring.landing).r > 230
}

test "every drop in the air is drawn where it is, and is gone from there once it lands" {
  set_time_limit(2m)
  (tab, same) = film("R30 L42 R42")
  drops = same.soup.flying
  expect Set.of(drops.map(drop => drop.tongue)).size == 2
  for drop in drops { expect is_soup(color_of(tab, same, drop.at)) }
  play(tab, "W90")
  expect not is_soup(color_of(tab, same, drops[0].at))
}

test "every stain on a person is drawn on them, and on nobody else" {
  set_time_limit(2m)
  (keys, victim) = each(("U102 R66 L24 W90", Role.vicar), ("U78 R120 U18 W90", Role.cook))
  (tab, same) = film(keys)
  stains = same.soup.stains.filter(stain => stain.surface == :person(victim))
  expect stains.size >= 3
  for body in same.bodies().filter(it => it.role == victim or it.role == :grandmother) {
    for stain in stains {
      expect is_soup(color_of(tab, same, body.at + stain.at)) == (body.role == victim)
    }
  }
}

test "stains stay on the waltzers as they change places" {
  set_time_limit(2m)
  (tab, same) = film("U315 W900 D45", frames_a_second: 4)
  cousins = same.bodies().first_where(body => body.role == :cousins) else panic("expected dancers")
  places = same.soup.stains.filter(stain => stain.surface == :person(:cousins)).map(it => it.at)
  expect places.size >= 3

  // After 15 bars each is where the other began, 0.15 m from their middle and leaning outward.
  for at in places {
    moved = Point { ..at, x: at.x - at.x.sign() * 2.0 * (0.15 + 0.07 * at.y) }
    expect is_soup(color_of(tab, same, cousins.at + moved + Point { y: 0.03 }))
  }
}

test "every stain on the deck or the sea is drawn where it landed" {
  set_time_limit(2m)
  (keys, surface) = each(("R30 L24 W102", Surface.deck), ("U48 L108 R30 D72 W42", Surface.sea))
  (tab, same) = film(keys)
  expect same.soup.stains.count(stain => stain.surface == surface) >= 20

  // A post of the rail may stand in front of a stain's middle.
  for stain in same.soup.stains {
    expect [-0.08, 0.0, 0.08].any(x => is_soup(color_of(tab, same, stain.at + Point { x })))
  }
}

test "a black ring is drawn where a miss then stains the deck" {
  set_time_limit(2m)
  (tab, same) = film("R30")
  ring = aim.forecast(same, Steering { helm: :starboard }) else panic("expected a ring")
  expect color_of(tab, same, ring.landing).r > 150
  for x in [-0.5, 0.5] {
    expect color_of(tab, same, ring.landing + Point { x }).r < 40
  }

  play(tab, "L24 W90")
  expect is_soup(color_of(tab, crossings.after(:one, "R30 L24 W90"), ring.landing))
}

test "soup is seen on its way to the bride's bowl, and then fills the groom's" {
  set_time_limit(2m)
  (tab, same) = film("U840", frames_a_second: 4)
  expect same.newlywed_being_served() == :bride
  expect is_soup(pixel(tab, 274, 212)) and is_soup(pixel(tab, 260, 245))
  expect not is_soup(pixel(tab, 380, 245))
  play(tab, "W45")
  expect is_soup(pixel(tab, 380, 245)) and not is_soup(pixel(tab, 274, 212))
}

// The rows of waves darken toward the viewer. This finds the crest of the one that's 14 m ahead.
fn height_of_sea(tab: BrowserTab, x: Int) -> Int {
  for y in 200..300 by 2 {
    if pixel(tab, x, y).r < 79 { return 400 - y }
  }

  panic("expected a dark row of waves")
}

// This finds the black edge of the deck.
fn height_of_deck(tab: BrowserTab, x: Int) -> Int {
  for up in 21..120 by 2 {
    if pixel(tab, x, 400 - up).r < 40 { return up }
  }

  panic("expected the edge of the deck")
}

test "the sea and the deck are drawn low on the same side, which is the side that the soup feels" {
  set_time_limit(3m)
  tab = start(reel: :three)
  tab.set_reduced_motion(true)
  var ticks = 0
  for (later, low_side) in [(96, 1), (90, 0), (96, -1), (96, 0)] {
    play(tab, "W{later}")
    ticks += later
    expect crossings.after(:three, "W{ticks}").surge().is_near(0.3 * F64(low_side), 0.05)

    // From one side of the window to the other, a roll of 0.1 is 64 pixels of deck and 34 of that
    // row of waves, whose scallops are 7 deep.
    expect (height_of_deck(tab, 4) - height_of_deck(tab, 635) - 64 * low_side).abs() <= 4
    expect (height_of_sea(tab, 4) - height_of_sea(tab, 635) - 34 * low_side).abs() <= 8
  }
}

// Whether a black outline stands over this place on the deck.
fn is_occupied(tab: BrowserTab, crossing: Crossing, place: Point) -> Bool {
  column = List.filled_by(35, index => Point { ..place, y: 0.2 + 0.02 * F64(index) })
  column.any(point => color_of(tab, crossing, point).r < 80)
}

test "the dancers and the bench are drawn where they are, and not where they were" {
  set_time_limit(2m)
  (role, walk, pause) = each((Role.cousins, "U255", "W255"), (Role.bench, "U420", "W210"))
  (tab, first) = film(walk, frames_a_second: 4)
  later = crossings.after(:one, "{walk} {pause}")
  places = [first, later].flat_map(it => it.bodies().filter(body => body.role == role))
  expect places.map(body => is_occupied(tab, first, body.at)) == [true, false]
  play(tab, pause)
  expect places.map(body => is_occupied(tab, later, body.at)) == [false, true]
}

test "a chalk line leads to the vicar until he's fed" {
  set_time_limit(2m)
  ((tab, same), on_line) = (film("U102"), Point { x: -2.0, z: 6.0 })
  expect color_of(tab, same, on_line).r > 240
  play(tab, "R30 L24 W90")
  expect color_of(tab, crossings.after(:one, "U102 R30 L24 W90"), on_line).r < 210
}

test "a run to port rears the wave up on the starboard side of the pan" {
  set_time_limit(2m)
  (tab, same) = film("L24")
  expect same.surge() > 0.6 and same.soup.flying.is_empty()
  rims = [-0.53, 0.53].map(x => same.cook.at + Point { x, y: 2.2 })
  expect rims.map(point => is_soup(color_of(tab, same, point))) == [false, true]
}

test "the soup sinks in the pan and in the gauge as it's thrown away" {
  set_time_limit(2m)
  throws = each(0, 6)
  (tab, same) = film("L45 R45 ".repeat(throws) + "W300", frames_a_second: 4)
  is_full = throws == 0
  expect if is_full { same.soup.pan == 360 } else { 60 < same.soup.pan < 150 }
  expect is_soup(color_of(tab, same, same.cook.at + Point { y: 2.18 })) == is_full
  expect is_soup(color_of(tab, same, same.cook.at + Point { y: 1.97 }))
  expect is_soup(pixel(tab, 320, 352)) == is_full and is_soup(pixel(tab, 320, 369))
}

// Plays for six seconds. This returns the color of the pan, and rows of tones across the cousins,
// from their shoes to their hats.
fn look_at_the_cousins(keys: Str, width: Int, height: Int) -> (TestColor, List<List<Int>>) {
  (tab, _) = film(keys, frames_a_second: 4)
  tab.resize(width, height)
  play(tab, "W15")
  same = crossings.after(:one, "{keys} W15")
  camera = Camera(F64(width), F64(height), same.cook.at.z, same.roll())
  cousins = same.bodies().first_where(body => body.role == :cousins) else panic("expected dancers")
  expect same.tick == 360 and (cousins.at.z - same.cook.at.z).is_near(2.0, 0.15)

  var rows = List.filled(12, List<Int>())
  for up in 0..12 {
    for across in -3..=3 {
      spot = camera.see(cousins.at + Point { x: 0.1 * F64(across), y: 0.03 + 0.14 * F64(up) })
      rows[up].push(tab.color_at(css(".deck"), spot.x, spot.y).r)
    }
  }

  pan = camera.see(same.cook.at + Point { y: 2.08 })
  color = tab.color_at(css(".deck"), pan.x, pan.y)
  tab.close()
  (color, rows)
}

test "the cousins look much the same through the cook as when he has stepped aside" {
  set_time_limit(3m)
  (width, height) = each((1280, 720), (390, 844))
  (pan, through) = look_at_the_cousins("U270 W75", width, height)
  (_, plain) = look_at_the_cousins("U270 R75", width, height)
  alike = List.filled_by(12, up => {
    List.filled_by(7, across => through[up][across] - plain[up][across]).count(it => it.abs() < 40)
  })

  // The first row is their shoes, which show where they stand.
  expect is_soup(pan) and alike[0] >= 5 and alike.sum() >= 60
}
