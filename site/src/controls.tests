import random
import test_tabs { css, wait }

import ./helpers { figures, hold, photograph_now, play, start }

with test_tabs

test "WASD steers too, and a swerve works while the first key is still down" {
  tab = start()
  hold(tab, "w", 1700ms)
  tab.key_down("d")
  wait(500ms)
  tab.key_down("a")
  wait(400ms)
  tab.key_up("d")
  tab.key_up("a")
  wait(1500ms)
  expect figures(tab) == ["16.7", "1 of 4", "2:56"]
}

test "a finger can serve, and a second finger doesn't disturb it" {
  (tab, deck) = (start(), css(".deck"))
  tab.finger_down(deck, 300.0, 300.0)
  tab.finger_move(deck, 300.0, 260.0)
  tab.finger_down(deck, 500.0, 300.0, finger: 2)
  tab.finger_up(finger: 2)
  wait(1700ms)
  tab.finger_move(deck, 400.0, 280.0)
  wait(500ms)
  tab.finger_move(deck, 260.0, 280.0)
  wait(400ms)
  expect tab.count(css(".joystick")) == 1
  tab.cancel_touch()
  wait(1500ms)
  expect figures(tab) == ["16.7", "1 of 4", "2:56"] and tab.count(css(".joystick")) == 0
}

test "a swerve with two thumbs feeds the vicar, though the second lands before the first lifts" {
  set_time_limit(2m)
  (tab, deck, does_the_first_stay) = (start(), css(".deck"), each(false, true))
  play(tab, "U102 W18")
  tab.finger_down(deck, 450.0, 300.0)
  tab.finger_move(deck, 510.0, 300.0)
  play(tab, "W36")
  tab.finger_down(deck, 200.0, 300.0, finger: 2)
  if not does_the_first_stay { tab.finger_up() }
  tab.finger_move(deck, 140.0, 300.0, finger: 2)
  play(tab, "W30")
  tab.finger_up(finger: 2)
  if does_the_first_stay { tab.finger_up() }
  play(tab, "W150")
  expect photograph_now(tab) == ["1.25", "16.75", "0.00", "0.00", "0.00"]
}

test "when the newer thumb lifts, one that's still dragging takes over" {
  set_time_limit(2m)
  (tab, deck) = (start(), css(".deck"))
  play(tab, "U102 W18")
  tab.finger_down(deck, 200.0, 300.0)
  tab.finger_down(deck, 450.0, 300.0, finger: 2)
  tab.finger_move(deck, 510.0, 300.0, finger: 2)
  tab.finger_move(deck, 140.0, 300.0)
  play(tab, "W36")
  tab.finger_up(finger: 2)
  play(tab, "W30")
  tab.finger_up()
  play(tab, "W150")
  expect photograph_now(tab) == ["1.25", "16.75", "0.00", "0.00", "0.00"]
}

test "a finger that rests on the screen doesn't disturb the keys" {
  set_time_limit(2m)
  (tab, deck) = (start(), css(".deck"))
  tab.finger_down(deck, 200.0, 300.0)
  tab.finger_move(deck, 205.0, 303.0)
  play(tab, "U102 R30 L24 W90")
  expect figures(tab)[..2] == ["16.7", "1 of 4"]
}

test "a drag of the mouse steers by itself, though a key is held" {
  set_time_limit(2m)
  (tab, deck) = (start(), css(".deck"))
  play(tab, "U102 W18")
  tab.key_down("down")
  tab.point_at(deck, 300.0, 300.0)
  tab.pointer_down()
  tab.point_at(deck, 360.0, 300.0)
  play(tab, "W36")
  tab.point_at(deck, 240.0, 300.0)
  play(tab, "W30")
  tab.pointer_up()
  tab.key_up("down")
  play(tab, "W150")
  expect photograph_now(tab) == ["1.25", "16.75", "0.00", "0.00", "0.00"]
}

// A finger that's down, and how far right it is of where it landed.
data Touch { finger: Int, right: F64 = 0.0 }

fn Touch.x(self) -> F64 { 160.0 * F64(@finger) + @right }

test "however three fingers land, drag, rest and lift, the last to land of those dragging has the stick" {
  set_time_limit(3m)
  (tab, deck) = (start(), css(".deck"))
  var rng = random.new(1), touches = List<Touch>()
  for _ in 0..100 {
    finger = 1 + rng.below(3)
    match touches.find_where(touch => touch.finger == finger) {
      none => {
        touches.push(Touch { finger })
        tab.finger_down(deck, Touch { finger }.x(), 300.0, finger: finger)
      }
      some(index) if rng.below(3) == 0 => {
        _ = touches.remove(index)
        tab.finger_up(finger: finger)
      }
      some(index) => {
        touches[index].right = [-36.0, -24.0, 0.0, 24.0, 36.0][rng.below(5)]
        tab.finger_move(deck, touches[index].x(), 300.0, finger: finger)
      }
    }

    // While none is dragging, the stick waits under the first.
    leader = touches.last_where(touch => touch.right != 0.0) else touches.first()
    expect tab.count(css(".joystick")) == min(touches.size, 1)
    if leader is some(touch) {
      knob = tab.bounding_box(css(".joystick div"))
      expect knob.x + knob.width / 2.0 == touch.x()
    }
  }
}
