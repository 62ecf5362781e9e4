// Turns held keys, or drags of the pointers, into steering.
import ./rules/cook { Steering }

// A drag shorter than this many pixels doesn't steer.
const slack = 14.0

// The middle of the stick trails the pointer by no more than this, so a swerve is a short flick.
const tether = 40.0

// `x` and `y` are the middle of the stick, and `right` and `down` are how far it's pushed.
pub data Stick { pointer: Int, x: F64, y: F64, right: F64 = 0.0, down: F64 = 0.0 }

// These are in the order that they were pressed.
var held_keys: List<Text> = []
var sticks: List<Stick> = []

// Thumbs overlap in a swerve, so of those that are dragging, the one that landed last steers.
live dragged = @sticks.last_where(stick => by_stick(stick) != Steering {})

pub live steering = if @dragged is some(stick) { by_stick(stick) } else { by_keys(@held_keys) }

table by_key(code: Str) -> Steering {
  "ArrowLeft" or "KeyA"  => Steering { helm: :port }
  "ArrowRight" or "KeyD" => Steering { helm: :starboard }
  "ArrowUp" or "KeyW"    => Steering { pace: :ahead }
  "ArrowDown" or "KeyS"  => Steering { pace: :astern }
  else                   => Steering {}
}

// Fingers overlap in a swerve, so of two opposite keys the newer one wins.
fn by_keys(codes: [Text]) -> Steering {
  each_key = codes.map(code => by_key(code))
  Steering {
    helm: each_key.last_where(one => one.helm != :steady)?.helm else :steady,
    pace: each_key.last_where(one => one.pace != :halt)?.pace else :halt,
  }
}

// A push that's mostly one way counts as only that way, so a swerve doesn't drift out of line.
fn by_stick(pushed: Stick) -> Steering {
  (across, along) = (pushed.right.abs(), pushed.down.abs())
  var result = Steering {}
  if across > max(slack, 0.6 * along) {
    result.helm = if pushed.right > 0.0 { :starboard } else { :port }
  }

  if along > max(slack, 0.6 * across) {
    result.pace = if pushed.down > 0.0 { :astern } else { :ahead }
  }

  result
}

pub fn press_key(event: KeyEvent) {
  if event.ctrl or event.meta or event.alt or by_key(event.code) == Steering {} { return }
  event.prevent_default()
  if not @held_keys.has(event.code) { @held_keys.push(event.code) }
}

pub fn release_key(event: KeyEvent) { @held_keys.retain(code => code != event.code) }

pub fn press_pointer(event: PointerEvent) {
  if event.button != 0 { return }

  // A mouse keeps its id, and its last release may have gone unheard.
  release_pointer(event)
  @sticks.push(Stick { pointer: event.id, x: event.x, y: event.y })
}

pub fn move_pointer(event: PointerEvent) {
  index = @sticks.find_where(stick => stick.pointer == event.id) else return
  held = @sticks[index]
  (right, down) = (event.x - held.x, event.y - held.y)
  kept = tether / max(tether, right.hypot(down))
  @sticks[index] = Stick {
    ..held,
    x: event.x - right * kept,
    y: event.y - down * kept,
    right: right * kept,
    down: down * kept,
  }
}

pub fn release_pointer(event: PointerEvent) { @sticks.retain(stick => stick.pointer != event.id) }

pub fn let_go() {
  @held_keys = []
  @sticks = []
}

pub view Joystick() {
  live shown = @dragged else @sticks.first()

  if @shown is some(stick) {
    <div class="joystick" style.left="{stick.x}px" style.top="{stick.y}px">
      <div style.translate="{stick.right}px {stick.down}px"></div>
    </div>
  }
}

expect by_keys(["ArrowLeft", "KeyW", "ArrowRight"]) == Steering { helm: :starboard, pace: :ahead }

expect by_stick(Stick { pointer: 1, x: 0.0, y: 0.0, right: -36.0, down: 17.0 })
  == Steering { helm: :port }

expect by_stick(Stick { pointer: 1, x: 0.0, y: 0.0, right: 9.0, down: 9.0 }) == Steering {}
