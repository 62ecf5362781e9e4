// The parts that every person is drawn from, in the wardrobe's units.
import ../rules/cast { Role }
import ./pen { Pen, Spot, black, white }
import ./wardrobe { Costume, Mark }

const skin = 90

pub type Mood = calm | hungry | content | appalled

// How much to enlarge the wardrobe's figure, to make it this person's height in centimeters.
pub fn stature(role: Role) -> F64 { role.height / 1.7 }

pub fn draw_marks(pen: Pen, marks: [Mark]) {
  for mark in marks {
    match mark {
      :shape(path, tone) => pen.shape(path, tone)
      :line(path, tone) => pen.line(path, tone: tone)
    }
  }
}

// `stride` lifts one foot or the other, from -1 to 1.
pub fn draw_legs(pen: Pen, costume: Costume, stride: F64) {
  for side in [-1.0, 1.0] {
    lift = max(0.0, side * stride)
    (x, y) = (side * (11.0 + 8.0 * lift), -5.0 - 20.0 * lift)
    pen.limb("M{side * 10.0} -54Q{side * (12.0 + 22.0 * lift)} -36 {x} {y}", 10.0, costume.trousers)
    pen.oval(x + side * 6.0, y + 1.0, 13.0, 5.5, 12)
  }
}

// Someone with no `mood` has their back to us. `gaze` turns the eyes, from -1 to 1.
pub fn draw_body(pen: Pen, costume: Costume, mood: Mood?, gaze: F64) {
  draw_marks(pen, costume.clothes)
  pen.oval(0.0, -140.0, 24.0, 25.0, if mood is none { 26 } else { skin })
  if mood is some(shown) { draw_face(pen, shown, gaze) }
  draw_marks(pen, costume.trimmings)
}

fn draw_face(pen: Pen, mood: Mood, gaze: F64) {
  for x in [-9.0, 9.0] {
    if mood == :appalled { pen.oval(x, -144.0, 7.0, 8.0, 100) }
    if mood != :content { pen.dot(x + 2.5 * gaze, -144.0, 2.6, 4.0, black) }
  }

  pen.line("M{gaze * 3.0 - 2.0} -135q2 2 4 0", width: 2.0)
  match mood {
    :calm => pen.line("M-7-127Q0-122 7-127")
    :hungry => pen.dot(2.0 * gaze, -125.0, 4.0, 3.5, black)
    :appalled => pen.dot(0.0, -124.0, 6.0, 7.0, black)
    :content => {
      pen.line("M-13-143Q-9-149-5-143M5-143Q9-149 13-143")
      pen.shape("M-11-130Q0-114 11-130Q0-127-11-130Z", white)
    }
  }
}

// An arm from the shoulder on `side`, to a gloved hand at (x, y).
pub fn draw_arm(pen: Pen, costume: Costume, side: F64, x: F64, y: F64) {
  shoulder = side * 19.0
  elbow = "{(shoulder + x) / 2.0 + side * 14.0} {(y - 110.0) / 2.0 + 18.0}"
  pen.limb("M{shoulder} -110Q{elbow} {x} {y}", 7.5, costume.sleeves)
  pen.oval(x, y, 6.5, 6.5, white)
}

// Draws a whole person but for the arms.
pub fn draw(pen: Pen, costume: Costume, mood: Mood, gaze: F64 = 0.0, stride: F64 = 0.0) {
  draw_legs(pen, costume, stride)
  pen.at(Spot { y: -3.0 * stride.abs() }, () => draw_body(pen, costume, mood, gaze))
}
