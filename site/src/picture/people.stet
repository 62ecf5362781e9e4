// Each member of the party with their props, drawn in centimeters from their feet.
import math { tau }

import ../rules/cast { Role }
import ../rules/slosh { swing_ticks }
import ../rules/soup { Soup }
import ./figure { Mood }
import ./pen { Pen, Spot, white }
import ./tint
import ./wardrobe { Costume }

pub data Pose { mood: Mood, gaze: F64 = 0.0, tick: Int = 0 }

// Swings from -1 to 1 and back, this many times in each bar of the waltz.
fn Pose.sway(self, per_bar: F64) -> F64 { (tau * per_bar * F64(@tick) / F64(swing_ticks)).sin() }

// The arms of those who hold bowls are drawn with the bowls.
pub fn draw(pen: Pen, role: Role, pose: Pose) {
  costume = wardrobe.costume(role)
  pen.at(Spot { scale: figure.stature(role) }, () => {
    match role {
      :bench => pen.at(Spot { scale: 1.0 / figure.stature(role) }, () => draw_bench(pen))
      :cake => draw_cake(pen)
      _ if role.is_a_waltzing_pair() => draw_waltzers(pen, role, pose)
      :accordionist => draw_accordionist(pen, costume, pose)
      :tuba_player => draw_tuba_player(pen, costume, pose)
      :colonel => {
        draw_bath_chair(pen)
        figure.draw_body(pen, costume, pose.mood, pose.gaze)
      }
      :page_boy | :dog | :best_man =>
        figure.draw(pen, costume, pose.mood, gaze: pose.gaze, stride: pose.sway(3.0) * 0.6)
      else => {
        stride = if pose.mood == :content { pose.sway(1.5) * 0.6 } else { 0.0 }
        figure.draw(pen, costume, pose.mood, gaze: pose.gaze, stride: stride)
      }
    }
  })
}

pub fn mood(role: Role, soup: Soup) -> Mood {
  if soup.has_fed(role) { return :content }
  if soup.stains.any(stain => stain.surface == :person(role)) { return :appalled }
  if role.part == :guest { :hungry } else { :calm }
}

// Both arms, and the bowl that they hold.
pub fn draw_bowl(pen: Pen, role: Role, held: Spot, drops: Int) {
  scale = figure.stature(role)
  pen.at(Spot { scale }, () => {
    for side in [-1.0, 1.0] {
      (x, y) = (held.x + side * 27.0 * held.scale, held.y + 18.0 * held.scale)
      figure.draw_arm(pen, wardrobe.costume(role), side, x / scale, y / scale)
    }
  })

  pen.at(held, () => tint.bowl(pen, drops))
}

fn spin(tick: Int) -> F64 { tau * F64(tick) / F64(2 * swing_ticks) }

// Where the waltzer who began on this side of their partner has got to.
fn waltzer(side: F64, tick: Int) -> Spot {
  out = side * spin(tick).cos()
  Spot { x: 15.0 * out, y: 5.0 * side * spin(tick).sin(), angle: 0.07 * out }
}

// How one side of a figure has moved from its pose in the photograph.
pub fn shift(role: Role, side: F64, tick: Int) -> Spot {
  if not role.is_a_waltzing_pair() { return Spot {} }
  (from, to, scale) = (waltzer(side, 0), waltzer(side, tick), figure.stature(role))
  Spot { x: (to.x - from.x) * scale, y: (to.y - from.y) * scale, angle: to.angle - from.angle }
}

fn draw_waltzers(pen: Pen, role: Role, pose: Pose) {
  var pair = [(wardrobe.costume(role), -1.0), (wardrobe.partner(role), 1.0)]
  if spin(pose.tick).sin() < 0.0 { pair.reverse() }
  for (costume, side) in pair {
    out = side * spin(pose.tick).cos()
    pen.at(waltzer(side, pose.tick), () => {
      figure.draw(pen, costume, pose.mood, gaze: -out, stride: pose.sway(1.5) * 0.5)
      figure.draw_arm(pen, costume, out, 52.0 * out, -134.0)
      figure.draw_arm(pen, costume, -out, -40.0 * out, -86.0)
    })
  }
}

fn draw_accordionist(pen: Pen, costume: Costume, pose: Pose) {
  figure.draw(pen, costume, pose.mood, gaze: pose.gaze, stride: max(0.0, pose.sway(3.0)) * 0.3)
  half = 30.0 + 12.0 * pose.sway(1.0)
  for fold in -4..4 {
    (x, y) = (F64(fold) * half / 4.0, -106.0 + (F64(fold) + 0.5).powi(2) * 0.5)
    pen.shape("M{x} {y}h{half / 4.0}v44h{-half / 4.0}Z", if fold % 2 == 0 { 85 } else { 35 })
  }

  for side in [-1.0, 1.0] {
    pen.shape("M{side * half} -104h{side * 14.0}v52h{side * -14.0}Z", white)
    pen.line("M{side * half + side * 4.0} -96v5m0 6v5m0 6v5m0 6v4", width: 5.0)
    pen.oval(side * (half + 16.0), -80.0, 6.5, 8.0, white)
  }
}

fn draw_tuba_player(pen: Pen, costume: Costume, pose: Pose) {
  figure.draw(pen, costume, pose.mood, gaze: pose.gaze)
  pen.limb("M0-124Q-26-110-22-76Q-14-48 14-54Q38-62 38-130", 11.0, 82)
  pen.shape("M30-112Q32-146 14-166H70Q46-146 46-112Z", 82)
  pen.oval(42.0, -167.0, 30.0 + 3.0 * pose.sway(1.0), 10.0, 25)
  pen.limb("M-4-96V-62M6-96V-60", 3.0, 82)
  figure.draw_arm(pen, costume, -1.0, -4.0, -92.0)
}

fn draw_bath_chair(pen: Pen) {
  pen.shape("M-38-20V-128Q0-156 38-128V-20Z", 66)
  for x in [-42.0, 42.0] {
    pen.oval(x, -34.0, 11.0, 34.0, 40)
    pen.line("M{x} -66V-2M{x - 9.0} -50l18 32m0-32l-18 32", width: 1.6)
  }
}

fn draw_cake(pen: Pen) {
  for x in [-34.0, 34.0] { pen.oval(x, -8.0, 8.0, 8.0, 30) }
  pen.shape("M-46-48H46L50-14Q0-6-50-14Z", 40)
  for tier in 0..3 {
    (half, top) = (40.0 - 9.0 * F64(tier), -84.0 - 36.0 * F64(tier))
    pen.shape("M{-half} {top}h{2.0 * half}v36h{-2.0 * half}Z", white)
    pen.line("M{-half} {top + 6.0}" + "q{half / 4.0} 18 {half / 2.0} 0".repeat(4), tone: 55)
  }

  pen.shape("M-15-156L-7-176L1-156Z", white)
  pen.shape("M4-156V-174H12V-156Z", 14)
  for x in [-7.0, 8.0] { pen.oval(x, -179.0, 4.5, 4.5, 90) }
}

fn draw_bench(pen: Pen) {
  pen.limb("M-100 0V-88M100 0V-88M-108 8V-36M108 8V-36", 5.0, 20)
  pen.shape("M-114-92H114V-79H-114ZM-114-72H114V-59H-114Z", 46)
  pen.shape("M-114-48H114L117-40H-117ZM-118-36H118L121-26H-121Z", 58)
}
