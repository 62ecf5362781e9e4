// The closing wedding photograph, on its mount.
import ../rules/crossing { Crossing }
import ../rules/portrait { Sitter, horizon, roof }
import ../rules/soup { Soup }
import ../rules/wedding { Wedding }
import ./ferry
import ./figure
import ./hero
import ./pen { Pen, Spot, black, white }
import ./people { Pose }
import ./sea
import ./tint

const margin = 30.0
pub const width = portrait.width + 2.0 * margin
pub const height = portrait.height + 4.0 * margin

pub fn draw(pen: Pen, crossing: Crossing) {
  (right, bottom) = (portrait.width, portrait.height)
  frame = [Spot {}, Spot { x: right }, Spot { x: right, y: bottom }, Spot { y: bottom }]
  pen.shade(width, 0.0, height, 97, 90)
  pen.write(caption(crossing.wedding), width / 2.0, height - 34.0, 34, 20)
  pen.at(Spot { x: margin, y: margin }, () => pen.inside(frame, () => draw_print(pen, crossing)))
}

fn caption(wedding: Wedding) -> Text {
  match wedding {
    :reel(_) => "The happiest day of our lives  ~  {wedding.title()}"
    :charter(_) => "{wedding.numbered()}  ~  {wedding.title()}"
  }
}

fn draw_print(pen: Pen, crossing: Crossing) {
  draw_seascape(pen)
  draw_deck(pen)
  draw_deckhouse(pen)
  draw_flags(pen)
  sitters = portrait.sitters(crossing.wedding)
  for sitter in sitters {
    pen.at(spot_of(sitter), () => draw_sitter(pen, sitter, crossing))
  }

  for sitter in sitters {
    pen.at(spot_of(sitter), () => draw_dish(pen, sitter, crossing.soup))
  }

  // The stains go on last, so that nothing can hide one.
  blots = portrait.blots(crossing.wedding, crossing.soup.stains)
  for blot in blots.on_people { tint.dollop(pen, blot.x, blot.y, blot.radius, blot.number) }
  tint.puddles(pen, blots.on_deck)
  tint.puddles(pen, blots.at_sea)
}

fn spot_of(sitter: Sitter) -> Spot { Spot { x: sitter.x, y: sitter.y, scale: sitter.scale } }

fn draw_sitter(pen: Pen, sitter: Sitter, crossing: Crossing) {
  pen.faintly(0.25, () => pen.dot(0.0, 0.0, 44.0, 8.0, black))
  if sitter.role == :cook { return hero.draw(pen, crossing) }
  went_without = sitter.role.has_bowl() and not crossing.soup.has_fed(sitter.role)
  mood: figure.Mood = if went_without { :appalled } else { people.mood(sitter.role, crossing.soup) }
  people.draw(pen, sitter.role, Pose { mood })
}

fn draw_dish(pen: Pen, sitter: Sitter, soup: Soup) {
  if not sitter.role.has_bowl() { return }
  held = Spot { x: 24.0, y: -40.0 * sitter.role.height, scale: 0.68 }
  people.draw_bowl(pen, sitter.role, held, soup.bowl(sitter.role))
}

fn draw_seascape(pen: Pen) {
  pen.shade(portrait.width, 0.0, horizon, 62, 90)
  for (x, y, scale) in [(130.0, 150.0, 1.0), (760.0, 170.0, 0.8), (1080.0, 130.0, 1.2)] {
    pen.at(Spot { x, y, scale }, () => pen.wash(sea.cloud, white))
  }

  pen.shade(portrait.width, horizon, 460.0, 56, 30)
  for row in 0..11 {
    length = 26 + 6 * row
    scallops = "q{length / 2} {6 + row} {length} 0".repeat(48)
    pen.line("M{-17 * row} {horizon + 8.0 + F64(row * (12 + row))}{scallops}", width: 2.0, tone: 72)
  }
}

fn draw_deck(pen: Pen) {
  pen.limb("M20 452" + "v-84m60 84".repeat(20) + "M0 368H1200", 5.0, 92)
  pen.shade(portrait.width, 450.0, portrait.height, 62, 78)
  for plank in -14..=14 {
    pen.line("M{600 + plank * 44} 450L{600 + plank * 76} 760", width: 1.5, tone: 52)
  }
}

fn draw_deckhouse(pen: Pen) {
  pen.shape("M222 {roof}H978V520H222Z", 56)
  pen.shape("M226 {roof - 16.0}H974L994 {roof + 8.0}V{roof + 20.0}H206V{roof + 8.0}Z", 82)
  for porthole in 0..6 {
    x = 290.0 + 124.0 * F64(porthole)
    pen.oval(x, 396.0, 23.0, 23.0, 70)
    pen.oval(x, 396.0, 16.0, 16.0, 42)
  }
}

fn draw_flags(pen: Pen) {
  pen.line("M0 8Q600 88 1200 8")
  for index in 1..24 {
    across = F64(index) / 12.0 - 1.0
    pen.at(
      Spot { x: 50.0 * F64(index), y: 48.0 - 40.0 * across * across, angle: -0.13 * across },
      () => { ferry.draw_flag(pen, index) },
    )
  }
}
