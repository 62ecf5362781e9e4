// A cartoonist's pen. A tone runs from 0 for black to 100 for white, so these can only draw in
// gray.
import browser
import math { tau }

pub const black = 7
pub const white = 96
const outline = 2.6

// A place on the canvas, and how much to enlarge and turn what's drawn there.
pub data Spot { x: F64 = 0.0, y: F64 = 0.0, scale: F64 = 1.0, angle: F64 = 0.0 }

// With less `solidity`, shapes and limbs are see-through, and a shape keeps its outline.
pub data Pen { context: CanvasRenderingContext2D, solidity: F64 = 1.0 }

pub fn gray(tone: Int) -> Text { "hsl(0 0% {tone}%)" }

pub fn Pen.at(self, spot: Spot, draw: fn()) {
  @context.save()
  @context.translate(spot.x, spot.y)
  @context.rotate(spot.angle)
  @context.scale(spot.scale, spot.scale)
  @context.line_cap = :round
  @context.line_join = :round
  draw()
  @context.restore()
}

pub fn Pen.faintly(self, opacity: F64, draw: fn()) {
  @context.save()
  @context.global_alpha = @context.global_alpha * opacity.clamp(0.0, 1.0)
  draw()
  @context.restore()
}

// As `clearness` goes from 0 to 1, a drawing thins to little more than its outlines and its soup.
pub fn Pen.like_glass(self, clearness: F64, draw: fn(Pen)) {
  @faintly(1.0 - 0.4 * clearness, () => draw(Pen { ..self, solidity: 1.0 - 0.88 * clearness }))
}

fn Pen.thinly(self, draw: fn()) {
  if @solidity < 1.0 { @faintly(@solidity, draw) } else { draw() }
}

pub fn Pen.dip(self, width: F64, tone: Int) {
  @context.line_width = width
  @context.stroke_style = gray(tone)
}

pub fn Pen.fill(self, tone: Int) {
  @context.fill_style = gray(tone)
  @thinly(() => @context.fill())
}

// Fills an SVG path, and inks its edge.
pub fn Pen.shape(self, path: Str, tone: Int) {
  edge = Path2D(path)
  @context.fill_style = gray(tone)
  @thinly(() => @context.fill(edge))
  @dip(outline, black)
  @context.stroke(edge)
}

pub fn Pen.wash(self, path: Str, tone: Int) {
  @context.fill_style = gray(tone)
  @context.fill(Path2D(path))
}

pub fn Pen.line(self, path: Str, width: F64 = outline, tone: Int = black) {
  @dip(width, tone)
  @context.stroke(Path2D(path))
}

// An arm or a leg, which bends like a rubber hose.
pub fn Pen.limb(self, path: Str, width: F64, tone: Int) {
  @thinly(() => {
    @line(path, width: width + 2.0 * outline)
    @line(path, width: width, tone: tone)
  })
}

pub fn Pen.dot(self, x: F64, y: F64, across: F64, down: F64, tone: Int) {
  @context.begin_path()
  @context.ellipse(x, y, across, down, 0, 0, tau)
  @fill(tone)
}

pub fn Pen.oval(self, x: F64, y: F64, across: F64, down: F64, tone: Int) {
  @dot(x, y, across, down, tone)
  @dip(outline, black)
  @context.stroke()
}

pub fn Pen.follow(self, spots: [Spot]) {
  @context.begin_path()
  for spot in spots { @context.line_to(spot.x, spot.y) }
}

pub fn Pen.polygon(self, spots: [Spot], tone: Int) {
  @follow(spots)
  @fill(tone)
}

pub fn Pen.polyline(self, spots: [Spot], width: F64, tone: Int) {
  @follow(spots)
  @dip(width, tone)
  @context.stroke()
}

// A band across the picture that shades from one tone to another on the way down.
pub fn Pen.shade(self, width: F64, top: F64, bottom: F64, from: Int, to: Int) {
  blend = @context.create_linear_gradient(0, top, 0, bottom)
  blend.add_color_stop(0, gray(from))
  blend.add_color_stop(1, gray(to))
  @context.fill_style = blend
  @context.fill_rect(0, top, width, bottom - top)
}

pub fn Pen.write(self, words: Str, x: F64, y: F64, size: Int, tone: Int) {
  @context.font = "italic bold {size}px Georgia, 'Liberation Serif', serif"
  @context.text_align = :center
  @context.fill_style = gray(tone)
  @context.fill_text(words, x, y)
}

pub fn Pen.inside(self, edge: [Spot], draw: fn()) {
  @context.save()
  @follow(edge)
  @context.clip()
  draw()
  @context.restore()
}
