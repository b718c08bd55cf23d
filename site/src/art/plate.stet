// A plate is what a target would look like with no noise at all. Points on it are measured from its
// middle, and its top and bottom edges are 1 away, however many pixels it has.
import vectors
import ../rules/target { Feature }

pub const aspect = 4.0 / 3.0

// What a plate stores for a color of 1.
pub const full_level = 512.0

pub type Point = vectors.Vec2<F64>

pub fn point(x: F64, y: F64) -> Point { vectors.vec2(x, y) }
pub fn polar(distance: F64, angle: F64) -> Point { point(angle.cos(), angle.sin()) * distance }

// A bright part of a galaxy is about 1, and a star may be far more.
pub data Color { r: F64, g: F64, b: F64 }
pub Color is vector

pub fn color(r: F64, g: F64, b: F64) -> Color { Color { r, g, b } }
pub fn Color.mix(self, other: Color, share: F64) -> Color { self + (other - self) * share }

pub type Subject = feature(Feature) | supernova

// Where to draw a circle round something.
pub data Mark { subject: Subject, at: Point, radius: F64 }

pub fn Mark.title(self) -> Str {
  match @subject {
    :feature(feature) => feature.title
    :supernova => "Supernova"
  }
}

pub type Plate {
  pub readonly width: Int,
  pub readonly height: Int,
  // Red, green and blue for each pixel, row by row.
  pub readonly levels: List<u16>,
  pub readonly marks: List<Mark> = [],
  // The part of a galaxy where its stars may explode.
  pub galaxy: Disc? = none,
}

pub fn Plate.new(width: Int) -> Plate {
  height = width * 3 / 4
  Plate { width, height, levels: List.filled(width * height * 3, u16(0)) }
}

pub fn Plate.mark(edit self, feature: Feature, at: Point, radius: F64) {
  @marks.push(Mark { subject: :feature(feature), at, radius })
}

// Adds the light that `shade` gives for each point within `reach` of `center`.
pub fn Plate.wash(edit self, center: Point, reach: F64, shade: fn(Point) -> Color) {
  scale = F64(@height) / 2.0
  (left, right) = span(center.x + aspect, reach, scale, @width)
  (top, bottom) = span(center.y + 1.0, reach, scale, @height)
  for row in top..bottom {
    for column in left..right {
      added = shade(point((F64(column) + 0.5) / scale - aspect, (F64(row) + 0.5) / scale - 1.0))
      at = (row * @width + column) * 3
      @levels[at] = brightened(@levels[at], added.r)
      @levels[at + 1] = brightened(@levels[at + 1], added.g)
      @levels[at + 2] = brightened(@levels[at + 2], added.b)
    }
  }
}

fn brightened(level: u16, added: F64) -> u16 {
  u16((F64(level) + added * full_level + 0.5).to_int_clamped(0, 65_535))
}

fn span(middle: F64, reach: F64, scale: F64, pixels: Int) -> (Int, Int) {
  first = ((middle - reach) * scale).floor().to_int_clamped(0, pixels)
  (first, ((middle + reach) * scale).ceil().to_int_clamped(0, pixels))
}

// Adds a soft spot. One that's smaller than a pixel is spread out and dimmed, so that a thumbnail
// has the same light as a large picture.
pub fn Plate.glow(edit self, center: Point, radius: F64, peak: Color) {
  spread = max(radius, 1.4 / F64(@height))
  dimmed = peak * (radius / spread).powi(2)
  @wash(center, spread * 3.0, at => dimmed * bell((at - center).length(), spread))
}

// 1 at no distance, and next to nothing beyond twice the width.
pub fn bell(distance: F64, width: F64) -> F64 { (-(distance * distance) / (width * width)).exp() }

// Rises smoothly from 0 at `from` to 1 at `to`, which may be in either order.
pub fn ramp(from: F64, to: F64, x: F64) -> F64 {
  share = ((x - from) / (to - from)).clamp(0.0, 1.0)
  share * share * (3.0 - 2.0 * share)
}

// A circle that's seen at a slant, such as a galaxy's disc. In its own terms, its radius is 1.
pub data Disc { center: Point, radius: F64, squash: F64, turn: Point }

pub fn Disc.to_plate(self, own: Point) -> Point {
  @center + point(own.x, own.y * @squash).rotate(@turn) * @radius
}

pub fn Disc.from_plate(self, at: Point) -> Point {
  level = (at - @center).rotate(point(@turn.x, -@turn.y)) / @radius
  point(level.x, level.y / @squash)
}

test "a disc's own terms lead back to the same point" {
  disc = Disc { center: point(0.2, -0.1), radius: 0.5, squash: 0.4, turn: polar(1.0, 0.7) }
  expect (disc.from_plate(disc.to_plate(point(0.3, 0.8))) - point(0.3, 0.8)).length() < 1e-9
}

test "a star puts the same light on a thumbnail as on a large plate" {
  means = [48, 600].map(width => {
    var plate = Plate(width)
    plate.glow(point(0.3, 0.2), 0.01, color(100.0, 100.0, 100.0))
    plate.levels.sum(level => F64(level)) / F64(plate.levels.size)
  })

  expect means[0].is_near(means[1], means[1] * 0.05)
}
