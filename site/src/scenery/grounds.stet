// The land round the observatory, and the telescope that stands on it.
import browser
import random
import ../art/plate { Point, point }
import ../rules/gear { Gear, Model }
import ./heavens { dot, halo, height, horizon, line, width }

const far_land = "#151d38"
const near_land = "#060912"
const lamplight = "#f3c271"

// The telescope points at `aim`, or is parked if that's none.
pub fn paint(pen: CanvasRenderingContext2D, gear: Gear, aim: Point?) {
  paint_ridge(pen, far_land, x => horizon - 1.5 - 1.5 * (x / 47.0).sin() * (x / 130.0).cos())
  match gear.site {
    :hilltop => paint_hilltop(pen)
    :orchard => paint_orchard(pen)
    else => paint_backyard(pen)
  }

  paint_telescope(pen, gear, aim)
}

fn paint_ridge(pen: CanvasRenderingContext2D, color: Str, top_at: fn(F64) -> F64) {
  pen.fill_style = color
  pen.begin_path()
  pen.move_to(0, height)
  for step in 0..=100 {
    x = width * F64(step) / 100.0
    pen.line_to(x, top_at(x))
  }

  pen.line_to(width, height)
  pen.fill()
}

fn paint_backyard(pen: CanvasRenderingContext2D) {
  var rng = random.new(3)
  for x in [14.0, 96.0, 168.0, 262.0, 492.0, 574.0, 668.0, 742.0] {
    paint_tree(pen, point(x + 60.0, horizon + 10.0), 8.0 + 5.0 * rng.float(), "#0b1021")
    paint_house(pen, point(x, horizon + 4.0 * rng.float()), rng.below(7) + 1)
  }

  paint_ridge(pen, near_land, _ => height - 12.0)
  for post in 0..100 {
    pen.fill_rect(F64(post) * 8.0 + 1.0, height - 23.0, 5.0, 12.0)
  }

  pen.fill_rect(0, height - 19.0, width, 2.0)
}

// Each bit of `lit` is a window with a light on.
fn paint_house(pen: CanvasRenderingContext2D, eaves: Point, lit: Int) {
  pen.fill_style = "#0a0e1d"
  pen.fill_rect(eaves.x, eaves.y, 46.0, 34.0)
  pen.fill_rect(eaves.x + 32.0, eaves.y - 13.0, 4.0, 12.0)
  pen.begin_path()
  pen.move_to(eaves.x - 4.0, eaves.y + 1.0)
  pen.line_to(eaves.x + 23.0, eaves.y - 13.0)
  pen.line_to(eaves.x + 50.0, eaves.y + 1.0)
  pen.fill()
  for pane in 0..3 {
    pen.fill_style = if (lit >> pane) & 1 == 1 { lamplight } else { "#19203a" }
    pen.fill_rect(eaves.x + 7.0 + 13.0 * F64(pane), eaves.y + 6.0, 6.0, 7.0)
  }
}

fn paint_tree(pen: CanvasRenderingContext2D, crown: Point, radius: F64, color: Str) {
  pen.fill_style = color
  pen.fill_rect(crown.x - radius * 0.13, crown.y, radius * 0.26, radius * 2.0)
  for offset in [point(0.0, -0.45), point(-0.62, 0.1), point(0.62, 0.15)] {
    dot(pen, crown + offset * radius, radius * 0.75)
  }
}

fn paint_orchard(pen: CanvasRenderingContext2D) {
  var rng = random.new(4)
  halo(pen, point(690.0, horizon), 70.0, "243 170 100", 0.25)
  for row in 0..26 {
    crown = point(F64(row) * 32.0 + 9.0 * rng.float(), horizon + 2.0)
    paint_tree(pen, crown, 4.0 + 2.5 * rng.float(), "#0c1224")
  }

  paint_house(pen, point(600.0, horizon + 6.0), 2)
  paint_ridge(pen, near_land, x => height - 14.0 - 3.0 * (x / 90.0).sin())
  for x in [26.0, 104.0, 186.0, 280.0, 520.0, 700.0, 774.0] {
    paint_tree(pen, point(x, horizon + 9.0), 11.0 + 4.0 * rng.float(), near_land)
  }
}

fn paint_hilltop(pen: CanvasRenderingContext2D) {
  var rng = random.new(5)
  paint_ridge(
    pen,
    "#0f152b",
    x => horizon + 12.0 - 9.0 * (x / 61.0).sin().abs() + 4.0 * (x / 23.0).cos(),
  )
  pen.fill_style = lamplight
  for _ in 0..22 {
    dot(pen, point(690.0 + 24.0 * rng.normal(), horizon + 23.0 + 2.0 * rng.normal()), 0.55)
  }

  paint_ridge(pen, near_land, x => height - 17.0 + ((x - width / 2.0) / 75.0).powi(2))
}

fn paint_telescope(pen: CanvasRenderingContext2D, gear: Gear, aim: Point?) {
  size = 1.2 + 0.17 * F64(gear.mirror.rank)
  foot = point(width / 2.0, height - 9.0)
  pivot = foot - point(0.0, 22.0 * size)
  along = ((aim else pivot + point(1.0, -0.5)) - pivot).normalize_or_zero()
  pen.line_cap = :butt
  if aim is some(target) { line(pen, pivot, target, "rgb(240 195 109 / 0.22)", 1.0) }

  halo(pen, foot + point(18.0, -2.0), 34.0, "255 70 50", 0.35)
  for spread in [-10.0, 0.0, 10.0] {
    line(pen, pivot, foot + point(spread * size, 0.0), "#6a7599", 1.7 * size)
  }

  girth = 4.5 + F64(gear.mirror.rating) * 0.17
  (back, front) = (pivot - along * (9.0 * size), pivot + along * (19.0 * size))
  line(pen, back, front, "#ccd4ea", girth)
  line(pen, front - along * 4.0, front, "#46507a", girth + 1.5)

  // A colder camera is larger and bluer.
  camera_end = back - along * (3.0 + F64(gear.camera.rank))
  line(pen, back, camera_end, "hsl({360 - 55 * gear.camera.rank} 65% 60%)", girth * 0.6)
}
