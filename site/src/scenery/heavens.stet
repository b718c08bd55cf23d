// The sky over the observatory, as a panorama that faces south.
import browser
import math { pi, tau }
import random
import ../art/plate { Point, point }
import ../rules/calendar { Night, days_in_year }
import ../rules/gear { Model }
import ../rules/moon
import ../rules/sky { Direction, Place }

pub const width = 800.0
pub const height = 220.0
pub const horizon = 176.0

const degrees_across = 310.0
const degrees_up = 92.0

pub fn project(direction: Direction) -> Point {
  point(
    width * (0.5 + direction.azimuth() / degrees_across),
    horizon * (1.0 - direction.altitude() / degrees_up),
  )
}

data Star { place: Place, brightness: F64 }

const stars = scatter_stars()
const milky_way = scatter_milky_way()

fn scatter_stars() -> List<Star> {
  var rng = random.new(7)
  List.filled_by(700, _ => {
    declination = (1.7 * rng.float() - 0.7).asin().to_degrees()
    Star {
      place: Place { best_day: F64(rng.below(3_650)) / 10.0, declination: declination.round_to(1) },
      brightness: (0.15 + 0.85 * rng.float().powi(5)).round_to(2),
    }
  })
}

// The Milky Way is a great circle that's tilted 60 degrees from the equator.
fn scatter_milky_way() -> List<Place> {
  var rng = random.new(8)
  List.filled_by(150, step => {
    along = tau * F64(step) / 150.0
    turns = (0.5 * along.sin()).atan2(along.cos()) / tau
    Place {
      best_day: (185.0 + turns * F64(days_in_year) + 1.5 * rng.normal()).round(),
      declination: ((0.866 * along.sin()).asin().to_degrees() + 1.5 * rng.normal()).round(),
    }
  })
}

pub fn paint(pen: CanvasRenderingContext2D, night: Night, minute: F64, site: Model) {
  moon_at = moon.place(night).direction(night, minute)
  moonlight = (F64(moon.percent_lit(night)) / 100.0).powi(2) * max(moon_at.up, 0.0).sqrt()
  town_glow = F64(site.rating) / F64(Model.backyard.rating)
  paint_air(pen, town_glow, moonlight)

  darkness = (1.0 - 0.55 * town_glow) * (1.0 - 0.75 * moonlight)
  paint_stars(pen, night, minute, darkness)
  paint_twilight(pen, width * 0.86, minute - F64(night.dusk()) + 16.0)
  paint_twilight(pen, width * 0.14, F64(night.dawn()) - minute)
  if moon_at.up > -0.1 { paint_moon(pen, project(moon_at), moon.phase(night)) }
}

fn paint_air(pen: CanvasRenderingContext2D, town_glow: F64, moonlight: F64) {
  air = pen.create_linear_gradient(0, 0, 0, horizon)
  air.add_color_stop(0, "#050817")
  air.add_color_stop(0.55, "rgb({11.0 + 14.0 * town_glow} {17.0 + 6.0 * town_glow} 48)")
  air.add_color_stop(1, "rgb({24.0 + 84.0 * town_glow} {44.0 + 24.0 * town_glow} 76)")
  pen.fill_style = air
  pen.fill_rect(0, 0, width, height)
  pen.fill_style = "rgb(74 110 178 / {0.5 * moonlight})"
  pen.fill_rect(0, 0, width, height)
}

fn paint_stars(pen: CanvasRenderingContext2D, night: Night, minute: F64, darkness: F64) {
  for place in milky_way {
    direction = place.direction(night, minute)
    if direction.up > 0.0 {
      halo(pen, project(direction), 36.0, "190 200 255", 0.05 * darkness.powi(2))
    }
  }

  pen.fill_style = "#eef1ff"
  for star in stars {
    direction = star.place.direction(night, minute)
    if direction.up <= 0.0 { continue }
    pen.global_alpha =
      min((star.brightness * 2.0 + 0.3) * darkness * min(direction.up * 5.0, 1.0), 1.0)
    dot(pen, project(direction), 0.4 + 0.9 * star.brightness)
  }

  pen.global_alpha = 1
}

// The glow of a sun that's `minutes_away` from ending the dark.
fn paint_twilight(pen: CanvasRenderingContext2D, x: F64, minutes_away: F64) {
  strength = (-minutes_away / 24.0).exp()
  halo(pen, point(x, horizon + 40.0), 560.0, "70 120 200", 0.8 * strength)
  pen.save()
  pen.translate(x, horizon)
  pen.scale(3.4, 1)
  halo(pen, point(0.0, 8.0), 90.0, "255 176 110", 0.95 * strength)
  pen.restore()
}

fn paint_moon(pen: CanvasRenderingContext2D, at: Point, phase: F64) {
  radius = 10.0
  bulge = -(phase * tau).cos()
  halo(pen, at, 70.0, "210 224 255", 0.22 * (1.0 + bulge))
  pen.fill_style = "#242e52"
  dot(pen, at, radius)

  // The lit side is a half circle, closed by the half ellipse where the Moon's night begins.
  pen.save()
  pen.translate(at.x, at.y)
  pen.scale(if phase < 0.5 { 1.0 } else { -1.0 }, 1)
  pen.fill_style = "#f6f3e4"
  pen.begin_path()
  pen.arc(0, 0, radius, -pi / 2.0, pi / 2.0)
  pen.ellipse(0, 0, radius * bulge.abs(), radius, 0, pi / 2.0, -pi / 2.0, bulge < 0.0)
  pen.fill()
  pen.restore()
}

// The way that a target goes tonight. The half hours that it has booked are in gold.
pub fn paint_path(pen: CanvasRenderingContext2D, place: Place, night: Night, is_booked: [Bool]) {
  pen.line_cap = :round
  for slot, booked in is_booked {
    from = place.direction(night, F64(night.start_of(slot)))
    to = place.direction(night, F64(night.start_of(slot + 1)))
    if from.up <= 0.0 and to.up <= 0.0 { continue }
    (color, thickness) = if booked { ("#f0c36d", 2.0) } else { ("rgb(160 185 240 / 0.45)", 0.8) }
    line(pen, project(from), project(to), color, thickness)
  }
}

pub fn halo(pen: CanvasRenderingContext2D, at: Point, radius: F64, rgb: Str, strength: F64) {
  // Gradients are slow to fill, so one that couldn't be seen is left out.
  if strength < 0.005 { return }
  glow = pen.create_radial_gradient(at.x, at.y, 0, at.x, at.y, radius)
  for (stop, share) in [(0.0, 1.0), (0.4, 0.36), (1.0, 0.0)] {
    glow.add_color_stop(stop, "rgb({rgb} / {(strength * share).to_fixed(3)})")
  }

  pen.fill_style = glow
  dot(pen, at, radius)
}

pub fn dot(pen: CanvasRenderingContext2D, at: Point, radius: F64) {
  pen.begin_path()
  pen.arc(at.x, at.y, radius, 0, tau)
  pen.fill()
}

pub fn line(pen: CanvasRenderingContext2D, from: Point, to: Point, color: Str, thickness: F64) {
  pen.stroke_style = color
  pen.line_width = thickness
  pen.begin_path()
  pen.move_to(from.x, from.y)
  pen.line_to(to.x, to.y)
  pen.stroke()
}
