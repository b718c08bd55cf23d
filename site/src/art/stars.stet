// The stars and far galaxies that are in every picture.
import ./brush { Brush, old_stars, white, young_stars }
import ./plate { Color, Plate, Point, bell, point }

const star_radius = 0.0045

pub fn paint_field(edit plate: Plate, edit brush: Brush, star_count: Int) {
  for _ in 0..star_count {
    paint_star(edit plate, brush.anywhere(), 0.1 + 2.5 * brush.rarely(7), star_tint(edit brush))
  }

  for _ in 0..7 {
    paint_star(edit plate, brush.anywhere(), 4.0 + 24.0 * brush.rarely(3), star_tint(edit brush))
  }

  // These are too faint to pay, and are the reward for polishing a picture.
  for _ in 0..40 {
    disc = brush.disc(brush.anywhere(), brush.between(0.008, 0.022), brush.between(0.3, 0.9))
    tint = old_stars.mix(young_stars, brush.rarely(2)) * brush.between(0.05, 0.16)
    plate.wash(disc.center, disc.radius * 3.0, at => tint * bell(disc.from_plate(at).length(), 1.0))
  }
}

pub fn star_tint(edit brush: Brush) -> Color {
  white.mix(if brush.chance(0.5) { old_stars } else { young_stars }, brush.between(0.3, 1.3))
}

// A bright star has a halo, and spikes from the vanes that hold the telescope's second mirror.
pub fn paint_star(edit plate: Plate, center: Point, brightness: F64, tint: Color) {
  plate.glow(center, star_radius, tint * brightness)
  if brightness < 3.0 { return }

  size = brightness.sqrt()
  plate.glow(center, 0.003 * size, tint * 1.2)
  plate.glow(center, 0.011 * size, tint * 0.13)
  for step in -30..=30 {
    along = F64(step) * 0.0011 * size
    spike = tint * (0.075 * size * (1.0 - F64(step.abs()) / 31.0).powi(2))
    plate.glow(center + point(along, 0.0), 0.0036, spike)
    plate.glow(center + point(0.0, along), 0.0036, spike)
  }
}

// A few stars that happen to line up, and pass for a smudge.
pub fn paint_knot(edit plate: Plate, edit brush: Brush) {
  for _ in 0..60 {
    paint_star(edit plate, brush.scatter(0.13), 2.0 + 12.0 * brush.rarely(4), star_tint(edit brush))
  }
}
