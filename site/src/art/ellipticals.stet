// Smooth galaxies, alone and in crowds.
import math { pi }
import ./brush { Brush, old_stars, white, young_stars }
import ./plate { Color, Disc, Plate, bell, point, polar, ramp }

fn paint_blob(edit plate: Plate, disc: Disc, peak: Color) {
  plate.wash(disc.center, disc.radius * 2.0, at => {
    distance = disc.from_plate(at).length()
    peak * ((-5.0 * distance.sqrt()).exp() * ramp(2.0, 1.0, distance))
  })
}

pub fn paint_elliptical(edit plate: Plate, edit brush: Brush) {
  disc = brush.disc(brush.scatter(0.03), 0.75, brush.between(0.7, 0.9))
  paint_blob(edit plate, disc, old_stars * 7.0)
  for _ in 0..140 {
    plate.glow(disc.center + brush.scatter(0.36), 0.004, white * 0.3)
  }

  heading = brush.angle()
  for step in 0..40 {
    knot = if step % 9 == 7 { 3.0 } else { 1.0 }
    center = disc.center + polar(0.08 + F64(step) * 0.009, heading) + brush.scatter(0.002)
    plate.glow(center, 0.007 + F64(step) * 0.0002, young_stars * (0.13 * knot))
  }

  plate.galaxy = disc
  plate.mark(:jet, disc.center + polar(0.32, heading), 0.12)
  paint_ripples(edit plate, disc)
}

// Each ripple has a sharp outer edge, and they lie on alternate sides.
fn paint_ripples(edit plate: Plate, disc: Disc) {
  for (edge, side) in [(0.62, 1.0), (0.78, -1.0), (0.97, 1.0), (1.15, -1.0)] {
    plate.wash(disc.center, disc.radius * edge + 0.03, at => {
      own = disc.from_plate(at)
      distance = own.length()
      facing = ramp(0.55, 0.95, side * own.x / (distance + 0.01))
      old_stars
        * (0.075 * facing * ramp(edge - 0.22, edge, distance) * ramp(edge + 0.02, edge, distance))
    })
  }

  plate.mark(:ripples, disc.to_plate(point(0.93, 0.0)), 0.15)
}

// A crowd of galaxies, so heavy that it bends the light of others behind it into arcs.
pub fn paint_cluster(edit plate: Plate, edit brush: Brush) {
  middle = brush.scatter(0.03)
  paint_blob(edit plate, brush.disc(middle, 0.5, 0.75), old_stars * 6.0)
  for _ in 0..75 {
    radius = 0.06 + 0.16 * brush.rarely(3)
    member = brush.disc(middle + brush.scatter(0.45), radius, brush.between(0.35, 1.0))
    paint_blob(edit plate, member, old_stars * brush.between(3.0, 7.0))
  }

  plate.galaxy = Disc { center: middle, radius: 0.6, squash: 1.0, turn: point(1.0, 0.0) }
  plate.mark(:swarm, middle, 0.8)
  heading = brush.angle()
  for (distance, turned, length) in [(0.44, 0.0, 0.5), (0.38, pi, 0.3), (0.58, 1.9, 0.16)] {
    for step in -60..=60 {
      share = F64(step) / 60.0
      center = middle + polar(distance, heading + turned + share * length)
      plate.glow(
        center,
        0.009,
        young_stars * (length * bell(share, 0.8) * brush.between(0.03, 0.2)),
      )
    }
  }

  plate.mark(:arcs, middle + polar(0.44, heading), 0.17)
}

// A dim dwarf galaxy, off toward one corner.
pub fn paint_companion(edit plate: Plate, edit brush: Brush) {
  center = point(
    brush.between(0.92, 1.08) * (if brush.chance(0.5) { 1.0 } else { -1.0 }),
    brush.between(0.5, 0.7) * (if brush.chance(0.5) { 1.0 } else { -1.0 }),
  )
  disc = brush.disc(center, 0.085, brush.between(0.55, 0.85))
  tint = old_stars.mix(young_stars, brush.between(0.0, 0.8))
  plate.wash(center, 0.3, at => tint * (0.17 * (-disc.from_plate(at).length().pow(1.4)).exp()))
  for _ in 0..25 {
    plate.glow(disc.to_plate(brush.scatter(0.6)), 0.004, tint * 0.15)
  }

  plate.mark(:companion, center, 0.14)
}
