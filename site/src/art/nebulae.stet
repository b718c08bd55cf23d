// Clouds of glowing gas.
import ./brush { Brush, behind_dust, hydrogen, oxygen, sulfur, white, young_stars }
import ./plate { Disc, Plate, Point, bell, point, polar, ramp }
import ./stars { paint_star }

data Pillar { tip: Point, lean: F64, width: F64 }

// Negative inside the pillar, and positive outside.
fn Pillar.distance_to(self, at: Point) -> F64 {
  below = max(at.y - @tip.y, 0.0)
  (at - @tip - point(@lean * below, below)).length() - @width * (1.0 + 2.2 * below)
}

// A hollow that young stars have blown in a cloud, with pillars of dust left standing in it.
pub fn paint_emission(edit plate: Plate, edit brush: Brush) {
  (warp, gas, dust) = (brush.clouds(0.9, 3), brush.clouds(0.45, 6), brush.clouds(0.22, 5))
  rim_color = hydrogen.mix(sulfur, brush.between(-0.15, 1.0))
  heart_color = oxygen.mix(young_stars, brush.between(0.0, 1.2))
  cloud = Disc {
    center: point(0.0, 0.0),
    radius: 1.0,
    squash: 1.0,
    turn: polar(1.0, brush.between(-1.2, 1.2)),
  }

  pillars = List.filled_by(3, at => {
    tip = point(-0.3 + 0.26 * F64(at), 0.1) + brush.scatter(0.06)
    Pillar { tip, lean: brush.between(-0.1, 0.35), width: brush.between(0.025, 0.05) }
  })

  plate.wash(cloud.center, 1.4, on_plate => {
    at = cloud.from_plate(on_plate)
    swirled = at + point(warp.at(at), warp.at(at + point(5.0, 3.0))) * 0.14
    (billow, grit) = (gas.at(swirled), dust.at(at))
    distance = point(swirled.x * 0.85, swirled.y).length()
    heart = bell(distance, 0.4) * (0.95 + 0.7 * billow)
    rim = bell(distance - 0.48, 0.27) * (0.55 + 1.0 * billow).powi(2) * 1.7
    wisps = bell(distance - 0.95, 0.35) * (0.04 + 0.11 * (-billow.abs() / 0.12).exp())

    edge = (pillars.map(it => it.distance_to(at)).min() else 1.0) + 0.07 * grit
    standing = ramp(0.85, 0.45, at.y)
    depth = 2.6 * ramp(0.008, -0.02, edge) * standing
      + 1.6 * ramp(0.15, 0.55, grit) * ramp(0.2, 0.7, distance)
    lit_edge = sulfur * (0.55 * bell(edge, 0.012) * bell(distance, 0.6) * standing)
    behind_dust(heart_color * heart + rim_color * rim, depth) + lit_edge + hydrogen * wisps
  })

  clutch = cloud.to_plate(point(brush.between(-0.3, 0.3), -0.3))
  for _ in 0..26 {
    paint_star(edit plate, clutch + brush.scatter(0.05), brush.between(0.5, 1.6), young_stars)
  }

  plate.mark(:pillars, cloud.to_plate(pillars[1].tip + point(0.0, 0.08)), 0.17)
  plate.mark(:young_stars, clutch, 0.13)
  plate.mark(:halo, point(1.0, -0.3), 0.18)
}

// The shell that a dying star has shrugged off. A belt of dust pinches some into two lobes.
pub fn paint_planetary(edit plate: Plate, edit brush: Brush, has_lobes: Bool) {
  disc = brush.disc(brush.scatter(0.02), 0.42, brush.between(0.68, 0.88))
  (knots, spokes, petals) = (brush.clouds(0.2, 4), brush.clouds(0.2, 3), brush.clouds(0.4, 4))
  inside = oxygen.mix(young_stars, brush.between(0.0, 1.0))
  outside = if has_lobes { hydrogen.mix(young_stars, 0.4) } else { hydrogen }
  pinch = if has_lobes { brush.between(0.85, 1.0) } else { 0.0 }
  plate.wash(disc.center, 1.0, at => {
    own = disc.from_plate(at)
    sideways = (own.y / (own.length() + 0.01)).powi(2)
    (lump, spoke) = (knots.at(own), spokes.at(own.normalize_or_zero() + own * 0.12))
    distance =
      own.length() / (1.0 + pinch * (0.45 - 1.1 * sideways.powi(3))) + 0.07 * lump + 0.05 * spoke
    waist = 0.75 + 0.5 * sideways
    shell = sulfur.mix(outside, ramp(0.9 - 0.3 * pinch, 1.1, distance)) * bell(
      distance - 0.93,
      0.19,
    ) + inside.mix(white, 0.4) * (0.6 * bell(distance - 0.7, 0.16))
    cavity = inside * (ramp(0.95, 0.6, distance) * (0.33 + 0.25 * distance + 0.12 * lump))

    far = (at - disc.center).length()
    halo = ramp(0.86, 0.76, far + 0.12 * petals.at(at)) * ramp(0.3, 0.5, far)
      * (0.05 + 0.11 * petals.threads(at, 0.1) + 0.04 * spoke)
    shell * (waist * (1.05 + 0.6 * lump + 0.4 * spoke)) + cavity + hydrogen * halo
  })

  plate.glow(disc.center, 0.0065, white * 1.5)
  plate.mark(:shell, disc.center, 0.54)
  plate.mark(:white_dwarf, disc.center, 0.06)
  plate.mark(:halo, disc.center + polar(0.7, -0.6), 0.13)
}

// The lacy wreck of a star that blew up.
pub fn paint_remnant(edit plate: Plate, edit brush: Brush) {
  disc = brush.disc(brush.scatter(0.02), 0.8, brush.between(0.8, 0.95))
  (warp, red, blue) = (brush.clouds(0.8, 2), brush.clouds(0.7, 5), brush.clouds(0.8, 5))
  plate.wash(disc.center, 1.15, at => {
    own = disc.from_plate(at)
    swell = warp.at(own)
    distance = own.length() + 0.13 * swell

    // The threads crowd together toward the edge, as they do on a ball that's seen from outside.
    on_ball = own * (1.0 + 1.3 * distance.powi(4))
    limb = (0.22 + 0.95 * bell(distance - 0.88, 0.24)) * ramp(1.1, 0.96, distance)
    hydrogen * (limb * (0.09 + (1.0 + swell) * red.threads(on_ball, 0.06)))
      + oxygen * (limb * (0.06 + (0.8 - swell * 0.7) * blue.threads(on_ball, 0.05)))
  })

  heart = brush.disc(disc.center + brush.scatter(0.08), 0.075, 0.45)
  plate.wash(heart.center, 0.25, at => {
    own = heart.from_plate(at)
    young_stars
      * (0.16 * bell(own.length() - 1.0, 0.3) + 0.16 * bell(own.x, 0.16) * bell(own.y, 3.5))
  })

  plate.glow(heart.center, 0.005, white * 0.8)
  plate.mark(:filaments, disc.to_plate(polar(0.88, brush.angle())), 0.18)
  plate.mark(:pulsar, heart.center, 0.13)
}
