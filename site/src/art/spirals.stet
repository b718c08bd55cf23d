// Galaxies that have discs.
import math { pi, tau }
import ./brush { Brush, behind_dust, black, hydrogen, old_stars, young_stars }
import ./plate { Disc, Plate, Point, bell, point, polar, ramp }

// `bar` is the length of each half of the bar, or 0 if there's none.
pub data Spiral { disc: Disc, winding: F64, bar: F64 = 0.0, brightness: F64 = 1.0 }

// The angle at which the first arm is this far from the middle. The second is opposite.
fn Spiral.arm_angle(self, distance: F64) -> F64 {
  @winding * ((max(distance, @bar) + 0.12) / (@bar + 0.12)).ln()
}

pub fn Spiral.on_arm(self, distance: F64, turned: F64) -> Point {
  @disc.to_plate(polar(distance, @arm_angle(distance) + turned))
}

pub fn paint_spiral(edit plate: Plate, edit brush: Brush, has_bar: Bool) {
  disc = brush.disc(brush.scatter(0.03), brush.between(0.78, 0.88), brush.between(0.6, 0.9))
  spiral = if has_bar {
    Spiral { disc, winding: brush.between(3.0, 4.0), bar: 0.3 }
  } else {
    Spiral { disc, winding: brush.between(3.0, 4.2) }
  }

  paint_disc(edit plate, edit brush, spiral)
  plate.galaxy = disc
  plate.mark(:bar, disc.center, 0.3)
  plate.mark(:arms, spiral.on_arm(0.68, 0.0), 0.17)
  plate.mark(:dust_lanes, spiral.on_arm(0.5, pi + 0.3), 0.1)
  paint_nursery(edit plate, edit brush, spiral.on_arm(0.8, pi))
}

pub fn paint_disc(edit plate: Plate, edit brush: Brush, spiral: Spiral) {
  (warp, clumps, dust) = (brush.clouds(0.5, 2), brush.clouds(0.11, 4), brush.clouds(0.17, 4))
  plate.wash(spiral.disc.center, spiral.disc.radius * 1.45, at => {
    own = spiral.disc.from_plate(at)
    distance = own.length()
    if distance > 1.45 { return black }

    phase = 2.0 * (own.y.atan2(own.x) - spiral.arm_angle(distance)) + 0.6 * warp.at(own)
    beyond_bar = ramp(spiral.bar * 0.6, spiral.bar + 0.14, distance)
    arm = (0.5 + 0.5 * phase.cos()).powi(3) * beyond_bar
    lane = (0.5 + 0.5 * (phase - 0.9).cos()).powi(5) * beyond_bar
    fade = (-1.9 * distance).exp() * ramp(1.4, 0.75, distance)
    disc_light = old_stars.mix(young_stars, ramp(0.1, 0.6, distance))
      * (fade * (0.42 + 1.7 * arm) * (1.0 + (0.25 + 0.9 * arm) * clumps.at(own)))

    // The dust is combed round the way that the arms wind.
    combed = own.rotate(polar(1.0, -0.6 * spiral.arm_angle(distance)))
    depth = (0.35 + 2.2 * lane) * dust.threads(combed, 0.16) * ramp(0.04, 0.2, distance)
    behind_dust(disc_light + old_stars * bulge(own, spiral.bar), depth) * spiral.brightness
  })

  for _ in 0..(spiral.disc.radius * 420.0).to_int_clamped(0, 500) {
    side = if brush.chance(0.5) { 0.0 } else { pi }
    center =
      spiral.on_arm(brush.between(0.3, 1.1), side) + brush.scatter(0.028 * spiral.disc.radius)
    tint = if brush.chance(0.3) { hydrogen } else { young_stars }
    plate.glow(center, brush.between(0.004, 0.009), tint * (0.15 + 0.7 * brush.rarely(3)))
  }
}

fn bulge(own: Point, bar: F64) -> F64 {
  round = 2.6 * (-own.length() / 0.045).exp() + 0.7 * bell(own.length(), 0.2)
  if bar == 0.0 { round } else { round + 0.9 * bell(own.x, bar * 0.95) * bell(own.y, 0.075) }
}

// A clutch of pink clouds, where stars are being born.
pub fn paint_nursery(edit plate: Plate, edit brush: Brush, center: Point) {
  for _ in 0..12 {
    spot = center + brush.scatter(0.022)
    plate.glow(spot, brush.between(0.007, 0.015), hydrogen * 0.5)
    plate.glow(spot, 0.004, young_stars * 0.7)
  }

  plate.mark(:young_stars, center, 0.085)
}

pub fn paint_edge_on(edit plate: Plate, edit brush: Brush) {
  turn = polar(1.0, brush.between(-0.6, 0.6))
  disc = Disc { center: brush.scatter(0.03), radius: 0.95, squash: 1.0, turn }
  (dust, belly) = (brush.clouds(0.07, 4), brush.between(0.09, 0.17))
  plate.wash(disc.center, 1.3, at => {
    own = disc.from_plate(at)
    ends = ramp(1.2, 0.55, own.x.abs())
    blade = 1.7 * (-own.x.abs() / 0.55 - own.y.hypot(0.02) / 0.048).exp() * ends
    swelling = 3.0 * (-point(own.x * 0.62, own.y).length() / (belly * 0.55)).exp()
    light = old_stars.mix(young_stars, ramp(0.15, 0.8, own.x.abs())) * blade + old_stars * swelling
    if own.y.abs() > 0.15 { return light }

    ragged = dust.at(point(own.x * 0.6, own.y))
    lane = bell(own.y - 0.016 * (1.0 - own.x * own.x) + 0.02 * ragged, 0.019)
    behind_dust(light, lane * ends * (1.9 + 1.8 * ragged))
  })

  plate.galaxy = Disc { ..disc, squash: 0.14 }
  plate.mark(:dust_lanes, disc.to_plate(point(0.3, 0.012)), 0.1)
  paint_stream(edit plate, edit brush, disc)
}

// What's left of a small galaxy that was pulled apart, looping round the one that ate it.
fn paint_stream(edit plate: Plate, edit brush: Brush, host: Disc) {
  turn = host.turn.rotate(polar(1.0, brush.between(0.9, 1.3)))
  orbit = Disc { center: host.to_plate(point(-0.1, 0.0)), radius: 0.8, squash: 0.55, turn }
  for step in 0..150 {
    share = F64(step) / 150.0
    center = orbit.to_plate(polar(1.0 - 0.25 * share, share * tau * 1.2 - 1.5))
    plate.glow(center + brush.scatter(0.008), 0.05, old_stars * (0.021 * (share * pi).sin()))
  }

  plate.mark(:stream, orbit.to_plate(polar(0.85, 0.6 * tau * 1.2 - 1.5)), 0.14)
}

// A yellow heart, a dark gap, and a ring of blue stars.
pub fn paint_ring_galaxy(edit plate: Plate, edit brush: Brush) {
  disc = brush.disc(brush.scatter(0.03), 0.58, brush.between(0.65, 0.95))
  clumps = brush.clouds(0.16, 4)
  plate.wash(disc.center, 0.9, at => {
    own = disc.from_plate(at)
    distance = own.length()
    lumpiness = clumps.at(own)
    ring = bell(distance - 0.92 + 0.1 * lumpiness, 0.15) * (0.42 + 0.42 * lumpiness)
    old_stars * (3.4 * (-distance / 0.115).exp()) + young_stars * ring
  })

  for _ in 0..260 {
    center = disc.to_plate(polar(0.93, brush.angle()) + brush.scatter(0.07))
    plate.glow(center, brush.between(0.004, 0.008), young_stars * (0.15 + 0.7 * brush.rarely(3)))
  }

  plate.galaxy = Disc { ..disc, radius: 0.7 }
  plate.mark(:ring, disc.center, 0.68)
  paint_nursery(edit plate, edit brush, disc.to_plate(polar(0.92, brush.angle())))
}

// Two spirals in a slow crash, each flinging out a tail.
pub fn paint_collision(edit plate: Plate, edit brush: Brush) {
  heading = brush.between(-0.5, 0.5)
  for side in [0.0, pi] {
    disc = brush.disc(polar(0.22, heading + side), brush.between(0.33, 0.42), 0.7)
    spiral = Spiral { disc, winding: brush.between(2.0, 3.0), brightness: 1.15 }
    paint_disc(edit plate, edit brush, spiral)
    tail_middle = paint_tail(edit plate, edit brush, heading + side)
    if side == 0.0 {
      plate.mark(:dust_lanes, spiral.on_arm(0.4, 0.3), 0.08)
      plate.mark(:tails, tail_middle, 0.16)
    }
  }

  plate.galaxy = Disc {
    center: point(0.0, 0.0),
    radius: 0.62,
    squash: 0.6,
    turn: polar(1.0, heading),
  }

  paint_nursery(edit plate, edit brush, polar(0.1, heading + pi / 2.0))
}

// Returns a point that's well along the tail.
fn paint_tail(edit plate: Plate, edit brush: Brush, heading: F64) -> Point {
  curl = brush.between(1.0, 1.5)
  for step in 0..140 {
    share = F64(step) / 140.0
    center = along_tail(heading, curl, share) + brush.scatter(0.012)
    plate.glow(center, 0.03 + 0.05 * share, young_stars * (0.021 * (1.0 - 0.8 * share)))
    if brush.chance(0.3) {
      plate.glow(center + brush.scatter(0.02), 0.005, young_stars * 0.25)
    }
  }

  along_tail(heading, curl, 0.55)
}

fn along_tail(heading: F64, curl: F64, share: F64) -> Point {
  polar(0.36 + 0.8 * share, heading - 0.9 + curl * share.sqrt())
}
