// On these December nights the Moon is new and then full. Slot 12 begins at midnight.
const moonless = Night { day: 335 }
const moonlit = Night { day: 350 }
const high = Place { best_day: 343.0, declination: 35.0 }

test "a high target under a dark sky gives nearly all that the gear can collect" {
  // The area is 15 × 15, and the noise is 60 + 60.
  expect at_best(Gear {}) == 225 * 10_000 / 120
  expect in_slot(high, :starlight, Gear {}, moonless, 12) == 225 * 99 * 100 / 120
}

test "each upgrade gathers light faster by its area or its noise, up to the best gear" {
  var gear = Gear {}, lights = List<Int>()
  for model in Model.all.sorted_by(model => model.price) {
    if not gear.is_next(model) { continue }
    gear = gear.upgraded(model)
    lights.push(in_slot(high, :starlight, gear, moonless, 12))
  }

  // These are the mirror's width squared, and the camera's noise plus the site's.
  ratings = [
    (225, 90), (400, 90), (400, 55), (900, 55), (900, 37),
    (900, 18), (2_025, 18), (2_025, 10), (4_900, 10), (10_000, 10),
  ]
  expect lights == ratings.map(((area, noise)) => area * 99 * 100 / noise)
}

test "a target 30 degrees up is seen through twice the air, and gives 70 percent" {
  low = Place { best_day: 338.8, declination: -15.0 }
  expect in_slot(low, :starlight, Gear {}, moonless, 12) == 225 * 70 * 100 / 120
}

test "a target that has set gives nothing" {
  expect in_slot(Place { best_day: 160.0, declination: 10.0 }, :gas, Gear {}, moonless, 12) == 0
}

test "a full moon drowns a galaxy, and only dims glowing gas" {
  expect (moon.percent_lit(moonless), moon.percent_lit(moonlit)) == (0, 100)
  dark = in_slot(high, :starlight, Gear {}, moonless, 12)
  expect in_slot(high, :starlight, Gear {}, moonlit, 12) < dark / 3
  expect dark / 2 < in_slot(high, :gas, Gear {}, moonlit, 12) < dark
}

test "a moon that's below the horizon costs nothing" {
  last_quarter = Night { day: 357 }
  expect in_slot(high, :starlight, Gear {}, last_quarter, 2)
    == in_slot(high, :gas, Gear {}, last_quarter, 2)
  expect in_slot(high, :starlight, Gear {}, last_quarter, 18)
    < in_slot(high, :gas, Gear {}, last_quarter, 18)
}

expect [0, 500, 2_000, 8_000, 7_999].map(light => clarity_tenths(light, 500)) == [0, 10, 20, 40, 39]

// Round the horizon from the west, at some height.
fn toward(degrees_round: F64, up: F64) -> Direction {
  (angle, out) = (degrees_round.to_radians(), (1.0 - up * up).sqrt())
  Direction { west: out * angle.cos(), south: out * angle.sin(), up }
}

test "moonlight costs most beside the Moon, and less with every step away from it" {
  // At midnight this full moon is due south and 68 degrees up, so its glare is 300 × 0.96.
  moon_at = moon.place(moonlit).direction(moonlit, 0.0)
  expect moon_glare(moon_at, moonlit, 0.0) == 289

  // These go down to the southern horizon, and then round it to the north.
  away = [
    toward(90.0, 0.7), toward(90.0, 0.3), toward(90.0, 0.0), toward(0.0, 0.0), toward(-90.0, 0.0),
  ]
  glares = [289] + away.map(direction => Int(moon_glare(direction, moonlit, 0.0)))
  for at in 1..glares.size { expect glares[at] < glares[at - 1] }
  expect glares[5] < glares[0] / 2
}

test "of two galaxies that are equally high, the one beside the Moon gets less light" {
  // At 21:15 the full moon is in the east. The second place is its mirror image, in the west.
  near = moon.place(moonlit)
  far = Place { ..near, best_day: 350.0 - (near.best_day - 350.0) - 2.0 * 165.0 * 365.0 / 1440.0 }
  expect far.direction(moonlit, -165.0).up.is_near(near.direction(moonlit, -165.0).up, 1e-9)
  expect in_slot(near, :starlight, Gear {}, moonlit, 6) * 5
    < in_slot(far, :starlight, Gear {}, moonlit, 6) * 4
}

fn glare_beside_moon(night: Night, minute: F64) -> Int {
  moon_glare(moon.place(night).direction(night, minute), night, minute)
}

test "moonlight costs more as the Moon climbs, and as it fills" {
  climbing = [-600.0, -420.0, -300.0, -150.0, 0.0].map(minute => glare_beside_moon(moonlit, minute))

  // Each of these is at the minute when that night's Moon is due south.
  filling = [335, 340, 343, 346, 350].map(day => {
    night = Night { day }
    glare_beside_moon(night, (moon.phase(night) - 0.5) * 1440.0)
  })

  for glares in [climbing, filling] {
    expect glares[0] == 0
    for at in 1..glares.size { expect glares[at] > glares[at - 1] }
  }
}

// The rest is a plain model, by the textbook's spherical trigonometry. It takes only the Moon's
// place and phase from the game.
fn hour_angle(place: Place, day: Int, minute: Int) -> F64 {
  ((F64(day) - place.best_day) * 360.0 / 365.0 + F64(minute) / 4.0).to_radians()
}

fn cosine_between(declination: F64, other: F64, apart: F64) -> F64 {
  (a, b) = (declination.to_radians(), other.to_radians())
  a.sin() * b.sin() + a.cos() * b.cos() * apart.cos()
}

// The sine of the altitude. The zenith has a declination of 45 degrees, and an hour angle of 0.
fn height(place: Place, day: Int, minute: Int) -> F64 {
  cosine_between(place.declination, 45.0, hour_angle(place, day, minute))
}

fn plain_light(place: Place, glow: Glow, gear: Gear, night: Night, slot: Int) -> Int {
  (day, start) = (night.day, 30 * slot - 15 * night.slot_count())
  for minute in start..=start + 30 {
    if height(place, day, minute) <= 0.0 { return 0 }
  }

  (middle, moon_at) = (start + 15, moon.place(night))
  air_mass = 1.0 / height(place, day, middle)
  percent = (100.0 * (0.35 - 0.35 * air_mass).exp()).round().to_int_clamped(1, 100)
  apart = hour_angle(place, day, middle) - hour_angle(moon_at, day, middle)
  nearness = 0.5 + 0.5 * cosine_between(place.declination, moon_at.declination, apart)
  lit = F64(moon.percent_lit(night)) / 100.0
  beside = 300.0 * lit * lit * max(height(moon_at, day, middle), 0.0).sqrt()
  glare = (beside * (0.35 + 0.65 * nearness.powi(3))).round().to_int_clamped(0, 1_000)
  noise = gear.camera.rating + gear.site.rating + if glow == :gas { glare / 4 } else { glare }
  gear.mirror.rating * gear.mirror.rating * percent * 100 / noise
}

type BestDay = Int where 0 <= it < 365
type Declination = Int where -40 <= it <= 80

test "every half hour gives what a plain model says" (
  best_day: BestDay,
  declination: Declination,
  glow: Glow,
  gear: Gear,
  day: u16,
) {
  // The fraction keeps a place from rising on the very minute, where rounding would decide.
  place = Place { best_day: F64(best_day) + 0.137, declination: F64(declination) }
  for later in 0..365 by 17 {
    night = Night { day: Int(day) + later }
    for slot in 0..night.slot_count() {
      expect in_slot(place, glow, gear, night, slot) == plain_light(place, glow, gear, night, slot)
    }
  }
}
