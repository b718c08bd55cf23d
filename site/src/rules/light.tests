// On these December nights the Moon is new and then full. Slot 12 begins at midnight.
const moonless = Night { day: 335 }
const moonlit = Night { day: 350 }
const high = Place { best_day: 343.0, declination: 35.0 }

test "a high target under a dark sky gives nearly all that the gear can collect" {
  // The area is 15 × 15, and the noise is 60 + 60.
  expect at_best(Gear {}) == 225 * 10_000 / 120
  expect in_slot(high, :starlight, Gear {}, moonless, 12) == 225 * 99 * 100 / 120
}

test "each upgrade gathers light faster by its area or its noise, up to the best gear" {
  var gear = Gear {}, lights = List<Int>()
  for model in Model.all.sorted_by(model => model.price) {
    if not gear.is_next(model) { continue }
    gear = gear.upgraded(model)
    lights.push(in_slot(high, :starlight, gear, moonless, 12))
  }

  // These are the mirror's width squared, and the camera's noise plus the site's.
  ratings = [
    (225, 90), (400, 90), (400, 55), (900, 55), (900, 37),
    (900, 18), (2_025, 18), (2_025, 10), (4_900, 10),
  ]
  expect lights == ratings.map(((area, noise)) => area * 99 * 100 / noise)
}

test "a target 30 degrees up is seen through twice the air, and gives 70 percent" {
  low = Place { best_day: 338.8, declination: -15.0 }
  expect in_slot(low, :starlight, Gear {}, moonless, 12) == 225 * 70 * 100 / 120
}

test "a target that has set gives nothing" {
  expect in_slot(Place { best_day: 160.0, declination: 10.0 }, :gas, Gear {}, moonless, 12) == 0
}

test "a full moon drowns a galaxy, and only dims glowing gas" {
  expect (moon.percent_lit(moonless), moon.percent_lit(moonlit)) == (0, 100)
  dark = in_slot(high, :starlight, Gear {}, moonless, 12)
  expect in_slot(high, :starlight, Gear {}, moonlit, 12) < dark / 3
  expect dark / 2 < in_slot(high, :gas, Gear {}, moonlit, 12) < dark
}

test "a moon that's below the horizon costs nothing" {
  last_quarter = Night { day: 357 }
  expect in_slot(high, :starlight, Gear {}, last_quarter, 2)
    == in_slot(high, :gas, Gear {}, last_quarter, 2)
  expect in_slot(high, :starlight, Gear {}, last_quarter, 18)
    < in_slot(high, :gas, Gear {}, last_quarter, 18)
}

expect [0, 500, 2_000, 8_000, 7_999].map(light => clarity_tenths(light, 500)) == [0, 10, 20, 40, 39]
