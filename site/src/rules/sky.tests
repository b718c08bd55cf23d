const on_equator = Place { best_day: 354.0, declination: 0.0 }

// This night runs from 18:00 to 06:00.
const midwinter = Night { day: 354 }

test "on its best day a place is due south at midnight, at 45 degrees plus its declination" (
  declination: i8,
) {
  degrees = F64(declination % 40)
  direction = Place { ..on_equator, declination: degrees }.direction(midwinter, 0.0)
  expect direction.azimuth().is_near(0.0, 0.001)
  expect direction.altitude().is_near(45.0 + degrees, 0.001)
}

test "a place on the equator rises due east, and sets due west twelve hours later" {
  for (minute, azimuth) in [(-360.0, -90.0), (360.0, 90.0)] {
    direction = on_equator.direction(midwinter, minute)
    expect direction.altitude().is_near(0.0, 0.001) and direction.azimuth().is_near(azimuth, 0.001)
  }
}

test "the stars rise two hours earlier each month, and return after a year" {
  expect on_equator.direction(Night { day: 384 }, -118.0).azimuth().is_near(0.0, 0.5)
  expect on_equator.direction(Night { day: 354 + 365 }, 0.0).azimuth().is_near(0.0, 0.001)
  expect not on_equator.is_above_horizon(Night { day: 354 + 182 }, 0)
}

// At 20 degrees south a place is up for 4 hours 35 minutes on each side of midnight, by
// acos(tan 45 tan 20). So it rises in the slot from 19:00, and sets in the one from 04:30.
test "a slot in which a place rises or sets doesn't count" {
  southern = Place { ..on_equator, declination: -20.0 }
  for slot in 0..24 {
    expect southern.is_up_throughout(midwinter, slot) == (3 <= slot < 21)
  }
}
