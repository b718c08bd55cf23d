// The Moon's phase and place. Both are held still for the length of a night.
import math { tau }
import ./calendar { Night, days_in_year }
import ./sky { Place }

const days_in_cycle = 29.53
const first_new_moon = 10.0
const spring_equinox = 79.0
const ecliptic_tilt = 23.4

// From 0 at new moon, through 0.5 at full, to 1.
pub fn phase(night: Night) -> F64 {
  ((F64(night.day) - first_new_moon) / days_in_cycle).floor_mod(1.0)
}

pub fn percent_lit(night: Night) -> Int {
  (50.0 - 50.0 * (phase(night) * tau).cos()).round().to_int_clamped(0, 100)
}

// A full moon is opposite the Sun, so it's due south at midnight.
pub fn place(night: Night) -> Place {
  (day, year) = (F64(night.day), F64(days_in_year))
  turns_from_equinox = (day - spring_equinox) / year + phase(night)
  Place {
    best_day: day + (phase(night) - 0.5) * year,
    declination: ecliptic_tilt * (turns_from_equinox * tau).sin(),
  }
}

pub fn phase_name(night: Night) -> Str { name_of(percent_lit(night), phase(night) < 0.5) }

table name_of(percent_lit: Int, is_waxing: Bool) -> Str {
  ..4  | _     => "New moon"
  97.. | _     => "Full moon"
  ..40 | true  => "Waxing crescent"
  ..40 | false => "Waning crescent"
  ..61 | true  => "First quarter"
  ..61 | false => "Last quarter"
  _    | true  => "Waxing gibbous"
  _    | false => "Waning gibbous"
}

test "the Moon waxes and wanes over a month" {
  names = [10, 14, 17, 21, 25, 29, 32, 36].map(day => Text(phase_name(Night { day })))
  expect names == [
    "New moon", "Waxing crescent", "First quarter", "Waxing gibbous",
    "Full moon", "Waning gibbous", "Last quarter", "Waning crescent",
  ]
}

test "a first quarter is up in the evening, a last quarter by dawn, and a full moon all night" {
  is_up = [17, 25, 32].map(day => {
    night = Night { day }
    (place(night).is_above_horizon(night, -240), place(night).is_above_horizon(night, 240))
  })

  expect is_up == [(true, false), (true, true), (false, true)]
}

test "a full moon rides high in December and low in June, opposite the Sun" {
  (december, june) = (Night { day: 350 }, Night { day: 172 })
  expect percent_lit(december) == 100 and percent_lit(june) == 100
  expect place(december).direction(december, 0.0).altitude().is_near(45.0 + 23.4, 0.5)
  expect place(june).direction(june, 0.0).altitude().is_near(45.0 - 23.4, 0.5)
}

test "the Moon keeps its cycle of 29.53 days for a century" {
  // The first new moon is on day 10, and 1,200 cycles take 35,436 days.
  expect [0, 5, 10, 15].map(later => percent_lit(Night { day: 35_446 + later })) == [0, 26, 76, 100]
}
