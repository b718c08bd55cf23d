// Where things are in the sky, as seen from 45 degrees north.
import json { Json }
import math { tau }
import ./calendar { Night, days_in_year, slot_minutes }

const latitude = 45.0
const minutes_in_day = 1440.0

// A fixed place among the stars. It's due south at midnight on `best_day` of the year, and its
// declination is in degrees.
pub data Place { best_day: F64, declination: F64 }
pub Place is Json

// A direction from the telescope, as a vector of length 1.
pub data Direction { west: F64, south: F64, up: F64 }

pub fn Place.direction(self, night: Night, minute: F64) -> Direction {
  turns = (F64(night.day) - @best_day) / F64(days_in_year) + minute / minutes_in_day
  (hour_angle, tilt, site) = (turns * tau, @declination.to_radians(), latitude.to_radians())
  outward = tilt.cos() * hour_angle.cos()
  Direction {
    west: tilt.cos() * hour_angle.sin(),
    south: site.sin() * outward - site.cos() * tilt.sin(),
    up: site.cos() * outward + site.sin() * tilt.sin(),
  }
}

// In degrees above the horizon.
pub fn Direction.altitude(self) -> F64 { @up.clamp(-1.0, 1.0).asin().to_degrees() }

// In degrees west of south.
pub fn Direction.azimuth(self) -> F64 { @west.atan2(@south).to_degrees() }

// From 0 for opposite directions to 1 for the same one.
pub fn Direction.nearness(self, other: Direction) -> F64 {
  (1.0 + @west * other.west + @south * other.south + @up * other.up) / 2.0
}

pub fn Place.is_above_horizon(self, night: Night, minute: Int) -> Bool {
  @direction(night, F64(minute)).up > 0.0
}

// A slot is of use only if the place is up for the whole of it.
pub fn Place.is_up_throughout(self, night: Night, slot: Int) -> Bool {
  claim result == every minute in night.start_of(slot)..=night.start_of(slot) + slot_minutes {
    @is_above_horizon(night, minute)
  }

  start = night.start_of(slot)
  for minute in start..=start + slot_minutes {
    if not @is_above_horizon(night, minute) { return false }
  }

  true
}

pub fn Place.slots_up(self, night: Night) -> Int {
  claim result == range_list(0, night.slot_count()).count(slot => @is_up_throughout(night, slot))

  var count = 0
  for slot in 0..night.slot_count() {
    if @is_up_throughout(night, slot) { count += 1 }
  }

  count
}
