// How much light a half hour is worth. Light is counted after allowing for the noise that came
// with it, as the square of signal over noise, so that exposures from any night and any telescope
// simply add up.
import ./calendar { Night, slot_minutes }
import ./gear { Gear, Model }
import ./moon
import ./sky { Direction, Place }

const full_moon_glare = 300

pub type Percent = Int where 1 <= it <= 100

// The noise that the Moon adds, on the scale of a camera's or a site's.
type Glare = Int where 0 <= it <= full_moon_glare

// Glowing gas shines in a few pure colors, which a filter can pick out from most of the moonlight.
pub type Glow = starlight | gas

pub fn in_slot(place: Place, glow: Glow, gear: Gear, night: Night, slot: Int) -> Size {
  claim (result > 0) == place.is_up_throughout(night, slot)
  claim result <= at_best(gear)

  if not place.is_up_throughout(night, slot) { return 0 }
  middle = F64(night.start_of(slot) + slot_minutes / 2)
  direction = place.direction(night, middle)
  glare = moon_glare(direction, night, middle)
  collected(gear, clearness(direction), if glow == :gas { glare / 4 } else { glare })
}

pub spec fn in_first_slots(place: Place, glow: Glow, gear: Gear, night: Night, count: Int) -> Int {
  opaque

  range_list(0, count).sum(slot => in_slot(place, glow, gear, night, slot))
}

// What every slot of a night would give.
pub fn in_night(place: Place, glow: Glow, gear: Gear, night: Night) -> Size {
  claim result == in_first_slots(place, glow, gear, night, night.slot_count())
  claim result
    >= range_list(0, night.slot_count()).count(slot => place.is_up_throughout(night, slot))

  var total: Size = 0
  for slot in 0..night.slot_count() { total += in_slot(place, glow, gear, night, slot) }
  total
}

// What the gear collects from straight overhead, when there's no moon.
pub fn at_best(gear: Gear) -> Size { collected(gear, 100, 0) }

fn collected(gear: Gear, clearness: Percent, glare: Glare) -> Size {
  claim result > 0

  gear.area() * clearness * 100 / (gear.noise() + glare)
}

// Money is never wasted. After any upgrade, every half hour that gave light gives more, however low
// the target and however bright the Moon.
pub proof fn upgrades_add_light(
  gear: Gear,
  model: Model,
  place: Place,
  glow: Glow,
  night: Night,
  slot: Int,
) {
  require gear.is_next(model)

  spec better = gear.upgraded(model)
  claim at_best(better) > at_best(gear)
  claim every clearness: Percent {
    every glare: Glare {
      collected(better, clearness, glare) > collected(gear, clearness, glare)
    }
  }
}

// Low in the sky, light comes through more air.
fn clearness(direction: Direction) -> Percent {
  extra_air = 1.0 / max(direction.up, 0.01) - 1.0
  (100.0 * (-0.35 * extra_air).exp()).round().to_int_clamped(1, 100)
}

// The Moon is worst when it's full, high and close by.
fn moon_glare(toward: Direction, night: Night, minute: F64) -> Glare {
  moon_at = moon.place(night).direction(night, minute)
  fullness = (F64(moon.percent_lit(night)) / 100.0).powi(2)
  closeness = 0.35 + 0.65 * toward.nearness(moon_at).powi(3)
  glare = F64(full_moon_glare) * fullness * max(moon_at.up, 0.0).sqrt() * closeness
  glare.round().to_int_clamped(0, full_moon_glare)
}

// Clarity is signal over noise, in tenths. `faintness` is the light that a clarity of 1 takes.
pub fn clarity_tenths(light: Size, faintness: Size) -> Int {
  require faintness > 0

  (100 * light / faintness).isqrt()
}

// The light that it takes to reach a clarity.
pub fn needed_for(clarity: Int, faintness: Int) -> Int { faintness * clarity * clarity }

// Doubling the clarity takes four times the light, and no less will do.
pub proof fn doubling_takes_four_times(light: Size, faintness: Size, clarity: Size) {
  require faintness > 0
  claim (clarity_tenths(light, faintness) >= 10 * clarity)
    == (light >= needed_for(clarity, faintness))
  claim needed_for(2 * clarity, faintness) == 4 * needed_for(clarity, faintness)
}
