// A star that explodes in another galaxy, and shines for three clear nights.
import json { Json }
import ./calendar { Night, slot_minutes }
import ./gear { Gear }
import ./light
import ./picture { Picture }
import ./target { Rarity, Target, confidence }

// One is due on each night whose number is a multiple of this.
pub const nights_apart = 4

pub const shining_nights = 3

// A host is up for at least this many slots on each of those nights.
const fewest_slots_up = 6

// A light curve takes this long on each of them.
pub const curve_minutes = 60

// How much the light of each of its nights counts for, in twelfths. Those leave nothing to round,
// even in a third of the sum.
const weights = [12, 6, 3]

pub table Prize | title: Str           | bounty: Int {
  caught        | "Supernova caught"   | 150
  light_curve   | "Light curve earned" | 75
}

pub Prize is Json

// What the host collected on one of those nights.
pub data Exposure { light: Size = 0, minutes: Size = 0 }
pub Exposure is Json

pub type Supernova {
  // The host's position among the pictures.
  pub readonly host: Size,
  pub readonly rarity: Rarity,
  // The number of the night on which it exploded.
  pub readonly first_night: Size,
  // The counted light at which it reaches 5 sigma, in twelfths.
  pub readonly goal: Size,
  pub readonly exposures: [Exposure; 3] = [Exposure {}; 3],
}
  claim @goal > 0

pub Supernova is Json

pub fn can_host(picture: Picture, nights: [Night; 3]) -> Bool {
  spec is_galaxy = picture.target.kind is not :star_knot | :nursery | :planetary | :remnant
  spec stays_up = every night in nights {
    range_list(0, night.slot_count())
        .count(slot => picture.target.place.is_up_throughout(night, slot))
      >= 6
  }

  claim result == (is_galaxy and picture.is_identified() and stays_up)

  picture.target.kind.is_galaxy
    and picture.is_identified()
    and nights.all(night => picture.target.place.slots_up(night) >= fewest_slots_up)
}

// In twelfths, it's a third of all that the first night would give, half the second and a quarter
// of the third.
pub spec fn goal_for(target: Target, gear: Gear, nights: [Night; 3]) -> Int {
  (
    12 * whole_night(target, gear, nights[0]) + 6 * whole_night(target, gear, nights[1])
      + 3 * whole_night(target, gear, nights[2])
  ) / 3
}

pub spec fn whole_night(target: Target, gear: Gear, night: Night) -> Int {
  light.in_first_slots(target.place, target.kind.glow, gear, night, night.slot_count())
}

pub fn Supernova.new(
  host: Size,
  target: Target,
  gear: Gear,
  first_night: Size,
  nights: [Night; 3],
) -> Supernova {
  require target.place.slots_up(nights[0]) > 0

  // The goal is a third of what all three nights would count for.
  whole = nights.map(night => light.in_night(target.place, target.kind.glow, gear, night))
  goal = (weights[0] * whole[0] + weights[1] * whole[1] + weights[2] * whole[2]) / 3
  Supernova { host, rarity: target.rarity, first_night, goal }
}

pub fn Supernova.shines_on(self, night_number: Int) -> Bool {
  @first_night <= night_number < @first_night + shining_nights
}

// It counts the night that's asked about.
pub fn Supernova.nights_left(self, night_number: Int) -> Int {
  @first_night + shining_nights - night_number
}

fn Supernova.counted_light(self) -> Int {
  weights[0] * @exposures[0].light
    + weights[1] * @exposures[1].light
    + weights[2] * @exposures[2].light
}

// The figure that the player is shown, which is rounded down.
pub fn Supernova.sigma_tenths(self) -> Int {
  // It goes as the square root of the first night's light, half the second's and a quarter of the
  // third's.
  spec twelfths = 12 * @exposures[0].light + 6 * @exposures[1].light + 3 * @exposures[2].light
  claim result >= 0 and result * result * @goal <= 50 * 50 * twelfths
  claim (result + 1) * (result + 1) * @goal > 50 * 50 * twelfths

  (100 * confidence * confidence * @counted_light() / @goal).isqrt()
}

pub fn Supernova.is_caught(self) -> Bool {
  claim result == (@sigma_tenths() >= 50)

  @counted_light() >= @goal
}

// The least light that its host would have to collect on some night, for it to be caught.
pub fn Supernova.light_to_catch(self, night_number: Int) -> Size {
  require @shines_on(night_number)

  max(@goal - @counted_light(), 0).ceil_div(weights[night_number - @first_night])
}

pub fn Exposure.has_hour(self) -> Bool { @minutes >= curve_minutes }

pub fn Supernova.has_won(self, prize: Prize) -> Bool {
  spec has_hours = every exposure in @exposures { exposure.minutes >= 60 }
  claim result == (@sigma_tenths() >= 50 and (prize == :caught or has_hours))

  match prize {
    :caught => @is_caught()
    :light_curve => @is_caught() and @exposures.all(exposure => exposure.has_hour())
  }
}

pub fn Supernova.bounty(self, prize: Prize) -> Int {
  claim result == (if prize == :caught { 150 } else { 75 }) * @rarity / 100

  prize.bounty * @rarity / 100
}

pub fn Supernova.earnings(self) -> Int {
  Prize.all.sum(prize => if @has_won(prize) { @bounty(prize) } else { 0 })
}

// It's what it was, but for some more light and minutes on one night, if it shines on that night.
pub spec fn Supernova.has_gained(
  self,
  was: Supernova,
  night_number: Int,
  light: Int,
  minutes: Int,
) -> Bool {
  (@host, @rarity, @first_night, @goal) == (was.host, was.rarity, was.first_night, was.goal)
    and every age in 0..3 {
      (now, then) = (@exposures[age], was.exposures[age])
      if @first_night + age == night_number {
        now.light == then.light + light and now.minutes == then.minutes + minutes
      } else {
        now == then
      }
    }
}

// Counts a slot's exposure of its host, and returns the prizes that it has just won.
pub fn Supernova.expose(edit self, night_number: Int, gained: Size) -> List<Prize> {
  require @shines_on(night_number)

  claim @has_gained(old self, night_number, gained, 30)
  claim every prize: Prize {
    result.count(it => it == prize)
      == if @has_won(prize) and not (old self).has_won(prize) { 1 } else { 0 }
  }

  claim every prize: Prize { @has_won(prize) or not (old self).has_won(prize) }
  claim @earnings() == (old self).earnings() + result.sum(prize => @bounty(prize))

  before = copy self
  edit exposure = @exposures[night_number - @first_night]
  exposure.light += gained
  exposure.minutes += slot_minutes
  Prize.all.filter(prize => @has_won(prize) and not before.has_won(prize))
}
