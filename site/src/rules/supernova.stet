// A star that explodes in another galaxy, and shines for three clear nights.
import json { Json }
import ./calendar { Night }
import ./gear { Gear }
import ./light
import ./picture { Picture }
import ./target { Target }

// One is due on each night whose number is a multiple of this.
pub const nights_apart = 4

pub const shining_nights = 3

// A host is up for at least this many slots on each of those nights.
const fewest_slots_up = 6

pub type Supernova {
  // The host's position among the pictures.
  pub readonly host: Size,
  // The number of the night on which it exploded.
  pub readonly first_night: Size,
  // The counted light at which it reaches 5 sigma, in twelfths.
  pub readonly goal: Size,
}
  claim @goal > 0

pub Supernova is Json

pub fn can_host(picture: Picture, nights: [Night; 3]) -> Bool {
  spec is_galaxy = picture.target.kind is not :star_knot | :nursery | :planetary | :remnant
  spec stays_up = every night in nights {
    range_list(0, night.slot_count())
        .count(slot => picture.target.place.is_up_throughout(night, slot))
      >= 6
  }

  claim result == (is_galaxy and picture.is_identified() and stays_up)

  picture.target.kind.is_galaxy
    and picture.is_identified()
    and nights.all(night => picture.target.place.slots_up(night) >= fewest_slots_up)
}

pub fn Supernova.new(
  host: Size,
  target: Target,
  gear: Gear,
  first_night: Size,
  nights: [Night; 3],
) -> Supernova {
  require target.place.slots_up(nights[0]) > 0

  // It's a third of the first night's light, half the second's and a quarter of the third's.
  whole = nights.map(night => light.until_dawn(target.place, target.kind.glow, gear, night, 0))
  Supernova { host, first_night, goal: 4 * whole[0] + 2 * whole[1] + whole[2] }
}

pub fn Supernova.shines_on(self, night_number: Int) -> Bool {
  @first_night <= night_number < @first_night + shining_nights
}

// It counts the night that's asked about.
pub fn Supernova.nights_left(self, night_number: Int) -> Int {
  @first_night + shining_nights - night_number
}
