// The things in the sky, what's hidden in them, and what they're worth.
import json { Json }
import ./light { Glow, needed_for }
import ./sky { Place }

// A feature is confirmed when its signal is this many times its noise.
pub const confidence = 5

// At this many, there's enough of a hint to say what it might be.
pub const hint_confidence = 2

// `is_galaxy` covers a pair or a cluster of them. `appeal` is how well its prints sell, as a
// percentage.
pub table Kind  | title: Str             | glow: Glow | is_galaxy: Bool | appeal: Int {
  spiral        | "Spiral galaxy"        | :starlight | true            | 120
  barred_spiral | "Barred spiral galaxy" | :starlight | true            | 120
  edge_on       | "Edge-on galaxy"       | :starlight | true            | 90
  elliptical    | "Elliptical galaxy"    | :starlight | true            | 50
  collision     | "Colliding galaxies"   | :starlight | true            | 140
  ring_galaxy   | "Ring galaxy"          | :starlight | true            | 160
  cluster       | "Cluster of galaxies"  | :starlight | true            | 100
  star_knot     | "Chance knot of stars" | :starlight | false           | 10
  nursery       | "Emission nebula"      | :gas       | false           | 130
  planetary     | "Planetary nebula"     | :gas       | false           | 100
  remnant       | "Supernova remnant"    | :gas       | false           | 130
}

pub Kind is Json

// A feature reaches the confidence level when the whole picture reaches `clarity`.
pub table Feature | title: Str                 | clarity: Int | bounty: Int {
  body            | "Main body"                | 6            | 10
  bar             | "Central bar"              | 10           | 25
  arms            | "Spiral arms"              | 13           | 35
  shell           | "Shell of gas"             | 13           | 35
  pillars         | "Pillars of dust"          | 14           | 40
  ring            | "Detached ring"            | 15           | 150
  swarm           | "Swarm of members"         | 15           | 60
  filaments       | "Shock filaments"          | 16           | 60
  dust_lanes      | "Dust lanes"               | 20           | 50
  white_dwarf     | "White dwarf"              | 24           | 60
  young_stars     | "Newborn stars"            | 28           | 70
  jet             | "Black hole's jet"         | 30           | 140
  tails           | "Tidal tails"              | 34           | 180
  companion       | "Faint companion"          | 40           | 120
  arcs            | "Gravitational arcs"       | 44           | 400
  pulsar          | "Pulsar wind"              | 44           | 220
  halo            | "Outer halo"               | 52           | 180
  stream          | "Stream of stars"          | 64           | 260
  ripples         | "Ripples of an old merger" | 64           | 260
}

pub Feature is Json

// Each edition of a print asks for twice the clarity of the last, and pays twice as much.
pub table Edition | title: Str | clarity: Int | price: Int {
  postcard        | "Postcard" | 10           | 10
  poster          | "Poster"   | 20           | 20
  framed          | "Framed"   | 40           | 40
  gallery         | "Gallery"  | 80           | 80
  museum          | "Museum"   | 160          | 160
}

pub Edition is Json

// These limits are far beyond what the catalog makes. They keep a picture's earnings from
// overflowing, whatever a saved game holds.
const most_features = 8

pub type Faintness = Int where 1 <= it <= 1_000_000

// A fainter target is rarer, so all that it pays is scaled by this percentage.
pub type Rarity = Int where 100 <= it <= 10_000

pub data Target {
  name: Text,
  // What a smudge is called until someone knows what it is.
  number: Text,
  kind: Kind,
  // A famous target's name and features are in the atlas from the start.
  is_famous: Bool,
  // How many discoveries it takes before anyone mentions this target.
  unlocked_by: Size,
  place: Place,
  faintness: Faintness,
  rarity: Rarity,
  features: List<Feature>,
  // The picture is painted from this.
  seed: u32,
} where features.size <= most_features and is_ever_fainter(features)

pub Target is Json

// This order also rules out a feature that's listed twice, and so would pay twice.
fn is_ever_fainter(features: [Feature]) -> Bool {
  every later in 0..features.size {
    every earlier in 0..later { features[earlier].clarity < features[later].clarity }
  }
}

pub fn Target.light_for(self, clarity: Int) -> Int { needed_for(clarity, @faintness) }

pub fn Target.bounty(self, feature: Feature) -> Int {
  claim result >= feature.bounty > 0

  feature.bounty * @rarity / 100
}

pub fn Target.price(self, edition: Edition) -> Int {
  // Even the dullest postcard isn't given away.
  claim result > 0

  edition.price * @kind.appeal * @rarity / 10_000
}

// How many times its noise a feature's signal is, in tenths. It's rounded down, so that the figure
// reads 5.0 only once the feature is confirmed.
pub fn Target.sigma_tenths(self, feature: Feature, light: Size) -> Int {
  claim (result >= 10 * confidence) == (light >= @light_for(feature.clarity))

  // At every level, it goes as the square root of the light.
  spec at_five_sigma = @faintness * feature.clarity * feature.clarity
  claim result >= 0 and result * result * at_five_sigma <= 50 * 50 * light
  claim (result + 1) * (result + 1) * at_five_sigma > 50 * 50 * light

  (100 * confidence * confidence * light / @light_for(feature.clarity)).isqrt()
}

expect Edition.all.map(it => (it.clarity, it.price)) == [10, 20, 40, 80, 160].map(it => (it, it))
