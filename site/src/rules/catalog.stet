// Makes up a sky from a seed. Every sky has the same famous kinds and the same run of ever fainter
// smudges, but which smudge turns out to be what is shuffled.
import random { Rng }
import ./calendar { Night, days_in_year }
import ./sky { Place }
import ./target { Faintness, Feature, Kind, Rarity, Target }

data Opening { best_day: Int, faintness: Faintness, unlocked_by: Size = 0 }

// There's a famous sight for each season.
const famous: List<(Kind, Opening)> = [
  (:spiral, Opening { best_day: 270, faintness: 300 }),
  (:nursery, Opening { best_day: 225, faintness: 260 }),
  (:planetary, Opening { best_day: 345, faintness: 500 }),
  (:edge_on, Opening { best_day: 60, faintness: 900 }),
  (:barred_spiral, Opening { best_day: 135, faintness: 1_400 }),
]

// A smudge is first mentioned at about the time that its season comes round.
const smudges: List<Opening> = [
  Opening { best_day: 245, faintness: 1_500 },
  Opening { best_day: 300, faintness: 2_000 },
  Opening { best_day: 325, faintness: 2_600, unlocked_by: 4 },
  Opening { best_day: 5, faintness: 3_400, unlocked_by: 8 },
  Opening { best_day: 35, faintness: 4_400, unlocked_by: 13 },
  Opening { best_day: 345, faintness: 5_600, unlocked_by: 18 },
  Opening { best_day: 85, faintness: 7_000, unlocked_by: 23 },
  Opening { best_day: 105, faintness: 8_600, unlocked_by: 28 },
  Opening { best_day: 135, faintness: 10_500, unlocked_by: 32 },
  Opening { best_day: 165, faintness: 13_000, unlocked_by: 36 },
  Opening { best_day: 190, faintness: 16_000, unlocked_by: 40 },
  Opening { best_day: 215, faintness: 20_000, unlocked_by: 44 },
  Opening { best_day: 240, faintness: 25_000, unlocked_by: 47 },
]

const smudge_kinds: List<Kind> = [
  :spiral, :barred_spiral, :edge_on, :elliptical, :collision, :ring_galaxy, :cluster,
  :nursery, :planetary, :remnant, :remnant, :star_knot, :star_knot,
]

const namesakes: List<Text> = [
  "Teacup", "Heron", "Lantern", "Moth", "Thimble", "Foxglove", "Kettle", "Otter", "Bramble",
  "Spindle", "Wren", "Ember", "Acorn", "Mitten", "Thistle", "Anchor", "Marigold", "Hare",
  "Fiddle", "Pearl", "Juniper", "Compass", "Magpie", "Clover", "Saffron", "Willow",
]

pub fn targets(seed: u32) -> List<Target> {
  var rng = random.new(seed), kinds = copy smudge_kinds
  rng.shuffle(edit kinds)

  var roster = copy famous
  for at, opening in smudges { roster.push((kinds[at], opening)) }

  var made = List<Target>()
  for at, namesake in rng.sample(namesakes, roster.size) {
    (kind, opening) = roster[at]
    made.push(Target {
      name: "{namesake} {surname(kind)}",
      number: "{11 + at * 5 + rng.below(5)}",
      kind,
      is_famous: at < famous.size,
      unlocked_by: opening.unlocked_by,
      place: place_near(opening.best_day, edit rng),
      faintness: opening.faintness,
      rarity: rarity_of(opening.faintness),
      features: features_of(kind, edit rng),
      seed: u32.wrap(rng.next()),
    })
  }

  made
}

fn place_near(best_day: Int, edit rng: Rng) -> Place {
  Place {
    best_day: F64((best_day + rng.between(-8, 8)).floor_mod(days_in_year)),
    declination: F64(rng.between(-6, 34)),
  }
}

fn rarity_of(faintness: Faintness) -> Rarity { 70 + 2 * faintness.isqrt() }

// Any galaxy but the busiest may have a companion.
fn features_of(kind: Kind, edit rng: Rng) -> List<Feature> {
  var features = usual_features(kind)
  if kind is :spiral | :barred_spiral | :edge_on | :elliptical | :ring_galaxy and rng.chance(0.75) {
    features.push(:companion)
  }

  features.sorted_by(feature => feature.clarity)
}

table usual_features(kind: Kind) -> List<Feature> {
  :spiral        => [:body, :arms, :dust_lanes, :young_stars]
  :barred_spiral => [:body, :bar, :arms, :dust_lanes]
  :edge_on       => [:body, :dust_lanes, :stream]
  :elliptical    => [:body, :jet, :ripples]
  :collision     => [:body, :dust_lanes, :young_stars, :tails]
  :ring_galaxy   => [:body, :ring, :young_stars]
  :cluster       => [:body, :swarm, :arcs]
  :star_knot     => [:body]
  :nursery       => [:body, :pillars, :young_stars, :halo]
  :planetary     => [:body, :shell, :white_dwarf, :halo]
  :remnant       => [:body, :filaments, :pulsar]
}

table surname(kind: Kind) -> Str {
  :collision             => "Pair"
  :cluster               => "Cluster"
  :star_knot             => "Asterism"
  :nursery or :planetary => "Nebula"
  :remnant               => "Veil"
  _                      => "Galaxy"
}

test "every target can be unlocked by what's found in those before it" (seed: u32) {
  var findable = 0
  for target in targets(seed) {
    expect target.unlocked_by <= findable
    findable += target.features.size
  }
}

test "five famous sights come first, and then thirteen ever fainter smudges" (seed: u32) {
  sky = targets(seed)
  expect sky.map(it => it.is_famous) == List.filled(5, true) + List.filled(13, false)
  for at in 5..18 { expect sky[at].faintness > sky[at - 1].faintness }
}

test "every target is up for at least five hours in its season" (seed: u32) {
  for target in targets(seed) {
    night = Night { day: target.place.best_day.to_int_clamped(0, days_in_year) }
    slots = List.filled_by(night.slot_count(), slot => slot)
    expect slots.count(slot => target.place.is_up_throughout(night, slot)) >= 10
  }
}

test "no two targets share a name or a number, and each begins with its body" (seed: u32) {
  sky = targets(seed)
  expect Set.of(sky.map(it => it.name)).size == 18 and Set.of(sky.map(it => it.number)).size == 18
  expect sky.all(it => it.features.first() == Feature.body)
}

test "a seed always gives the same sky, and another seed gives another" {
  expect targets(1) == targets(1)
  expect targets(1).map(it => it.kind) != targets(2).map(it => it.kind)
}
