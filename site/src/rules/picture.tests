import ./sky { Place }
import ./target { Kind }

// Its body takes 3,600 of light, its arms 16,900 and its companion 160,000.
const smudge = Target {
  name: "The Teacup",
  number: "41",
  kind: :spiral,
  is_famous: false,
  unlocked_by: 0,
  place: Place { best_day: 0.0, declination: 0.0 },
  faintness: 100,
  rarity: 200,
  features: [:body, :arms, :companion],
  seed: 1,
}

test "a feature is confirmed by the very exposure that brings it to five sigma, and by no other" {
  var picture = Picture(smudge)
  expect picture.expose(3_599) == [] and picture.sigma_tenths(:body) == 49
  expect picture.expose(1) == [:body] and picture.sigma_tenths(:body) == 50
  expect picture.expose(1) == [] and picture.earnings() == 20
  expect picture.expose(1_000_000) == [:arms, :companion] and picture.earnings() == 20 + 70 + 240
  expect picture.is_complete() and picture.minutes == 120
}

test "a smudge gives away nothing until it's identified, and then hints at two sigma" {
  var picture = Picture(smudge)
  _ = picture.expose(3_599)
  expect picture.sigma_tenths(:arms) == 23
  expect picture.title() == "Smudge 41" and not picture.is_suspected(:arms)
  _ = picture.expose(1)
  expect picture.title() == "The Teacup" and picture.is_suspected(:arms)
  _ = picture.expose(25_599 - 3_600)
  expect not picture.is_suspected(:companion)
  _ = picture.expose(1)
  expect picture.is_suspected(:companion)
}

test "each edition sells once, whenever it's taken to market" {
  var picture = Picture(smudge)
  _ = picture.expose(9_999)
  expect picture.sell_prints() == 0
  _ = picture.expose(1)
  expect picture.sell_prints() == 24
  expect picture.sell_prints() == 0
  _ = picture.expose(150_000)
  expect picture.sell_prints() == 48 + 96
}

test "every kind of target pays the bounties and the prices that the game was paced for" {
  target = Target { ..smudge, rarity: 150 }
  expect Feature.all.map(it => target.bounty(it))
    == [15, 37, 52, 52, 60, 225, 90, 90, 75, 90, 105, 210, 270, 180, 600, 330, 270, 390, 390]
  expect Kind.all.map(kind => Target { ..target, kind }.price(:museum))
    == [288, 288, 216, 120, 336, 384, 240, 24, 312, 240, 312]
}
