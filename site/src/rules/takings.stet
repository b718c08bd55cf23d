// What the player can expect from tonight's bookings, by dawn.
import ./game { Game, TargetId }
import ./picture { Picture }
import ./planning
import ./pursuit
import ./supernova { Supernova }
import ./target { Edition, Target }

// The figure on a target's row. It has none unless one of its half hours is still to come.
pub fn of_row(game: Game, id: TargetId) -> Int? {
  claim (result is none)
    == every slot in game.slots_passed..game.bookings.size { game.bookings[slot] != id }
  claim (result else 0) >= 0

  // All that it tells of an unidentified smudge is whether its main body will be confirmed.
  claim if result is some(figure)
      and not game.pictures[id].is_identified()
      and not game.is_host(id) {
    figure == 0 or figure == game.pictures[id].target.bounty(:body)
  }

  // With the light that's booked, the picture and any supernova will cover it.
  claim if result is some(figure) and not game.is_host(id) { is_covered(figure, game, id) }
  claim if result is some(figure) and game.shining() is some(now) and now.host == id {
    every later: Supernova {
      if is_at_dawn(later, now, game) {
        is_covered(figure - (later.earnings() - now.earnings()), game, id)
      }
    }
  }

  if planning.slots_of(game, id).is_empty() { return none }
  (picture, light) = (game.pictures[id], planning.light_by_dawn(game, id))
  from_features(picture, light) + from_prints(picture, light) + from_supernova(game, id)
}

pub fn total(game: Game) -> Int? {
  claim (result is none)
    == every slot in game.slots_passed..game.bookings.size { game.bookings[slot] is none }
  claim (result else 0) == planning.rows(game).sum(id => of_row(game, id) else 0)

  if not planning.has_work_left(game) { return none }
  planning.rows(game).sum(id => of_row(game, id) else 0)
}

// A picture will gain that much by dawn, and no more unless it has a surprise in store.
pub spec fn is_covered(amount: Int, game: Game, id: TargetId) -> Bool {
  picture = game.pictures[id]
  (target, light) =
    (picture.target, picture.light + planning.light_to_come(game, id, game.bookings.size))
  gain = bounties_at(target, light)
    + prices_at(target, light)
    - bounties_at(target, picture.light)
    - prices_at(target, picture.light)
  amount <= gain and if has_no_surprises(picture) { amount == gain }
}

pub spec fn has_no_surprises(picture: Picture) -> Bool {
  picture.is_identified() and picture.target.features.all(it => picture.is_suspected(it))
}

pub spec fn is_at_dawn(later: Supernova, now: Supernova, game: Game) -> Bool {
  later.has_gained(
    now,
    game.night_number,
    planning.light_to_come(game, now.host, game.bookings.size),
    planning.minutes_to_come(game, now.host, game.bookings.size),
  )
}

// The bounties that some light is enough for.
pub spec fn bounties_at(target: Target, light: Int) -> Int {
  opaque

  target.features.sum(it => if light >= target.light_for(it.clarity) {
    target.bounty(it)
  } else {
    0
  })
}

pub spec fn prices_at(target: Target, light: Int) -> Int {
  opaque

  Edition.all.sum(it => if light >= target.light_for(it.clarity) { target.price(it) } else { 0 })
}

// A feature that isn't listed yet would give a smudge away, so it's left to come as a surprise.
fn from_features(picture: Picture, light_by_dawn: Size) -> Int {
  require light_by_dawn >= picture.light

  spec gain =
    bounties_at(picture.target, light_by_dawn) - bounties_at(picture.target, picture.light)
  claim 0 <= result <= gain
  claim if picture.target.features.all(it => picture.is_suspected(it)) { result == gain }
  claim if not picture.is_identified() { result == 0 or result == picture.target.bounty(:body) }

  target = picture.target
  prove target.features.count(it => it == :body) <= 1
  target.features.sum(feature => {
    is_due = picture.light < target.light_for(feature.clarity) <= light_by_dawn
    if is_due and picture.is_listed(feature) { target.bounty(feature) } else { 0 }
  })
}

// A print's price depends on the target's kind, so that would give a smudge away too.
fn from_prints(picture: Picture, light_by_dawn: Size) -> Int {
  require light_by_dawn >= picture.light

  spec gain = prices_at(picture.target, light_by_dawn) - prices_at(picture.target, picture.light)
  claim gain >= 0 and result == if picture.is_identified() { gain } else { 0 }

  if not picture.is_identified() { return 0 }
  target = picture.target
  Edition.all.sum(edition => {
    is_due = picture.light < target.light_for(edition.clarity) <= light_by_dawn
    if is_due { target.price(edition) } else { 0 }
  })
}

fn from_supernova(game: Game, id: TargetId) -> Int {
  claim result >= 0 and (game.is_host(id) or result == 0)
  claim if game.shining() is some(now) and now.host == id {
    every later: Supernova {
      if is_at_dawn(later, now, game) { result == later.earnings() - now.earnings() }
    }
  }

  star = game.shining_in(id) else return 0
  pursuit.by_dawn(game, star).earnings() - star.earnings()
}
