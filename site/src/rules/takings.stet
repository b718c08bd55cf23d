// What the player can expect from tonight's bookings, by dawn.
import ./game { Game, TargetId }
import ./picture { Picture }
import ./planning
import ./pursuit
import ./target { Edition }

// The figure on a target's row. It has none unless one of its half hours is still to come.
pub fn of_row(game: Game, id: TargetId) -> Int? {
  if planning.slots_of(game, id).is_empty() { return none }
  from_picture(game.pictures[id], planning.light_by_dawn(game, id)) + from_supernova(game, id)
}

pub fn total(game: Game) -> Int? {
  if not planning.has_work_left(game) { return none }
  planning.rows(game).sum(id => of_row(game, id) else 0)
}

// A feature that isn't listed yet would give a smudge away, and so would the price of its prints.
// Those are left out, and come as a surprise.
fn from_picture(picture: Picture, light_by_dawn: Size) -> Int {
  target = picture.target
  bounties = target.features.sum(feature => {
    is_due = picture.light < target.light_for(feature.clarity) <= light_by_dawn
    if is_due and picture.is_listed(feature) { target.bounty(feature) } else { 0 }
  })

  prints = Edition.all.sum(edition => {
    is_due = picture.light < target.light_for(edition.clarity) <= light_by_dawn
    if is_due and picture.is_identified() { target.price(edition) } else { 0 }
  })

  bounties + prints
}

fn from_supernova(game: Game, id: TargetId) -> Int {
  star = game.shining() else return 0
  if star.host == id { pursuit.by_dawn(game, star).earnings() - star.earnings() } else { 0 }
}
