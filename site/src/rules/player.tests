// A simulated player, for tests that need a game that's well under way.
import ./game { Game, TargetId }
import ./gear { Model }
import ./target { Edition }

// What a slot is worth to a player who goes for whatever will pay soonest.
fn promise_of(game: Game, id: TargetId, slot: Int) -> F64 {
  picture = game.pictures[id]
  target = picture.target
  goals = target.features.map(it => (target.light_for(it.clarity), target.bounty(it)))
    + Edition.all.map(it => (target.light_for(it.clarity), target.price(it)))
  rates = goals
    .filter(((light, _)) => light > picture.light)
    .map(((light, pay)) => F64(pay) / F64(light - picture.light))
  (rates.max() else 0.0) * F64(game.forecast(id, slot))
}

pub fn play_greedy_night(edit game: Game) {
  while not game.is_dawn() {
    slot = game.slots_passed
    charted = List.filled_by(18, id => id).filter(id => game.is_charted(id))
    if charted.max_by(id => promise_of(game, id, slot)) is some(id) { game.book(id, slot) }
    game.pass_slot()
  }

  for id in 0..18 { game.sell_prints(id) }
  for model in Model.all.sorted_by(model => model.price) { game.buy(model) }
  game.begin_next_night()
}
