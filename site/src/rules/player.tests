// Ways for a test to play a game without the page, from one night's booking to a simulated player.
import ./game { Game, TargetId }
import ./gear { Model }
import ./planning
import ./target { Edition }

pub fn finish_night(edit game: Game) {
  while not game.is_dawn() { game.pass_slot() }
}

// Gives a target some of tonight's slots, and lets the night run to dawn.
pub fn observe(edit game: Game, id: TargetId, from: Int = 0, to: Int = 24) {
  for slot in from..to { game.book(id, slot) }
  finish_night(edit game)
}

// Presses + on the supernova's host some times, and lets the night run to dawn.
pub fn chase(edit game: Game, hours: Int) {
  host = game.shining()?.host else panic("no supernova is shining")
  for _ in 0..hours { planning.add_hour(edit game, host) }
  finish_night(edit game)
}

pub fn sleep_until(edit game: Game, night_number: Int) {
  while game.night_number < night_number { game.begin_next_night() }
}

// What a slot is worth to a player who goes for whatever will pay soonest.
fn promise_of(game: Game, id: TargetId, slot: Int) -> F64 {
  picture = game.pictures[id]
  target = picture.target
  goals = target.features.map(it => (target.light_for(it.clarity), target.bounty(it)))
    + Edition.all.map(it => (target.light_for(it.clarity), target.price(it)))
  rates = goals
    .filter(((light, _)) => light > picture.light)
    .map(((light, pay)) => F64(pay) / F64(light - picture.light))
  (rates.max() else 0.0) * F64(game.forecast(id, slot))
}

pub fn play_greedy_night(edit game: Game) {
  while not game.is_dawn() {
    slot = game.slots_passed
    charted = List.filled_by(18, id => id).filter(id => game.is_charted(id))
    if charted.max_by(id => promise_of(game, id, slot)) is some(id) { game.book(id, slot) }
    game.pass_slot()
  }

  for id in 0..18 { game.sell_prints(id) }
  for model in Model.all.sorted_by(model => model.price) { game.buy(model) }
  game.begin_next_night()
}
