import ./games { after_chasing }
import ./player { chase, finish_night, sleep_until }

fn shining(game: Game) -> Supernova { game.shining() else panic("no supernova is shining") }

// `hours` go to the host on each of its nights, and `others` to other targets on the last.
data Situation { seed: u32, skipped: u8, age: u8, hours: [u8; 3], others: List<u8>, passed: u8 }

// A game that's partway through one of a supernova's nights.
fn Situation.game(self) -> Game {
  var game = Game(@seed)
  sleep_until(edit game, 4 + @skipped % 12 * 4)
  for age in 0..@age % 3 {
    chase(edit game, @hours[age] % 4)
    game.begin_next_night()
  }

  for id in @others { planning.add_hour(edit game, id % 7) }
  for _ in 0..@hours[2] % 4 { planning.add_hour(edit game, shining(game).host) }
  for _ in 0..@passed % 25 { game.pass_slot() }
  game
}

test "what's promised by dawn is what arrives" (situation: Situation) {
  var game = situation.game()
  promised = by_dawn(game, shining(game))
  finish_night(edit game)
  expect shining(game) == promised
}

// Whether the best few of tonight's remaining half hours, and no others, would catch it.
fn is_caught_by(take game: Game, count: Int) -> Bool {
  host = shining(game).host
  planning.clear_night(edit game)
  for at, slot in planning.openings(game, host) {
    if at < count { game.book(host, slot) }
  }

  finish_night(edit game)
  shining(game).is_caught()
}

test "the time that it needs catches it, and half an hour less doesn't" (situation: Situation) {
  game = situation.game()
  if shining(game).is_caught() { return }
  match minutes_to_catch(game, shining(game)) {
    some(minutes) =>
      expect is_caught_by(game, minutes / 30) and not is_caught_by(game, minutes / 30 - 1)
    none => expect not is_caught_by(game, 24)
  }
}

test "the light curve is open just if giving it every half hour would earn it" (
  situation: Situation,
) {
  var game = situation.game()
  chance = curve_chance(game, shining(game))
  planning.clear_night(edit game)
  while game.shining() is not none {
    chase(edit game, 12)
    game.begin_next_night()
  }

  is_earned = game.supernovae.last()?.has_won(:light_curve) else false
  expect is_earned == (chance is :won | :by_dawn | :open)
}

test "a light curve that has its hours is lost only when no gear could make the catch" {
  var game = after_chasing([1, 1])
  expect curve_chance(game, shining(game)) == :with_better_gear
  chase(edit game, 1)
  expect curve_chance(game, shining(game)) == :lost
}
