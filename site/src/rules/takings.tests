import ./row_figures_proof
import ./games { after_greedy_nights, forged, known_game, late_game }
import ./gear { Model }
import ./player { finish_night, observe, play_greedy_night, sleep_until }

const saffron = 0

// The figures that the Saffron Galaxy has, after each of some more hours.
fn figures_by_hour(take game: Game, hours: Int) -> List<Int?> {
  List.filled_by(hours, _ => {
    planning.add_hour(edit game, saffron)
    of_row(game, saffron)
  })
}

test "a third hour earns no more than two, and a fifth catches the supernova" {
  var game = known_game()
  expect of_row(game, saffron) is none and total(game) is none
  expect figures_by_hour(game, 4) == [22, 58, 58, 134]
  sleep_until(edit game, 4)
  expect figures_by_hour(game, 5)[3..] == [134, 290]
}

// README.md's first night relies on this.
test "in any sky, the first row is a spiral whose best hour brings $10 and a $12 print" (
  seed: u32,
) {
  var game = Game(seed)
  first = planning.rows(game)[0]
  planning.add_hour(edit game, first)
  expect game.pictures[first].target.kind == :spiral and of_row(game, first) == 22
  finish_night(edit game)
  expect (game.discovery_count(), game.cash, game.pictures[first].offer()) == (1, 10, 12)
}

test "what's been paid, or is on sale, is left out, and selling it changes nothing" {
  var game = known_game()
  planning.fill_night(edit game, saffron)
  for _ in 0..6 { game.pass_slot() }
  expect (of_row(game, saffron), game.cash, game.pictures[saffron].offer()) == (148, 46, 12)
  game.sell_prints(saffron)
  expect of_row(game, saffron) == 148
}

test "a row whose half hours have all gone by has no figure" {
  var game = known_game()
  game.book(1, 0)
  game.book(saffron, 1)
  game.pass_slot()
  expect of_row(game, 1) is none and total(game) == 0
  game.pass_slot()
  expect total(game) is none
}

// What a target has paid, by the logbook, and what its prints are on sale for.
fn brought_in(game: Game, id: TargetId) -> Int {
  game.logbook.sum(entry => if entry.id == id { entry.pay } else { 0 }) + game.pictures[id].offer()
}

fn wealth(game: Game) -> Int { game.cash + game.pictures.sum(picture => picture.offer()) }

fn at_dawn(take game: Game) -> Game {
  finish_night(edit game)
  game
}

// Smudge 42 is the Kettle Nebula. Its main body pays $15, its pillars $63 and its postcard $20.
test "an unidentified smudge promises only its main body, however much more will come" {
  var game = known_game()
  observe(edit game, saffron)
  game.buy(:mirror_20)
  game.begin_next_night()
  planning.fill_night(edit game, 6)
  expect of_row(game, 6) == 15 and brought_in(at_dawn(game), 6) == 98
}

test "a feature that's still hiding in the noise isn't promised" {
  var game = after_greedy_nights(21)
  planning.fill_night(edit game, 14)
  expect game.pictures[14].title() == "Fiddle Galaxy" and of_row(game, 14) == 29
  expect brought_in(at_dawn(game), 14) - brought_in(game, 14) == 446
}

test "a smudge's figure is the same, whatever it will turn out to be" (hours: u8) {
  var games = [
    late_game(),
    forged([
      (`"number":"95","kind":"elliptical"`, `"number":"95","kind":"collision"`),
      (`["body","jet","companion","ripples"]`, `["body","bar","arms","tails"]`),
    ]) else panic("the other sky was refused"),
  ]
  for edit game in games {
    sleep_until(edit game, 31)
    for _ in 0..=hours % 7 { planning.add_hour(edit game, 16) }
  }

  expect of_row(games[0], 16) is not none and of_row(games[0], 16) == of_row(games[1], 16)
}

// A slow model, which plays the night out, and keeps the pay that the player could have known of.
fn modeled(game: Game, id: TargetId) -> Int {
  (dawn, picture) = (at_dawn(game), game.pictures[id])
  is_known = picture.target.is_famous or picture.sigma_tenths(:body) >= 50
  paid = dawn.logbook[game.logbook.size..].sum(entry => {
    counts = match entry.event {
      :confirmed(feature) => picture.target.is_famous
        or feature == :body
        or (is_known and picture.sigma_tenths(feature) >= 20)
      else => true
    }

    if entry.id == id and counts { entry.pay } else { 0 }
  })

  paid + if is_known { dawn.pictures[id].offer() - picture.offer() } else { 0 }
}

type Step = hour(u8) | fill(u8) | free(u8) | pass(u8) | sell(u8) | buy(Model) | play | sleep

fn Step.apply(self, edit game: Game) {
  rows = planning.rows(game)
  match self {
    :hour(row) => planning.add_hour(edit game, rows[row % rows.size])
    :fill(row) => planning.fill_night(edit game, rows[row % rows.size])
    :free(slot) => game.release(slot % 24)
    :pass(count) => for _ in 0..count % 8 { game.pass_slot() }
    :sell(row) => game.sell_prints(rows[row % rows.size])
    :buy(model) => game.buy(model)
    :play => play_greedy_night(edit game)
    :sleep => game.begin_next_night()
  }
}

test "after any steps, each figure is what the night brings, less its surprises" (
  seed: u32,
  is_late: Bool,
  steps: [Step; 12],
) {
  set_time_limit(120s)
  var game = if is_late { late_game() } else { Game(seed) }
  sleep_until(edit game, if is_late { 28 } else { 4 })
  for step in steps {
    step.apply(edit game)
    booked = Set.of(game.bookings[game.slots_passed..].filter_map(it => it))
    var sum = 0
    for id in 0..game.pictures.size {
      expect (of_row(game, id) is not none) == booked.has(id)
      figure = of_row(game, id) else continue
      expect figure == modeled(game, id)
      expect 0 <= figure <= brought_in(at_dawn(game), id) - brought_in(game, id)
      sum += figure
    }

    expect total(game) == if booked.is_empty() { none } else { some(sum) }
    expect sum <= wealth(at_dawn(game)) - wealth(game)
  }
}

test "the proof's night is one that pays" {
  var game = known_game()
  sleep_until(edit game, 4)
  for _ in 0..5 { planning.add_hour(edit game, saffron) }
  expect row_figures_proof.read_row_and_run(edit game, saffron) == 290 and wealth(game) == 290
}
