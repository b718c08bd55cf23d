import json
import test_tabs { BrowserTab, becomes_true, css, wait }
import ../helpers { open_game, saved_game }
import ../rules/game { Game }
import ../rules/games { after_chasing, finished_game, forged, known_game, late_game }
import ../rules/gear { Model }
import ../rules/player { chase, observe, sleep_until }

with test_tabs

// A game in which the first galaxy has reached at least some clarity. Its faintness is 300.
fn polished_to(clarity: Int) -> Game {
  var game = known_game()
  while game.pictures[0].light < 300 * clarity * clarity {
    for model in Model.all { game.buy(model) }
    game.begin_next_night()
    observe(edit game, 0)
    game.sell_prints(0)
  }

  game
}

// Some pixels along a canvas's diagonal, by column and row.
fn samples(width: Int) -> List<(Int, Int)> {
  List.filled_by(12, step => (width * (step + 2) / 16, width * 3 / 4 * (step + 2) / 16))
}

fn greens_shown(tab: BrowserTab, canvas: Str, width: Int) -> List<Int> {
  scale = tab.bounding_box(css(canvas)).width / F64(width)
  samples(width).map(((column, row)) => {
    tab.color_at(css(canvas), (F64(column) + 0.5) * scale, (F64(row) + 0.5) * scale).g
  })
}

fn greens_of(pixels: [u8], width: Int) -> List<Int> {
  samples(width).map(((column, row)) => Int(pixels[(row * width + column) * 4 + 1]))
}

fn greens_developed(target: Target, width: Int, clarity: F64) -> List<Int> {
  greens_of(Darkroom().develop(painter.paint(Order(target, width)), clarity), width)
}

test "every canvas is developed at the clarity that's shown beside it" {
  set_time_limit(120s)
  game = polished_to(each(10, 160))
  target = game.pictures[0].target
  clarity = (F64(game.pictures[0].light) / 300.0).sqrt()
  tab = open_game(game)
  tab.click(css(".planner button", showing: "Saffron Galaxy"))
  wait(1s)
  figure = tab.texts(css(".figures dd"))[1].to_float() else panic("no clarity is shown")
  expect figure <= clarity < figure + 0.1
  expect greens_shown(tab, "#picture", 600) == greens_developed(target, 600, clarity)

  // A smaller picture is smoother, by the square root of how much smaller it is.
  expect greens_shown(tab, ".target.selected canvas", 96)
    == greens_developed(target, 96, clarity * 2.5)
  tab.click("Gallery")
  wait(1s)
  expect greens_shown(tab, ".wall li:first-child canvas", 320)
    == greens_developed(target, 320, clarity * 1.875.sqrt())
  tab.click("Open Saffron Galaxy")
  wait(1s)
  expect greens_shown(tab, "#closeup", 960) == greens_developed(target, 960, clarity)
}

test "a half hour clears only its own picture, and if it's cut short, leaves nothing behind" {
  set_time_limit(60s)
  var game = known_game()
  game.book(0, 0)
  tab = open_game(game)
  static = greens_shown(tab, "#picture", 600)
  tab.click("Start observing")
  expect becomes_true(1s, () => not tab.is_visible("Nothing but static, so far"))
  tab.click("Show Hare Nebula")
  expect tab.is_visible("Nothing but static, so far")
  tab.click("Show Saffron Galaxy")
  tab.click("Pause")
  wait(5s)
  expect saved_game(tab) == game and greens_shown(tab, "#picture", 600) == static
}

test "partway through a half hour, the picture has some tenths of that half hour's light" {
  set_time_limit(120s)
  var game = known_game()
  for slot in 11..13 { game.book(0, slot) }
  for _ in 0..12 { game.pass_slot() }
  tab = open_game(game)
  wait(1s)
  tab.click("Carry on")
  wait(600ms)
  expect saved_game(tab) == game

  // Each of these two half hours gives 17,437.
  (room, painted) = (Darkroom(), painter.paint(Order(game.pictures[0].target, 600)))
  stages = List.filled_by(9, at => (17_437.0 * (1.1 + F64(at) / 10.0) / 300.0).sqrt())
  shown = greens_shown(tab, "#picture", 600)
  expect stages.any(clarity => greens_of(room.develop(painted, clarity), 600) == shown)
}

fn shows_own_picture(tab: BrowserTab, game: Game, id: Int) -> Bool {
  picture = game.pictures[id]
  tab.click("Open {picture.title()}")
  wait(1s)
  shown = greens_shown(tab, "#closeup", 960)
  tab.click("Close")
  shown == greens_developed(picture.target, 960, picture.clarity())
}

// About one sky in 28 million gives two of its targets the same seed, and this is the first.
test "a spiral and a barred spiral that drew the same seed each have their own picture" {
  set_time_limit(180s)
  game = finished_game(seed: 65_370_652)
  expect game.pictures[8].target.seed == game.pictures[9].target.seed
  tab = open_game(game)
  tab.click("Gallery")
  expect shows_own_picture(tab, game, 8) and shows_own_picture(tab, game, 9)
}

// Each pair is alike but for its kind, a companion, or the lobes that only a smudge has.
test "however alike two targets are, each is shown with its own pixels and its own circles" {
  set_time_limit(180s)
  seeds = late_game().pictures.map(it => "\"seed\":{it.target.seed}")
  game = forged(seeds.map(seed => (seed[..], `"seed":1`))) else panic("the sky was refused")
  tab = open_game(game)
  for id in each([0, 1], [0, 11], [2, 13]) {
    picture = game.pictures[id]
    tab.click(css(".planner button", showing: picture.title()))
    wait(1s)
    expect greens_shown(tab, "#picture", 600)
      == greens_developed(picture.target, 600, picture.clarity())
    found = picture.target.features.filter(it => it != :body and picture.is_confirmed(it))
    expect tab.texts(css(".circle")).sorted() == found.map(it => Text(it.title)).sorted()
  }
}

// How much greener a canvas is than its target alone would be, where the supernova of night 4 is.
fn starlight(tab: BrowserTab, canvas: Str, width: Int) -> Int {
  picture = saved_game(tab).pictures[0]
  painted = painter.paint(Order(picture.target, width))
  labeled = labels.for_features(picture.target, painted.marks)
  mark = new_star.locate(painted, labeled, 4) else panic("it has no place")
  half = F64(painted.height) / 2.0
  column = ((mark.at.x + 4.0 / 3.0) * half).to_int_clamped(0, width)
  row = ((mark.at.y + 1.0) * half).to_int_clamped(0, width)
  smoothing = max(600.0 / F64(width), 1.0).sqrt()
  without =
    Darkroom().develop(painted, picture.clarity() * smoothing)[(row * width + column) * 4 + 1]
  scale = tab.bounding_box(css(canvas)).width / F64(width)
  tab.color_at(css(canvas), (F64(column) + 0.5) * scale, (F64(row) + 0.5) * scale).g - without
}

test "a supernova comes out as its own sigma grows, however clear its host already is" {
  set_time_limit(180s)
  var game = known_game(), levels = List<Int>()
  observe(edit game, 0)
  sleep_until(edit game, 4)
  tab = open_game(game)
  for hours in [0, 1, 2, 5] {
    var later = copy game
    chase(edit later, hours)
    tab.store(:local, "observatory", json.encode(later))
    wait(1s)
    levels.push(starlight(tab, "#picture", 600))
    expect tab.texts(css(".circle")).has("Supernova") == (hours == 5)
  }

  expect levels[0] == 0 and 0 < levels[1] < levels[2] < levels[3] and levels[3] > 150
}

test "after it fades, a catch is still in every picture of its host, and a miss is in none" {
  set_time_limit(180s)
  (hours, is_caught) = each((5, true), (4, false))
  var game = after_chasing([hours])
  sleep_until(edit game, 7)
  tab = open_game(game)
  wait(1s)
  expect tab.texts(css(".circle")).has("Supernova") == is_caught
  var levels =
    [starlight(tab, "#picture", 600), starlight(tab, ".target.selected canvas", 96)].list()
  tab.click("Labels")
  expect tab.count(css(".circle")) == 0
  tab.click("Gallery")
  wait(1s)
  levels.push(starlight(tab, ".wall li:first-child canvas", 320))

  // This is the canvas that Save picture saves.
  tab.click("Open Saffron Galaxy")
  wait(1s)
  levels.push(starlight(tab, "#closeup", 960))
  expect levels.all(level => if is_caught { level > 150 } else { level == 0 })
}
