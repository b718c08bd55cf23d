// The games that tests begin from.
import json
import ./game { Game }
import ./player { chase, play_greedy_night, sleep_until }

// In this sky the first two targets are the Saffron Galaxy and the Hare Nebula. The first night is
// 8 September, and has 18 slots from 19:30 to 04:30.
pub fn known_game() -> Game { Game(1) }

// That sky at some dusk, with so many hours given to its first supernova on each night before. With
// none it's night 4, and the star has just exploded in the Saffron Galaxy.
pub fn after_chasing(hours: [Int]) -> Game {
  var game = known_game()
  sleep_until(edit game, 4)
  for count in hours {
    chase(edit game, count)
    game.begin_next_night()
  }

  game
}

pub fn after_greedy_nights(count: Int) -> Game {
  played_until(known_game(), game => game.night_number > count)
}

pub fn finished_game(seed: u32 = 1) -> Game {
  played_until(Game(seed), game => game.finishing_night() is not none)
}

fn played_until(take game: Game, is_done: fn(Game) -> Bool) -> Game {
  while not is_done(game) { play_greedy_night(edit game) }
  game
}

// The first version of the page saved this, in the middle of a night. Never make it afresh.
const night_25: [u8] = embed "golden/night_25.json"

pub fn old_save() -> Text { night_25.utf8_lossy().trim() }

// It has the 45 cm mirror, the best camera and the best site, and three half hours have gone by.
pub fn late_game() -> Game { forged([]) else panic("the old save was refused") }

// The old save, with some of its text replaced.
pub fn forged(changes: [(Str, Str)]) -> Game? {
  var text = old_save()
  for (before, after) in changes {
    if text.split_text(before).size != 2 { panic("{before} isn't in the save just once") }
    text = text.replace(before, after)
  }

  json.try_decode<Game>(text)
}
