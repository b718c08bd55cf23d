import json
import test_tabs { BrowserTab, open_blank_tab }
import ./rules/game { Game, TargetId }
import ./rules/planning

// In this sky the first two targets are the Saffron Galaxy and the Hare Nebula. The first night is
// 8 September, and has 18 slots from 19:30 to 04:30.
pub fn known_game() -> Game { Game(1) }

pub fn open_game(game: Game) -> BrowserTab {
  tab = open_blank_tab()
  tab.store(:local, "observatory", json.encode(game))
  tab.visit("/")
  tab.set_frame_rate(4)
  tab
}

pub fn saved_game(tab: BrowserTab) -> Game {
  json.try_decode<Game>(tab.stored(:local, "observatory") else "") else panic("no game is saved")
}

pub fn sleep_until(edit game: Game, night_number: Int) {
  while game.night_number < night_number { game.begin_next_night() }
}

// Presses + on the supernova's host some times, and lets the night run to dawn.
pub fn chase(edit game: Game, hours: Int) {
  host = game.shining()?.host else panic("no supernova is shining")
  for _ in 0..hours { planning.add_hour(edit game, host) }
  while not game.is_dawn() { game.pass_slot() }
}

// Gives a target some of tonight's slots, and lets the night run to dawn.
pub fn observe(edit game: Game, id: TargetId, from: Int = 0, to: Int = 24) {
  for slot in from..to { game.book(id, slot) }
  while not game.is_dawn() { game.pass_slot() }
}
