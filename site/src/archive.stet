// The game that's saved in the browser. No other file may use storage, so all that the page can do
// to it is play a move or erase it.
import storage
import ./observatory
import ./rules/game { Game }
import ./rules/moves { Move }

var first_game = new_game()

// If another tab takes over the game, this one stops, so that they don't both run the night.
live saved = storage.slot("observatory", @first_game, on.outside_change: observatory.pause())

pub live game = @saved.value

pub live is_damaged = @saved.is_unreadable
pub live is_first_visit = @saved.found is none and not @is_damaged

fn new_game() -> Game { Game(u32(Random.below(1 << 32))) }

pub fn play(move: Move) { @saved.change(it => move.apply(edit it)) }

pub fn erase() { @saved.set(new_game()) }
