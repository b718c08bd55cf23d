// The game that's being played, what's on show, and the clock that runs a night.
import ./archive { play }
import ./rules/calendar { slot_minutes }
import ./rules/game { Game, TargetId }
import ./rules/gear { Model }
import ./rules/planning { Sweep }
import ./words

// How long a half hour takes to watch, in milliseconds.
const exposing_time = 650.0
const idle_time = 130.0

// Developing a picture is slow, so it's redrawn only this often in a slot.
const redraws_in_slot = 10.0

pub live game = archive.game

// The target whose picture is on show. Another tab may start a new game that hasn't charted it.
var chosen: TargetId? = none

pub live selected: TargetId = if @chosen is some(id) and @game.is_charted(id) {
  id
} else {
  planning.opening_target(@game)
}

pub data NewsItem { key number: Int, night_number: Int, text: Text }

// What this tab has announced about this sky, oldest first.
pub var news: List<NewsItem> = []

pub var is_running = false

// How much of the next slot has gone by on the screen. It counts in the game only when it's over.
var slot_progress = 0.0

// The target that has the next slot.
pub live pointing_at: TargetId? = @game.bookings.get(@game.slots_passed) else none

// While the night isn't running, the sky shows the slot that the pointer is over.
var previewed_slot: Int? = none

live shown_slot = if @previewed_slot is some(slot) and not @is_running {
  F64(min(slot, @game.bookings.size - 1)) + 0.5
} else {
  F64(@game.slots_passed) + @slot_progress
}

pub live shown_minute = F64(@game.night.dusk()) + @shown_slot * F64(slot_minutes)

live arriving_light = if @pointing_at == @selected {
  @game.forecast(@selected, @game.slots_passed)
} else {
  0
}

pub live shown_clarity = @game.pictures[@selected].clarity(
  coming: F64(@arriving_light) * (@slot_progress * redraws_in_slot).floor() / redraws_in_slot
)

// In every sky this is the first night's first row.
const famous_spiral: TargetId = 0

pub fn start_over() {
  pause()

  // Otherwise the new sky would open on whichever target has the old one's place in the Gallery.
  select(famous_spiral)
  archive.erase()
}

pub fn select(id: TargetId) { @chosen = id }

pub fn preview(slot: Int?) { @previewed_slot = slot }

pub fn add_hour(id: TargetId) {
  select(id)
  play(:add_hour(id))
}

pub fn remove_hour(id: TargetId) { play(:remove_hour(id)) }

pub fn sweep(slots: Sweep) {
  select(slots.id)
  play(:sweep(slots))
}

pub fn fill_night(id: TargetId) { play(:fill_night(id)) }

pub fn clear_night() { play(:clear_night) }

pub fn sell_prints(id: TargetId) { play(:sell_prints(id)) }

pub fn sell_all_prints() { play(:sell_all_prints) }

pub fn buy(model: Model) { play(:buy(model)) }

// Starts or pauses the night, or at dawn goes on to the next.
pub fn proceed() {
  if @is_running {
    pause()
  } else if @game.is_dawn() {
    begin_next_night()
  } else {
    @is_running = planning.has_work_left(@game)
  }
}

pub fn pause() {
  @is_running = false
  @slot_progress = 0.0
}

pub fn skip_to_dawn() {
  pause()
  if @game.bookings[@game.slots_passed..].last_where(it => it is not none) is some(some(last)) {
    select(last)
  }

  before = copy @game
  play(:skip_to_dawn)
  announce(before)
}

pub fn begin_next_night() {
  pause()
  before = copy @game
  play(:begin_next_night)
  announce(before)
}

// Whichever tab began it, a new night shows the host of a star that has just exploded, and
// otherwise keeps the picture if its target has a row.
task choose_picture_for_new_night {
  restart on @game.seed, @game.night

  // Nothing has been chosen when the page opens, and that isn't a new night.
  if @chosen is not none
      and @game.shining() is some(star)
      and star.first_night == @game.night_number {
    select(star.host)
    return
  }

  rows = planning.rows(@game)
  select(if rows.has(@selected) { @selected } else { rows.first() else @selected })
}

task run_night {
  run while @is_running

  var followed: TargetId? = none
  while not @game.is_dawn() {
    // The picture follows the telescope to each new target, after a last look at the old one.
    if @pointing_at is some(id) and followed != id {
      if followed is not none { await sleep(700ms) }
      select(id)
      followed = id
    }

    await watch_slot(if @pointing_at is none { idle_time } else { exposing_time })
    before = copy @game
    play(:pass_slot)
    @slot_progress = 0.0
    announce(before)
  }

  pause()
}

fn watch_slot(milliseconds: F64) {
  began = await Window.next_frame()
  while @slot_progress < 1.0 {
    now = await Window.next_frame()
    @slot_progress = min((now - began) / milliseconds, 1.0)
  }
}

fn announce(before: Game) {
  for text in words.news(before, @game) {
    @news.push(NewsItem { number: @news.size, night_number: @game.night_number, text })
  }
}

task forget_old_news {
  restart on @game.seed

  @news = []
}
