import icons { Icon }
import widgets/dialog
import widgets/shortcuts
import widgets/tabs
import widgets/toasts
import widgets/tooltips
import ./archive
import ./keys
import ./observatory
import ./rules/game { Game }
import ./rules/gear { Model }
import ./views/controls { Controls }
import ./views/gallery { Gallery }
import ./views/guide { Guide }
import ./views/logbook { Logbook }
import ./views/news { News }
import ./views/outlook { Outlook }
import ./views/panorama { Panorama }
import ./views/planner { Planner }
import ./views/presses { ChartHolder, DoubleClickGuard }
import ./views/stack { Stack }
import ./views/workshop { Workshop }
import ./words

// Nothing but a yes to the question erases a game, and no other handler can make a new one.
claim before archive.erase() { dialog.confirm returned true }
claim never uses Game.new except [archive.erase, archive.first_game]

table Room | title: Str {
  tonight  | "Tonight"
  workshop | "Workshop"
  gallery  | "Gallery"
  logbook  | "Logbook"
}

var room = Room.tonight

live can_upgrade = Model.all.any(model => observatory.game.can_buy(model))

action ask_to_start_over() {
  skip if running

  is_sure = await dialog.confirm(
    "Start over with a new sky?",
    detail: "Your pictures, your gear and your savings will be erased.",
    accept: "Erase and start over",
    decline: "Keep playing",
    is_destructive: true,
  )
  if not is_sure { return }
  observatory.start_over()
  @room = :tonight
}

view Page() {
  var shows_guide = archive.is_first_visit
  var listener = shortcuts.Listener()

  <DoubleClickGuard
    class="page"
    on.keydown={
      if @room == :tonight and @listener.press(event, keys.commands) is some(key) {
        keys.run(key, event.repeat)
      }
    }
  >
    <header>
      <h1>"Another Hour of Starlight"</h1>
      <tabs.Tabs
        id="rooms"
        aria-label="Rooms"
        items={Room.all}
        selected={@room}
        on.select={@room = value}
      >
        view label(tab) {
          {tab.title}
          if tab == :workshop and @can_upgrade {
            <span class="lamp" data-tip="You can afford an upgrade"></span>
          }
        }
      </tabs.Tabs>
      <Standing/>
      <button
        class="icon ghost"
        aria-label="How to play"
        data-tip="How to play"
        on.click={@shows_guide = true}
      >
        <Icon name={icons.circle_question_mark}/>
      </button>
    </header>
    <News/>
    <main>
      if archive.is_damaged {
        <p class="alert warning">"Your saved game couldn't be read, so this is a new one."</p>
      }
      <tabs.Panel id="rooms">
        match @room {
          :tonight => <Tonight/>
          :workshop => <Workshop game={observatory.game}/>
          :gallery => <Gallery game={observatory.game}/>
          :logbook => <Logbook game={observatory.game} on.start_over={ask_to_start_over()}/>
        }
      </tabs.Panel>
    </main>
    if @shows_guide {
      <Guide on.close={@shows_guide = false}>
        <details class="wide-only keys">
          <summary>"Keyboard shortcuts"</summary>
          <shortcuts.Sheet commands={keys.commands}/>
          <p>
            "Tab to a row's bars, move along them with ← and →, and book or free one with Space."
          </p>
        </details>
      </Guide>
    }
    <dialog.ConfirmDialog/>
    <toasts.ToastList/>
    <tooltips.Tooltips/>
  </DoubleClickGuard>
}

view Standing() {
  <dl class="standing">
    <div>
      <dt>"Discoveries"</dt>
      <dd>"{observatory.game.discovery_count()} of {observatory.game.feature_count()}"</dd>
    </div>
    <div><dt>"Savings"</dt><dd class="cash">{words.dollars(observatory.game.cash)}</dd></div>
  </dl>
}

view Congratulations(night_number: Int) {
  <section class="panel finale">
    <div>
      <h2>"The survey is complete"</h2>
      <p>
        "You confirmed the last of {observatory.game.discovery_count()} features on night {night_number}. Any picture would still be better for another hour."
      </p>
      <p>"Supernovae so far: {words.supernova_tally(observatory.game)}."</p>
    </div>
    <button on.click={@room = :gallery}>"See the gallery"</button>
  </section>
}

view Tonight() {
  if observatory.game.finishing_night() is some(night) { <Congratulations night_number={night}/> }
  <ChartHolder class="tonight">
    <div class="picture"><Stack game={observatory.game} id={observatory.selected}/></div>
    <div class="panel">
      <Panorama game={observatory.game} minute={observatory.shown_minute}/>
      <Controls game={observatory.game}/>
      <Planner game={observatory.game}/>
      <Outlook game={observatory.game}/>
    </div>
  </ChartHolder>
}
