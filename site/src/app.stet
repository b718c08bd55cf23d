import widgets/tabs
import widgets/toasts
import widgets/tooltips
import ./observatory
import ./rules/gear { Model }
import ./views/controls { Controls }
import ./views/gallery { Gallery }
import ./views/logbook { Logbook }
import ./views/panorama { Panorama }
import ./views/planner { Planner }
import ./views/stack { Stack }
import ./views/workshop { Workshop }
import ./words

table Room | title: Str {
  tonight  | "Tonight"
  workshop | "Workshop"
  gallery  | "Gallery"
  logbook  | "Logbook"
}

var room = Room.tonight

live can_upgrade = Model.all.any(model => observatory.game.can_buy(model))

view Page() {
  <div class="page">
    <header>
      <h1>"Another Hour of Starlight"</h1>
      <tabs.Tabs
        id="rooms"
        aria-label="Rooms"
        items={Room.all}
        selected={@room}
        on.select={@room = value}
      >
        view label(tab) {
          {tab.title}
          if tab == :workshop and @can_upgrade {
            <span class="lamp" data-tip="You can afford an upgrade"></span>
          }
        }
      </tabs.Tabs>
      <Standing/>
    </header>
    <main>
      <tabs.Panel id="rooms">
        match @room {
          :tonight => <Tonight/>
          :workshop => <Workshop game={observatory.game}/>
          :gallery => <Gallery game={observatory.game}/>
          :logbook => <Logbook game={observatory.game}/>
        }
      </tabs.Panel>
    </main>
    <toasts.ToastList/>
    <tooltips.Tooltips/>
  </div>
}

view Standing() {
  <dl class="standing">
    <div><dt>"Discoveries"</dt><dd>{observatory.game.discovery_count()}</dd></div>
    <div><dt>"Savings"</dt><dd class="cash">{words.dollars(observatory.game.cash)}</dd></div>
  </dl>
}

view Tonight() {
  <div class="tonight">
    <div class="picture"><Stack game={observatory.game} id={observatory.selected}/></div>
    <div class="panel">
      <Panorama game={observatory.game} minute={observatory.shown_minute}/>
      <Controls game={observatory.game}/>
      <Planner game={observatory.game}/>
    </div>
  </div>
}
