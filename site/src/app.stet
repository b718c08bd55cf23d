import widgets/toasts
import widgets/tooltips
import ./observatory
import ./views/controls { Controls }
import ./views/panorama { Panorama }
import ./views/planner { Planner }
import ./views/stack { Stack }
import ./words

view Page() {
  <div class="page">
    <header>
      <h1>"Another Hour of Starlight"</h1>
      <Standing/>
    </header>
    <main><Tonight/></main>
    <toasts.ToastList/>
    <tooltips.Tooltips/>
  </div>
}

view Standing() {
  <dl class="standing">
    <div><dt>"Discoveries"</dt><dd>{observatory.game.discovery_count()}</dd></div>
    <div><dt>"Savings"</dt><dd class="cash">{words.dollars(observatory.game.cash)}</dd></div>
  </dl>
}

view Tonight() {
  <div class="tonight">
    <Stack game={observatory.game} id={observatory.selected}/>
    <div class="panel">
      <Panorama game={observatory.game} minute={observatory.shown_minute}/>
      <Controls game={observatory.game}/>
      <Planner game={observatory.game}/>
    </div>
  </div>
}
