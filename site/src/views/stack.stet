// One target's picture, with what has been found in it and what its prints will fetch.
import ../observatory
import ../rules/game { Game, TargetId }
import ../rules/light
import ../rules/picture { Picture }
import ../rules/planning
import ../words
import ./circles { Circles }
import ./features { Features, Prospect }
import ./photo { Photo, full_width }
import ./prints { Prints }
import ./pursuit { Pursuit }

pub view Stack(game: Game, id: TargetId) {
  var shows_labels = true
  live picture = game.pictures[id]
  live supernova = game.pictured_supernova(id)
  live prospect = Prospect {
    light_by_dawn: planning.light_by_dawn(game, id),
    light_by_slot: planning.light_by_slot(game, id),
  }

  <section class="panel stack-panel" aria-label="Picture">
    // A companion may be in any corner, so these stay off the picture.
    <div class="heading">
      <hgroup>
        <h2>{@picture.title()}</h2>
        <p>"{words.kind_of(@picture)} · best in {words.best_month(@picture.target)}"</p>
      </hgroup>
      if @picture.confirmed_count() > 1 or (@supernova?.is_caught() else false) {
        <label class="labels">
          <input type="checkbox" role="switch" checked={edit @shows_labels}/>
          "Labels"
        </label>
      }
    </div>
    <div class="frame">
      <Photo
        target={@picture.target}
        clarity={observatory.shown_clarity}
        width={full_width}
        supernova={@supernova}
        id="picture"
        role="img"
        aria-label="{@picture.title()}, at a clarity of {words.tenths(@picture.clarity_tenths())}"
      />
      <Circles picture={@picture} supernova={@supernova} is_shown={@shows_labels}/>
      if @picture.light == 0 and observatory.shown_clarity == 0.0 {
        <p class="static">"Nothing but static, so far"</p>
      }
    </div>
    <Figures picture={@picture} prospect={@prospect}/>
    if game.shining_in(id) is some(star) { <Pursuit game={game} star={star}/> }
    <Features picture={@picture} prospect={@prospect}/>
    <Prints picture={@picture} on.sell={observatory.sell_prints(id)}/>
  </section>
}

view Figures(picture: Picture, prospect: Prospect) {
  live by_dawn = light.clarity_tenths(prospect.light_by_dawn, picture.target.faintness)

  // Twice the clarity is four times the light, of which one part is already in hand.
  live to_double = planning.minutes_to_gather(3 * picture.light, prospect.light_by_slot)

  <dl class="figures">
    <div><dt>"Exposed for"</dt><dd>{words.hours(picture.minutes)}</dd></div>
    <div>
      <dt>"Clarity"</dt>
      <dd>
        {words.tenths(picture.clarity_tenths())}
        if prospect.light_by_dawn > picture.light { <em>" → {words.tenths(@by_dawn)}"</em> }
      </dd>
    </div>
    <div>
      <dt>"To double it"</dt>
      <dd>
        match @to_double {
          none => "Not up tonight"
          some(0) => "–"
          some(minutes) => "{words.hours(minutes)} more"
        }
      </dd>
    </div>
  </dl>
}
