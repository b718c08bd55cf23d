// Where the savings are spent.
import icons { Icon }
import ../observatory
import ../rules/game { Game }
import ../rules/gear { Gear, Model, Part }
import ../rules/light
import ../words
import ./panorama { Panorama }

table purpose(part: Part) -> Str {
  :mirror => "Twice as wide gathers four times the light."
  :camera => "A colder sensor adds less noise of its own."
  :site   => "Far from the streetlamps, the sky glows less."
}

table blurb(model: Model) -> Str {
  :mirror_15  => "Found at a yard sale."
  :mirror_20  => "Ground by hand, over a wet month."
  :mirror_30  => "It takes two people to lift."
  :mirror_45  => "The neighbors have started asking."
  :mirror_70  => "A university was throwing it out."
  :mirror_100 => "It had to be delivered by crane."
  :uncooled   => "Warm, and fizzing with static."
  :fan_cooled => "A fan from an old computer."
  :peltier    => "Frost forms on the case."
  :cryogenic  => "Topped up with liquid nitrogen."
  :backyard   => "Between the shed and the streetlamp."
  :orchard    => "A friend's field, at the edge of town."
  :hilltop    => "Dark enough to see by the Milky Way."
}

pub view Workshop(game: Game) {
  <div class="workshop">
    <div class="panel"><Panorama game={game} minute={observatory.shown_minute}/></div>
    <p class="summary">
      if game.gear == (Gear {}) {
        "Upgrades make each hour count for more, so that pictures clear sooner."
      } else {
        "Under a moonless sky, an hour now does the work of "
        <strong>"{gain(Gear {}, game.gear)} hours"</strong>
        " with your first telescope."
      }
      " Every earlier exposure is kept through an upgrade."
    </p>
    <div class="parts">
      for part in Part.all {
        <section class="panel" aria-label={part.title}>
          <h2>{part.title}</h2>
          <p>{purpose(part)}</p>
          <ol>
            for model in Model.all {
              if model.part == part and model.rank >= game.gear.fitted(part).rank {
                <Offer game={game} model={model}/>
              }
            }
          </ol>
        </section>
      }
    </div>
  </div>
}

view Offer(game: Game, model: Model) {
  live fitted = game.gear.fitted(model.part)

  <li class.fitted={model == @fitted} class.next={game.gear.is_next(model)}>
    <div>
      <strong>{model.title}</strong>
      <small>{blurb(model)}</small>
      if game.gear.is_next(model) {
        <em>"{gain(game.gear, game.gear.upgraded(model))}× as fast"</em>
      }
    </div>
    if model == @fitted {
      <span class="in-use"><Icon name={icons.check}/>"In use"</span>
    } else if game.gear.is_next(model) {
      <button
        class.primary={game.can_buy(model)}
        aria-label="Buy the {model.title.lower_ascii()} for {words.dollars(model.price)}"
        disabled={not game.can_buy(model)}
        on.click={observatory.buy(model)}
      >
        "Buy for {words.dollars(model.price)}"
      </button>
    } else {
      <span>{words.dollars(model.price)}</span>
    }
  </li>
}

fn gain(before: Gear, after: Gear) -> Text {
  (F64(light.at_best(after)) / F64(light.at_best(before))).to_fixed(1)
}
