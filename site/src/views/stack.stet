// One target's picture, with what has been found in it and what its prints will fetch.
import icons { Icon }
import ../observatory
import ../rules/game { Game, TargetId }
import ../rules/light
import ../rules/picture { Picture }
import ../rules/planning
import ../rules/pursuit { Chance }
import ../rules/supernova { Supernova }
import ../rules/target { Edition, Feature, confidence }
import ../words
import ./circles { Circles }
import ./photo { Photo, full_width }

// What tonight holds for a picture.
data Prospect { light_by_dawn: Size, outlook: List<Size> }

pub view Stack(game: Game, id: TargetId) {
  var shows_labels = true
  live picture = game.pictures[id]
  live supernova = game.pictured_supernova(id)
  live prospect = Prospect {
    light_by_dawn: planning.light_by_dawn(game, id),
    outlook: planning.outlook(game, id),
  }

  <section class="panel stack-panel" aria-label="Picture">
    // A companion may be in any corner, so these stay off the picture.
    <div class="heading">
      <hgroup>
        <h2>{@picture.title()}</h2>
        <p>"{words.kind_of(@picture)} · best in {words.best_month(@picture.target)}"</p>
      </hgroup>
      if @picture.confirmed_count() > 1 or (@supernova?.is_caught() else false) {
        <label class="labels">
          <input type="checkbox" role="switch" checked={edit @shows_labels}/>
          "Labels"
        </label>
      }
    </div>
    <div class="frame">
      <Photo
        target={@picture.target}
        clarity={observatory.shown_clarity}
        width={full_width}
        supernova={@supernova}
        id="picture"
        role="img"
        aria-label="{@picture.title()}, at a clarity of {words.tenths(@picture.clarity_tenths())}"
      />
      <Circles picture={@picture} supernova={@supernova} is_shown={@shows_labels}/>
      if @picture.light == 0 and observatory.shown_clarity == 0.0 {
        <p class="static">"Nothing but static, so far"</p>
      }
    </div>
    <Figures picture={@picture} prospect={@prospect}/>
    if game.shining_in(id) is some(star) { <Pursuit game={game} star={star}/> }
    <Features picture={@picture} prospect={@prospect}/>
    <Prints picture={@picture} on.sell={observatory.sell_prints(id)}/>
  </section>
}

view Figures(picture: Picture, prospect: Prospect) {
  live by_dawn = light.clarity_tenths(prospect.light_by_dawn, picture.target.faintness)

  // Twice the clarity is four times the light, of which one part is already in hand.
  live to_double = planning.minutes_to_gather(3 * picture.light, prospect.outlook)

  <dl class="figures">
    <div><dt>"Exposed for"</dt><dd>{words.hours(picture.minutes)}</dd></div>
    <div>
      <dt>"Clarity"</dt>
      <dd>
        {words.tenths(picture.clarity_tenths())}
        if prospect.light_by_dawn > picture.light { <em>" → {words.tenths(@by_dawn)}"</em> }
      </dd>
    </div>
    <div>
      <dt>"To double it"</dt>
      <dd>
        match @to_double {
          none => "Not up tonight"
          some(0) => "–"
          some(minutes) => "{words.hours(minutes)} more"
        }
      </dd>
    </div>
  </dl>
}

view Features(picture: Picture, prospect: Prospect) {
  live listed = picture.target.features.filter(it => picture.is_listed(it))

  <div class="features">
    <h3>"Features" <small>"Each pays once, at {confidence}σ confidence"</small></h3>
    <ul>
      for feature in @listed key feature {
        <FeatureRow picture={picture} feature={feature} prospect={prospect}/>
      }
    </ul>
    if not picture.is_identified() {
      <p>"It could be a marvel, or nothing at all. There's one way to find out."</p>
    } else if @listed.size < picture.target.features.size {
      <p>"Something fainter is still hiding in the noise."</p>
    } else if picture.is_complete() {
      <p>"There's nothing more to find here."</p>
    }
  </div>
}

view FeatureRow(picture: Picture, feature: Feature, prospect: Prospect) {
  live sigma = picture.sigma_tenths(feature)
  live sigma_by_dawn = picture.target.sigma_tenths(feature, prospect.light_by_dawn)

  <li class.confirmed={picture.is_confirmed(feature)}>
    <span class="feature">
      if picture.is_identified() { {feature.title} } else { "What is it?" }
    </span>
    <Meter sigma={@sigma} sigma_by_dawn={@sigma_by_dawn}/>
    <span class="sigma">"{words.tenths(@sigma)}σ"</span>
    <span class="when" class.soon={@sigma < 10 * confidence <= @sigma_by_dawn}>
      {wait_for(picture, feature, prospect)}
    </span>
    <span class="pay">{words.dollars(picture.target.bounty(feature))}</span>
  </li>
}

// Both are in tenths.
view Meter(sigma: Int, sigma_by_dawn: Int) {
  <span class="meter" aria-hidden="true">
    <i class="planned" style.width="{percent_sure(sigma_by_dawn)}%"></i>
    <i style.width="{percent_sure(sigma)}%"></i>
  </span>
}

fn percent_sure(sigma_tenths: Int) -> Int { min(sigma_tenths * 10 / confidence, 100) }

fn wait_for(picture: Picture, feature: Feature, prospect: Prospect) -> Text {
  needed = picture.target.light_for(feature.clarity)
  if picture.light >= needed { return "Paid" }
  if prospect.light_by_dawn >= needed { return "By dawn" }
  minutes =
    planning.minutes_to_gather(needed - picture.light, prospect.outlook) else return "Not up"
  "Needs {words.hours(minutes)}"
}

const shares = ["in full", "for half", "for a quarter"]

// The supernova that's shining in this picture.
view Pursuit(game: Game, star: Supernova) {
  live at_dawn = pursuit.by_dawn(game, star)
  live at_most = pursuit.at_most(game, star, game.gear)
  live chance = pursuit.curve_chance(game, star)

  <div class="features pursuit">
    <h3>
      "Supernova"
      <small>
        "{words.nights_left(star, game.night_number)}. Tonight's light counts {shares[game.night_number - star.first_night]}"
      </small>
    </h3>
    <ul>
      <li class.confirmed={star.is_caught()}>
        <span class="feature">"Catch"</span>
        <Meter sigma={star.sigma_tenths()} sigma_by_dawn={@at_dawn.sigma_tenths()}/>
        <span class="sigma">
          "{words.tenths(star.sigma_tenths())}σ"
          if @at_dawn != star { <em>" → {words.tenths(@at_dawn.sigma_tenths())}σ"</em> }
        </span>
        <span class="when" class.soon={@at_dawn.is_caught() and not star.is_caught()}>
          {wait_for_catch(game, star, @at_dawn)}
        </span>
        <span class="pay">{words.dollars(star.bounty(:caught))}</span>
      </li>
      <li class="curve" class.confirmed={@chance == :won} class.lost={@chance == :lost}>
        <span class="feature">"Light curve" <small>"An hour a night"</small></span>
        <span class="when" class.soon={@chance == :by_dawn}>{curve_status(@chance)}</span>
        <span class="pay">{words.dollars(star.bounty(:light_curve))}</span>
        <span class="nights">
          for age, exposure in star.exposures key age {
            is_missed = not @at_most.exposures[age].has_hour()
            <span class.done={exposure.has_hour()} class.missed={is_missed}>
              "Night {star.first_night + age}"
              if exposure.has_hour() {
                <Icon name={icons.check}/>
                <span class="sr-only">" had its hour"</span>
              } else if is_missed {
                <Icon name={icons.x}/>
                <span class="sr-only">" was missed"</span>
              }
            </span>
          }
        </span>
      </li>
    </ul>
  </div>
}

fn wait_for_catch(game: Game, star: Supernova, at_dawn: Supernova) -> Text {
  if star.is_caught() { return "Paid" }
  if at_dawn.is_caught() { return "By dawn" }
  minutes = pursuit.minutes_to_catch(game, star) else return "Not tonight"
  "Needs {words.hours(minutes)}"
}

table curve_status(chance: Chance) -> Str {
  :won              => "Paid"
  :by_dawn          => "By dawn"
  :open             => "Still open"
  :with_better_gear => "Needs better gear"
  :lost             => "Can't be earned"
}

view Prints(picture: Picture, on.sell) {
  <div class="prints">
    <h3>"Prints" <small>"Each edition sells once, at its clarity"</small></h3>
    <button
      class="small"
      class.primary={picture.offer() > 0}
      disabled={picture.offer() == 0}
      on.click={on.sell()}
    >
      if picture.offer() > 0 { "Sell for {words.dollars(picture.offer())}" } else { "None ready" }
    </button>
    <ol>
      for edition in Edition.all {
        <li class.sold={picture.is_sold(edition)} class.ready={picture.is_for_sale(edition)}>
          <small>{edition.title} <span>"at {edition.clarity}"</span></small>
          <strong>
            if picture.is_sold(edition) {
              <Icon name={icons.check}/>
              "Sold"
            } else if picture.is_identified() {
              {words.dollars(picture.target.price(edition))}
            } else {
              "?"
            }
          </strong>
        </li>
      }
    </ol>
  </div>
}
