// The supernova that's shining in a picture, with how near its catch and its light curve are.
import icons { Icon }
import ../rules/game { Game }
import ../rules/pursuit { Chance }
import ../rules/supernova { Supernova }
import ../words
import ./bounty { BountyRow, Payout, Signal, SignalRow }
import ./section { Section }

const shares = ["in full", "for half", "for a quarter"]

pub view Pursuit(game: Game, star: Supernova) {
  live share = shares[game.night_number - star.first_night]

  <Section
    class="features pursuit"
    title="Supernova"
    note="{words.nights_left(star, game.night_number)}. Tonight's light counts {@share}"
  >
    <ul>
      <CatchRow game={game} star={star}/>
      <CurveRow game={game} star={star}/>
    </ul>
  </Section>
}

view CatchRow(game: Game, star: Supernova) {
  live at_dawn = pursuit.by_dawn(game, star)

  <SignalRow
    title="Catch"
    signal={Signal { now: star.sigma_tenths(), by_dawn: @at_dawn.sigma_tenths() }}
    pay={star.bounty(:caught)}
    shows_rise={@at_dawn != star}
  >
    match pursuit.minutes_to_catch(game, star) {
      some(minutes) => "Needs {words.hours(minutes)}"
      none => "Not tonight"
    }
  </SignalRow>
}

view CurveRow(game: Game, star: Supernova) {
  live at_most = pursuit.at_most(game, star, game.gear)
  live chance = pursuit.curve_chance(game, star)

  <BountyRow class="curve" class.lost={@chance == :lost} is_paid={@chance == :won}>
    <span class="feature">"Light curve" <small>"An hour a night"</small></span>
    <Payout pay={star.bounty(:light_curve)} is_due={@chance == :by_dawn}>
      {curve_status(@chance)}
    </Payout>
    <span class="nights">
      for age, exposure in star.exposures key age {
        is_missed = not @at_most.exposures[age].has_hour()
        <span class.done={exposure.has_hour()} class.missed={is_missed}>
          "Night {star.first_night + age}"
          if exposure.has_hour() {
            <Icon name={icons.check}/>
            <span class="sr-only">" had its hour"</span>
          } else if is_missed {
            <Icon name={icons.x}/>
            <span class="sr-only">" was missed"</span>
          }
        </span>
      }
    </span>
  </BountyRow>
}

table curve_status(chance: Chance) -> Str {
  :won              => "Paid"
  :by_dawn          => "By dawn"
  :open             => "Still open"
  :with_better_gear => "Needs better gear"
  :lost             => "Can't be earned"
}
