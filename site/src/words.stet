// How figures and targets are put into words.
import ./rules/calendar { month_of }
import ./rules/game { Game }
import ./rules/picture { Picture }
import ./rules/supernova { Prize, Supernova }
import ./rules/target { Target }

pub fn dollars(amount: Int) -> Text { "${amount.with_commas()}" }

pub fn tenths(count: Int) -> Text { "{count / 10}.{count % 10}" }

// The minutes are a whole number of half hours.
pub fn hours(minutes: Int) -> Text {
  match (minutes / 60, minutes % 60) {
    (whole, 0) => "{whole.with_commas()} h"
    (0, _) => "½ h"
    (whole, _) => "{whole.with_commas()}½ h"
  }
}

// A smudge's color is the one clue to what it is.
pub fn kind_of(picture: Picture) -> Str {
  if picture.is_identified() { return picture.target.kind.title }
  if picture.target.kind.glow == :gas { "Something reddish" } else { "Something pale" }
}

pub fn best_month(target: Target) -> Str {
  month_of(target.place.best_day.to_int_clamped(0, 364)).title
}

expect [0, 30, 60, 150].map(hours) == ["0 h", "½ h", "1 h", "2½ h"]
expect dollars(1_800) == "$1,800" and tenths(49) == "4.9" and tenths(5) == "0.5"

pub fn nights_left(star: Supernova, night_number: Int) -> Text {
  "{star.nights_left(night_number).with_noun("night", "nights")} left"
}

// Such as "2 caught of 3, 1 light curve".
pub fn supernova_tally(game: Game) -> Text {
  caught = game.supernovae.count(star => star.has_won(:caught))
  curves = game.supernovae.count(star => star.has_won(:light_curve))
  "{caught} caught of {game.supernovae.size}, {curves.with_noun("light curve", "light curves")}"
}

// What has happened since an earlier moment of the game, in a sentence for each thing.
pub fn news(before: Game, after: Game) -> List<Text> {
  var lines = List<Text>()
  for id, picture in after.pictures {
    earlier = before.pictures.get(id) else continue
    if picture.confirmed_count() > earlier.confirmed_count() { lines.push(finds(earlier, picture)) }
    if after.is_charted(id) and not before.is_charted(id) {
      lines.push("The astronomy club tips you off about {picture.title()}.")
    }
  }

  for number in 0..after.supernovae.size { lines += supernova_news(before, after, number) }

  if after.finishing_night() is not none and before.finishing_night() is none {
    lines.push("That was the last feature, so your survey is complete.")
  }

  lines
}

fn finds(before: Picture, after: Picture) -> Text {
  pay = dollars(after.bounties() - before.bounties())
  if not before.is_identified() {
    return "{before.title()} is the {after.title()}: {after.target.kind.title.lower_ascii()}. +{pay}"
  }

  found = after.target.features.filter(it => after.is_confirmed(it) and not before.is_confirmed(it))
  "{after.title()}: {found.map(it => it.title.lower_ascii()).join(", ")} confirmed. +{pay}"
}

fn supernova_news(before: Game, after: Game, number: Int) -> List<Text> {
  (earlier, star) = (before.supernovae.get(number), after.supernovae[number])
  host = after.pictures[star.host].title()
  var lines = List<Text>()
  if earlier is none {
    lines.push("Supernova in the {host}, with {nights_left(star, star.first_night)}.")
  }

  for prize in Prize.all {
    if star.has_won(prize) and not (earlier?.has_won(prize) else false) {
      lines.push("{host}: {prize.title.lower_ascii()}. +{dollars(star.bounty(prize))}")
    }
  }

  if star.shines_on(before.night_number)
      and not star.shines_on(after.night_number)
      and not star.is_caught() {
    lines.push("The {host}'s supernova has faded uncaught.")
  }

  lines
}
