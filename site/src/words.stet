// How figures and targets are put into words.
import ./rules/calendar { month_of }
import ./rules/picture { Picture }
import ./rules/target { Target }

pub fn dollars(amount: Int) -> Text { "${amount.with_commas()}" }

pub fn tenths(count: Int) -> Text { "{count / 10}.{count % 10}" }

// The minutes are a whole number of half hours.
pub fn hours(minutes: Int) -> Text {
  match (minutes / 60, minutes % 60) {
    (whole, 0) => "{whole.with_commas()} h"
    (0, _) => "½ h"
    (whole, _) => "{whole.with_commas()}½ h"
  }
}

// A smudge's color is the one clue to what it is.
pub fn kind_of(picture: Picture) -> Str {
  if picture.is_identified() { return picture.target.kind.title }
  if picture.target.kind.glow == :gas { "Something reddish" } else { "Something pale" }
}

pub fn best_month(target: Target) -> Str {
  month_of(target.place.best_day.to_int_clamped(0, 364)).title
}

expect [0, 30, 60, 150].map(hours) == ["0 h", "½ h", "1 h", "2½ h"]
expect dollars(1_800) == "$1,800" and tenths(49) == "4.9" and tenths(5) == "0.5"
