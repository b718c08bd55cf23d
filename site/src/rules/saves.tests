// What a saved game has to hold, if it's to be read.
import json
import ./game { Game }
import ./games { after_chasing, forged, late_game, old_save }
import ./player { chase, finish_night, play_greedy_night, sleep_until }

test "a game that the first version saved is read whole, and plays on" {
  var game = late_game()
  expect json.encode(game).replace(`,"supernovae":[]`, "") == old_save()
  expect (game.night_number, game.cash, game.discovery_count()) == (25, 3_383, 57)
  finish_night(edit game)
  expect json.try_decode<Game>(json.encode(game)) == game
}

test "a save is refused if its gear wasn't paid for, or its spending bought nothing" {
  (mirror, money) = (`"mirror":"mirror_45"`, `"cash":3383,"spent":7370`)
  expect forged([(mirror, `"mirror":"mirror_70"`)]) is none
  expect forged([(mirror, `"mirror":"mirror_30"`)]) is none
  expect forged([(mirror, `"mirror":"hilltop"`)]) is none
  expect forged([(money, `"cash":10753,"spent":0`)]) is none
  expect forged([(money, `"cash":19753,"spent":-9000`)]) is none
  expect forged([(money, `"cash":3382,"spent":7371`)]) is none

  // The next mirror costs 3,500, which is more than there is.
  expect forged([(mirror, `"mirror":"mirror_70"`), (money, `"cash":-117,"spent":10870`)]) is none

  // The player might not have bought the 45 cm mirror, which costs 1,800.
  expect forged([(mirror, `"mirror":"mirror_30"`), (money, `"cash":5183,"spent":5570`)]) is not none
}

// These are the fourth line of the old save's logbook, the seventh, and the last.
const arms = `{"night_number":1,"id":0,"event":{"confirmed":"arms"},"pay":36}`
const first_sale = `{"night_number":1,"id":0,"event":"sold_prints","pay":36}`
const last_sale = `{"night_number":24,"id":4,"event":"sold_prints","pay":138}`

fn with_line_changed(line: Str, before: Str, after: Str) -> Game? {
  forged([(line, line.replace(before, after))])
}

test "a save is refused if a line of its logbook is changed, left out or repeated" {
  line = each(arms, first_sale)
  expect with_line_changed(line, `"pay":36`, `"pay":37`) is none
  expect with_line_changed(line, `"pay":36`, `"pay":35`) is none
  expect with_line_changed(line, `"id":0`, `"id":1`) is none
  expect with_line_changed(line, `"id":0`, `"id":18`) is none
  expect forged([("{line},", "")]) is none
  expect forged([(line, "{line},{line}")]) is none
}

test "a save is refused if its logbook has the right total, and the wrong lines" {
  dearer = arms.replace(`"pay":36`, `"pay":46`)
  expect forged([(arms, dearer), (first_sale, first_sale.replace(`"pay":36`, `"pay":26`))]) is none
  expect forged([(first_sale, arms)]) is none
  expect forged([(arms, first_sale)]) is none

  // A shell pays what arms do, but this galaxy has none.
  expect with_line_changed(arms, "arms", "shell") is none
  (gain, loss) =
    (first_sale.replace(`"pay":36`, `"pay":37`), first_sale.replace(`"pay":36`, `"pay":-1`))
  expect forged([(first_sale, "{gain},{loss}")]) is none
}

test "a save is refused if its logbook is out of order, or runs into the future" {
  expect with_line_changed(arms, `"night_number":1`, `"night_number":2`) is none
  expect with_line_changed(last_sale, `"night_number":24`, `"night_number":26`) is none
  expect with_line_changed(last_sale, `"night_number":24`, `"night_number":25`) is not none
}

test "a save is refused, without a panic, if its logbook's pay overflows" {
  huge = first_sale.replace(`"pay":36`, `"pay":9223372036854775807`)
  expect forged([(first_sale, "{huge},{huge},{first_sale.replace(`"pay":36`, `"pay":38`)}")])
    is none
}

// The first picture has all its features already, so more light leaves the money as it was.
test "a save is refused if a picture has more light or more hours than its nights could give" {
  exposure = `"light":2715954,"minutes":840`
  expect forged([(exposure, `"light":2715955,"minutes":870`)]) is not none

  // Working out this one's sigmas would overflow.
  expect forged([(exposure, `"light":3689348814741911,"minutes":840`)]) is none
  expect forged([(exposure, `"light":2715954,"minutes":0`)]) is none
  expect forged([(exposure, `"light":2715954,"minutes":84000`)]) is none
}

// This date is in April, like the save's own, so the night still has the right length.
test "a save is refused if its date or its count of nights is absurd" {
  expect forged([(`"day":464`, `"day":72057594037927739`)]) is none
  expect forged([(`"night_number":25`, `"night_number":72057594037927936`)]) is none
}

// Where each number is in the text of a save.
fn numbers_in(text: Str) -> List<(Int, Int)> {
  var spans = List<(Int, Int)>()
  for start in 1..text.size {
    if text[start - 1] is ':' | '[' | ',' and (text[start].is_digit() or text[start] == '-') {
      spans.push((start, text.bytes.skip(start + 1, digits)))
    }
  }

  spans
}

const digits = ascii_set("0123456789")

// The long numbers are the largest count, 2^56, and the last 10 April before that day.
test "whichever number of a save is damaged, it's refused or else can be played for a year" {
  set_time_limit(120s)
  damage = each("0", "-1", "1e308", "72057594037927936", "72057594037927739")
  text = old_save()
  for (start, end) in numbers_in(text) {
    var game = json.try_decode<Game>(text[..start] + damage + text[end..]) else continue
    finish_night(edit game)
    for picture in game.pictures {
      expect picture.is_confirmed(:body) == (picture.sigma_tenths(:body) >= 50)
    }

    day = game.night.day
    for _ in 0..73 { game.begin_next_night() }
    expect game.night.day >= day + 365
  }
}

test "a game that's really played is never refused, on any night up to its end and beyond" {
  set_time_limit(120s)
  var game = Game(each(1, 2, 3))
  for _ in 0..55 {
    play_greedy_night(edit game)
    expect json.try_decode<Game>(json.encode(game)) == game
  }

  expect game.finishing_night() is not none
}

const curve = `{"night_number":6,"id":0,"event":{"supernova":[0,"light_curve"]},"pay":78}`

test "a save is refused if a supernova paid twice, too late, or for what it didn't earn" {
  (before, after) = each(
    (curve, "{curve},{curve}"),
    (curve, curve.replace(`"night_number":6`, `"night_number":7`)),
    (curve, curve.replace(`"id":0`, `"id":1`)),
    (curve, curve.replace("[0,", "[1,")),
    (curve, curve.replace("light_curve", "caught")),
    (`"minutes":60}]`, `"minutes":30}]`),
    (`"goal":`, `"goal":9`),
    (`"first_night":4`, `"first_night":8`),
    (`"host":0,"rarity":104`, `"host":18,"rarity":104`),
  )

  // The first supernova has paid for its catch and its curve.
  text = json.encode(after_chasing([5, 1, 1]))
  expect text.contains(before) and json.try_decode<Game>(text) is not none
  expect json.try_decode<Game>(text.replace(before, after)) is none
}

test "whichever number of a supernova is damaged, the save is refused or else can be played" {
  damage = each("0", "-1", "1e308", "72057594037927936")
  text = json.encode(after_chasing([3]))
  for (start, end) in numbers_in(text) {
    if not text[..start].contains("supernovae") { continue }
    var damaged = json.try_decode<Game>(text[..start] + damage + text[end..]) else continue
    chase(edit damaged, 12)
    expect damaged.supernovae.all(star => star.is_caught() == (star.sigma_tenths() >= 50))
    sleep_until(edit damaged, 12)
  }
}
