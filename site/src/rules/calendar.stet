// The calendar, and how long each night is. A night is booked in half hours, called slots.
import json { Json }

pub const days_in_year = 365
pub const slot_minutes = 30

pub table Month | title: Str  | first_day: Int | dark_hours: Int {
  january       | "January"   | 0              | 12
  february      | "February"  | 31             | 11
  march         | "March"     | 59             | 10
  april         | "April"     | 90             | 8
  may           | "May"       | 120            | 7
  june          | "June"      | 151            | 5
  july          | "July"      | 181            | 6
  august        | "August"    | 212            | 7
  september     | "September" | 243            | 9
  october       | "October"   | 273            | 10
  november      | "November"  | 304            | 11
  december      | "December"  | 334            | 12
}

// Day 0 is 1 January of the first year, and there are no leap years.
pub fn month_of(day: Int) -> Month {
  day_of_year = day.floor_mod(days_in_year)
  Month.all.last_where(month => month.first_day <= day_of_year) else :january
}

// The night that begins on the evening of `day`. Its minutes count from midnight, so the evening's
// are negative.
pub data Night { day: Size }
pub Night is Json

pub fn Night.dark_minutes(self) -> Int { month_of(@day).dark_hours * 60 }
pub fn Night.slot_count(self) -> Int { @dark_minutes() / slot_minutes }
pub fn Night.dusk(self) -> Int { -@dark_minutes() / 2 }
pub fn Night.dawn(self) -> Int { @dark_minutes() / 2 }

pub fn Night.start_of(self, slot: Int) -> Int { @dusk() + slot * slot_minutes }

// The slots fill the dark hours exactly, so no booking can lie in the twilight.
pub proof fn slots_fill_the_night(night: Night) {
  claim night.start_of(0) == night.dusk()
  claim night.start_of(night.slot_count()) == night.dawn()
  claim night.dawn() - night.dusk() == night.dark_minutes()
  claim every slot in 0..night.slot_count() {
    night.start_of(slot + 1) == night.start_of(slot) + 30
  }

  claim 5 * 60 <= night.dark_minutes() <= 12 * 60
}

// Such as "8 September".
pub fn Night.date(self) -> Text {
  month = month_of(@day)
  "{@day % days_in_year - month.first_day + 1} {month.title}"
}

pub fn Night.year(self) -> Int { @day / days_in_year + 1 }

// What a clock shows at a minute of the night, such as "21:30".
pub fn clock_time(minute: Int) -> Text {
  of_day = minute.floor_mod(24 * 60)
  "{(of_day / 60).zero_pad(2)}:{(of_day % 60).zero_pad(2)}"
}

expect Night { day: 0 }.date() == "1 January"
expect Night { day: 250 }.date() == "8 September"
expect Night { day: 364 }.date() == "31 December" and Night { day: 364 }.year() == 1
expect Night { day: 424 }.date() == "1 March" and Night { day: 424 }.year() == 2

test "a June night is short, and a December night is long" {
  (june, december) = (Night { day: 171 }, Night { day: 354 })
  expect (clock_time(june.dusk()), clock_time(june.dawn())) == ("21:30", "02:30")
  expect (clock_time(december.dusk()), clock_time(december.dawn())) == ("18:00", "06:00")
  expect (june.slot_count(), december.slot_count()) == (10, 24)
}

test "every day of a later year has its date, and its month's hours of darkness" {
  lengths = [31, 28, 31, 30, 31, 30, 31, 31, 30, 31, 30, 31]
  hours = [12, 11, 10, 8, 7, 5, 6, 7, 9, 10, 11, 12]
  var day = 40 * 365
  for at, month in Month.all {
    for date in 1..=lengths[at] {
      night = Night { day }
      expect night.date() == "{date} {month.title}" and night.year() == 41
      expect night.dark_minutes() == hours[at] * 60
      day += 1
    }
  }
}
