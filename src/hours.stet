// Times of day and weekly hours. They're all as an Irish clock shows them.
import json { Json }
import time { Date }
import tzdata

pub const midnight = 24 * 60

// Minutes since the day began. A late drive home may end after midnight.
pub type Minute = Int where 0 <= it <= 2 * midnight

// A time that people type, from "00:00" to "24:00".
pub data ClockTime { minute: Minute } where minute <= midnight

pub ClockTime is Shown {
  fn text(self) -> Text { clock_text(@minute) }
}

pub ClockTime is FromText {
  misfit = "must be a time such as 08:30"

  fn read(text: Str) -> ClockTime? {
    if text == "24:00" { return ClockTime { minute: midnight } }
    if text.size != 5 { return none }
    parsed = try time.TimeOfDay.parse(text)
    ClockTime { minute: parsed.hour * 60 + parsed.minute }
  }
}

pub fn clock_text(minute: Minute) -> Text {
  "{(minute / 60).zero_pad(2)}:{(minute % 60).zero_pad(2)}"
}

pub type Weekday = mon | tue | wed | thu | fri | sat | sun
pub type Weekdays = List<Weekday> where it.size <= 7

// One stretch of a day.
pub data Window { from: Minute, until: Minute }

// A stretch that people type.
pub data ClockWindow is Json { from: ClockTime, until: ClockTime }
  where from.minute < until.minute, "must end after it starts"

pub fn ClockWindow.minutes(self) -> Window { Window { from: @from.minute, until: @until.minute } }

// The same stretch on some days of every week.
pub data Hours is Json { days: Weekdays, from: ClockTime, until: ClockTime }
  where from.minute < until.minute, "must end after it starts"

pub fn Hours.window(self) -> Window { Window { from: @from.minute, until: @until.minute } }

pub fn Hours.applies_on(self, date: Date) -> Bool { @days.has(Weekday.all[date.weekday() - 1]) }

const ireland = tzdata.load("Europe/Dublin") else panic("the zone comes with tzdata")

pub data Now { date: Date, minute: Minute }

pub fn Now.at(moment: Moment) -> Now {
  local = ireland.to_local(moment)
  Now { date: local.date, minute: local.time.hour * 60 + local.time.minute }
}

test "Irish clocks are an hour ahead of UTC in summer" {
  (winter, summer) = (Date { year: 2027, month: 1, day: 8 }, Date { year: 2027, month: 7, day: 8 })
  expect Now.at(winter.start_of_day()) == Now { date: winter, minute: 0 }
  expect Now.at(summer.start_of_day() - 30m) == Now { date: summer, minute: 30 }
}

test "a time reads back as it's printed" (time_of_day: ClockTime) {
  expect ClockTime.read("{time_of_day}") == time_of_day
}

expect ClockTime.read("08:30") == ClockTime { minute: 510 }
expect ["8:30", "24:01", "08:60", "08:30:10", ""].all(text => ClockTime.read(text) is none)
