// The tests' dates. Every scene starts on `monday`, just after 09:00.
import time { Date }

pub const monday = "2027-03-01"
pub const tuesday = "2027-03-02"
pub const wednesday = "2027-03-03"
pub const thursday = "2027-03-04"
pub const saturday = "2027-03-06"

// For scenes that first move the clock on to Tuesday, so that they have a yesterday.
pub const yesterday = monday
pub const today = tuesday
pub const tomorrow = wednesday
pub const day_after = thursday
pub const next_week = "2027-03-09"

// A day, as it's written in a path.
pub const volvo_monday = "{monday}/volvo"
pub const volvo_today = "{today}/volvo"

pub fn as_date(text: Str) -> Date { Date.read(text) else panic("a date is like 2027-03-01") }
