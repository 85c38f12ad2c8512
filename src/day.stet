// Days, as numbers that can be compared and stepped through.
import time

// A day in the years 0 to 9999, counted from 1970-01-01.
pub type Day = time.DayNumber

pub const first_day = -719_528
pub const last_day = 2_932_896

// A number of days. The largest is all the days that there are.
pub type Length = Int where 1 <= it <= last_day - first_day + 1

// Both ends are included. It has no days if `to` is before `from`.
pub data Period { from: Day, to: Day }

pub const all_time = Period { from: first_day, to: last_day }

pub fn only(day: Day) -> Period { Period { from: day, to: day } }

pub fn Period.has(self, day: Day) -> Bool { @from <= day <= @to }

pub fn Period.overlap(self, other: Period) -> Period {
  Period { from: max(@from, other.from), to: min(@to, other.to) }
}

pub table Weekday | title: Str {
  monday          | "Monday"
  tuesday         | "Tuesday"
  wednesday       | "Wednesday"
  thursday        | "Thursday"
  friday          | "Friday"
  saturday        | "Saturday"
  sunday          | "Sunday"
}

pub fn date_of(day: Day) -> time.Date { time.Date.from_day_number(day) }

pub fn month_around(day: Day) -> Period {
  claim result.has(day)
  claim every other: Day {
    if result.has(other) { date_of(other).month == date_of(day).month }
  }

  date = date_of(day)
  Period {
    from: day - date.day + 1,
    to: day - date.day + time.days_in_month(date.year, date.month),
  }
}

// Day 0 was a Thursday.
pub fn weekday_of(day: Day) -> Weekday { Weekday.all[(day + 3).floor_mod(7)] }

// Writes a day as "2027-01-09 Sat".
pub fn show_day(day: Day) -> Text { "{date_of(day)} {weekday_of(day).title.first_bytes(3)}" }

// Returns Easter Sunday of the Gregorian calendar, by the method of Meeus, Jones and Butcher.
pub fn easter_in(year: time.Year) -> Int {
  golden = year % 19
  century = year / 100
  moon_correction = (century - (century + 8) / 25 + 1) / 3
  to_full_moon = (19 * golden + century - century / 4 - moon_correction + 15).floor_mod(30)
  leap_shift = 2 * (century % 4) + 2 * (year % 100 / 4) - year % 4
  to_sunday = (32 + leap_shift - to_full_moon).floor_mod(7)
  weeks_early = (golden + 11 * to_full_moon + 22 * to_sunday) / 451
  earliest = time.Date { year, month: 3, day: 22 }
  earliest.day_number() + to_full_moon + to_sunday - 7 * weeks_early
}
