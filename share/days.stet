// Timelines count in whole days, so a date is kept as a number.
import time

// The number of days since January 1, 1970.
pub type Day = Int

pub fn date_of(day: Day) -> time.Date {
  // Only thousands of years of pieces could pass the end of the calendar.
  time.Date.from_day_number(day.clamp(-719_528, 2_932_896))
}

// A date that the blogger types. The range catches a year with a digit missing.
pub type EnteredDate = time.Date
  where 2000 <= it.year <= 2099, "Choose a date in the years 2000 to 2099."
