// Where days fall across a drawing.
import locale
import time
import ../../share/days { Day, date_of }

// The days that a drawing has room for. `until` is the first day past its edge.
pub data Scale { from: Day, until: Day } where from < until

// Both are percentages of the drawing's width.
pub data Place { left: F64, width: F64 }

pub data Tick { key day: Day, label: Text }

pub fn Scale.percent(self, day: Day) -> F64 { F64(day - @from) * 100.0 / F64(@until - @from) }

// The part of a span that's in the drawing, if any is.
pub fn Scale.place(self, from: Day, until: Day) -> Place? {
  (first, end) = (max(from, @from), min(until, @until))
  if first >= end { return none }
  Place { left: @percent(first), width: @percent(end) - @percent(first) }
}

const most_ticks = 8

// Marks the starts of months, skipping as many as it takes to leave room for their names.
pub fn Scale.ticks(self) -> List<Tick> {
  (first, last) = (date_of(@from).year_month(), date_of(@until - 1).year_month())
  months =
    first.through(last).filter(month => 0.0 <= @percent(month.first_day().day_number()) < 94.0)
  step = [1, 2, 3, 6, 12].first_where(it => months.size <= it * most_ticks)
    else (12 * months.size.ceil_div(12 * most_ticks))

  months.filter(month => (month.year * 12 + month.month - 1) % step == 0).map(tick_for)
}

fn tick_for(month: time.YearMonth) -> Tick {
  label: Text = if month.month == 1 {
    "{month.year}"
  } else {
    locale.month_name(month.month, short: true)
  }

  Tick { day: month.first_day().day_number(), label }
}
