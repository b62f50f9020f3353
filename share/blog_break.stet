// A break is a run of days on which the blogger is away, and nobody's time runs.
import json { Json }
import ./days { Day }
import ./piece { Note }

pub const longest_break = 366

// `until` is the first day after it.
pub data Break { key from: Day, until: Day, reason: Note, entered_on: Day }
  where from < until <= from + longest_break

pub Break is Json

pub fn Break.covers(self, day: Day) -> Bool { @from <= day < @until }

pub type CallOff = remove | end_yesterday

// What calling this break off today would do, or none if it's too late. On the day that it's
// entered it can be removed whole, even from the past, since its dates may have been a slip.
pub fn Break.call_off(self, today: Day) -> CallOff? {
  if @from >= today or @entered_on == today { return :remove }
  if @until > today { :end_yesterday } else { none }
}

// How many of a break's days have passed.
pub fn days_before(from: Day, until: Day, today: Day) -> Int {
  claim result == range_list(from, until).count(day => day < today)

  proof counts_days_before(from, until, today)
  max(0, min(until, today) - from)
}

proof fn counts_days_before(from: Int, until: Int, today: Int) {
  spec count = range_list(from, until).count(day => day < today)
  claim count
    == if until <= from or today <= from {
      0
    } else if today < until {
      today - from
    } else {
      until - from
    }

  decreases max(0, until - from)

  if from < until { counts_days_before(from, until - 1, today) }
}
