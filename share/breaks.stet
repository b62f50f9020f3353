// A break is a run of days on which the blogger is away, and nobody's time runs.
import json { Json }
import ./days { Day }
import ./piece { Note }

pub const longest_break = 366

// `until` is the first day after it.
pub data Break { key from: Day, until: Day, reason: Note, entered_on: Day }
  where from < until <= from + longest_break

pub Break is Json

pub fn Break.covers(self, day: Day) -> Bool { @from <= day < @until }
