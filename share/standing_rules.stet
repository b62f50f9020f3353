// What a reader should be told, said in terms of the days in clock_rules.stet. None of this is ever
// run. standing.stet is proved to agree with it, and shares no code with it.
import ./blog_break { Break }
import ./clock_rules { days_left }
import ./piece { Piece, Tier }

// ## Totals

pub spec fn days_used(pieces: [Piece], breaks: [Break], i: Int, today: Int) -> Int {
  require 0 <= i < pieces.size

  pieces[i].days - days_left(pieces, breaks, i, today)
}

// What piece `i` had left when it was canceled.
pub spec fn days_canceled(pieces: [Piece], breaks: [Break], i: Int) -> Int {
  require 0 <= i < pieces.size

  if pieces[i].canceled_on is some(day) { days_left(pieces, breaks, i, day) } else { 0 }
}

pub spec fn days_waiting(pieces: [Piece], breaks: [Break], i: Int, today: Int) -> Int {
  require 0 <= i < pieces.size

  days_left(pieces, breaks, i, today) - days_canceled(pieces, breaks, i)
}

// The positions below `end` of one tier's pieces, or of all of them.
pub spec fn positions(pieces: [Piece], tier: Tier?, end: Int) -> [Int] {
  require 0 <= end <= pieces.size

  range_list(0, end).filter(i => tier is none or tier == pieces[i].tier)
}
