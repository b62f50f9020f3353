// How a reader's time runs, said a day at a time. None of this is ever run. timeline.stet is proved
// to agree with it, and shares no code with it.
import ./blog_break { Break }
import ./piece { Piece }

// How many of piece `i`'s days are unspent on the morning of `day`.
pub spec fn days_left(pieces: [Piece], breaks: [Break], i: Int, day: Int) -> Int {
  require 0 <= i < pieces.size
  claim 0 <= result <= pieces[i].days
  claim if day <= pieces[i].starts { result == pieces[i].days }
  decreases (max(0, day - first_start(pieces)), 0)

  if day <= first_start(pieces) { return pieces[i].days }
  days_left(pieces, breaks, i, day - 1) - (if pays(pieces, breaks, i, day - 1) { 1 } else { 0 })
}

// A day that isn't in a break is paid for by the first in line of the pieces that are ready.
pub spec fn pays(pieces: [Piece], breaks: [Break], i: Int, day: Int) -> Bool {
  require 0 <= i < pieces.size
  decreases (max(0, day - first_start(pieces)), 2)

  not is_break(breaks, day) and is_ready(pieces, breaks, i, day) and every j in 0..pieces.size {
    not (is_ahead(pieces, j, i) and is_ready(pieces, breaks, j, day))
  }
}

// A piece is ready if it has started, hasn't been canceled and has days left.
pub spec fn is_ready(pieces: [Piece], breaks: [Break], i: Int, day: Int) -> Bool {
  require 0 <= i < pieces.size
  decreases (max(0, day - first_start(pieces)), 1)

  pieces[i].starts <= day
    and (if pieces[i].canceled_on is some(canceled_on) { day < canceled_on })
    and days_left(pieces, breaks, i, day) > 0
}

// Premium goes before basic, then the earlier start, and then the piece that was entered first.
pub spec fn is_ahead(pieces: [Piece], i: Int, j: Int) -> Bool {
  require 0 <= i < pieces.size and 0 <= j < pieces.size

  if pieces[i].tier != pieces[j].tier { return pieces[i].tier is :premium }
  if pieces[i].starts != pieces[j].starts { return pieces[i].starts < pieces[j].starts }
  i < j
}

pub spec fn is_break(breaks: [Break], day: Int) -> Bool {
  any pause in breaks { pause.from <= day < pause.until }
}

pub spec fn first_start(pieces: [Piece]) -> Int {
  claim every piece in pieces { result <= piece.starts }

  pieces.map(piece => piece.starts).min() else 0
}
