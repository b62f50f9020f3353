// The inductions that timeline.stet's proofs need.
import ./blog_break { Break }
import ./clock_rules { days_left, is_break, is_ready, pays }
import ./piece { Piece }
import ./timeline { Use }

pub spec fn is_right(pieces: [Piece], breaks: [Break], use: Use, day: Int) -> Bool {
  match use {
    :paid_by(i) => i < pieces.size and pays(pieces, breaks, i, day)
    :paused => is_break(breaks, day)
    :lapsed => not is_break(breaks, day)
      and every i in 0..pieces.size { not is_ready(pieces, breaks, i, day) }
  }
}

pub spec fn are_left(pieces: [Piece], breaks: [Break], left: [Int], day: Int) -> Bool {
  left.size == pieces.size
    and every i in 0..pieces.size { left[i] == days_left(pieces, breaks, i, day) }
}

// Piece `i` has run out, or is canceled before it could pay for another day.
pub spec fn is_spent(pieces: [Piece], breaks: [Break], i: Int, day: Int) -> Bool {
  require 0 <= i < pieces.size

  days_left(pieces, breaks, i, day) == 0
    or (pieces[i].canceled_on is some(canceled_on) and canceled_on <= max(day, pieces[i].starts))
}

// Nothing starts, ends or is canceled after `from` and before `until`.
pub spec fn is_steady(pieces: [Piece], breaks: [Break], from: Int, until: Int) -> Bool {
  (every piece in pieces {
    not (from < piece.starts < until)
      and not (piece.canceled_on is some(day) and from < day < until)
  })
    and every pause in breaks {
      not (from < pause.from < until) and not (from < pause.until < until)
    }
}

// While things are steady, what happens on one day happens on the next, until its payer runs out.
pub proof fn carries_on(pieces: [Piece], breaks: [Break], use: Use, from: Int, until: Int) {
  require from <= until and is_steady(pieces, breaks, from, until)
  require is_right(pieces, breaks, use, from)
  require if use is :paid_by(i) { until - from <= days_left(pieces, breaks, i, from) }
  claim every day in from..until { is_right(pieces, breaks, use, day) }
  claim every i in 0..pieces.size {
    every day in from..=until {
      days_left(pieces, breaks, i, day)
        == days_left(pieces, breaks, i, from)
          - (if use is :paid_by(payer) and payer == i { day - from } else { 0 })
    }
  }

  decreases until - from

  if from < until { carries_on(pieces, breaks, use, from, until - 1) }
}

pub proof fn stays_spent(pieces: [Piece], breaks: [Break], i: Int, from: Int, later: Int) {
  require 0 <= i < pieces.size
  claim if is_spent(pieces, breaks, i, from) and from <= later {
    days_left(pieces, breaks, i, later) == days_left(pieces, breaks, i, from)
  }

  decreases max(0, later - from)

  if from < later { stays_spent(pieces, breaks, i, from, later - 1) }
}

pub proof fn only_runs_down(pieces: [Piece], breaks: [Break], i: Int, from: Int, later: Int) {
  require 0 <= i < pieces.size and from <= later
  claim days_left(pieces, breaks, i, later) <= days_left(pieces, breaks, i, from)
  decreases later - from

  if from < later { only_runs_down(pieces, breaks, i, from, later - 1) }
}

pub proof fn only_paying_costs(pieces: [Piece], breaks: [Break], i: Int, from: Int, later: Int) {
  require 0 <= i < pieces.size and from <= later
  claim days_left(pieces, breaks, i, later) == days_left(pieces, breaks, i, from)
    or any day in from..later { pays(pieces, breaks, i, day) }
  decreases later - from

  if from < later { only_paying_costs(pieces, breaks, i, from, later - 1) }
}
