// The steps from the day-by-day rules that standing.stet's proofs need.
import ./blog_break { Break }
import ./clock_rules { days_left, is_ahead, is_ready, pays }
import ./days { Day }
import ./piece { Piece }
import ./standing_rules {
  days_waiting, holds, is_gap, is_paid, never_paid_from, none_paid, tier_held,
}
import ./timeline { Timeline }
import ./timeline_lemmas { only_paying_costs, only_runs_down, stays_spent }

// Each paid day is in a stretch, and the stretches go forward.
pub proof fn shows_paid_days_in_order(timeline: Timeline) {
  claim every day: Int {
    if is_paid(timeline.pieces, timeline.breaks, day) {
      any stretch in timeline.stretches {
        stretch.from <= day < stretch.until and stretch.use is :paid_by(_)
      }
    }
  }

  claim every k in 0..timeline.stretches.size {
    every j in 0..k { timeline.stretches[j].until <= timeline.stretches[k].from }
  }
}

// There's a paid day to come just if some piece has a day waiting.
pub proof fn waiting_days_are_paid(timeline: Timeline, today: Day) {
  spec pieces = timeline.pieces
  spec breaks = timeline.breaks
  claim never_paid_from(pieces, breaks, today)
    == every i in 0..pieces.size { days_waiting(pieces, breaks, i, today) == 0 }

  prove every i in 0..pieces.size {
    days_waiting(pieces, breaks, i, today) == 0 or not never_paid_from(pieces, breaks, today)
  } by {
    waiting_piece_pays(timeline, i, today)
  }
}

proof fn waiting_piece_pays(timeline: Timeline, i: Int, today: Day) {
  require 0 <= i < timeline.pieces.size

  spec pieces = timeline.pieces
  spec breaks = timeline.breaks
  claim days_waiting(pieces, breaks, i, today) == 0 or not never_paid_from(pieces, breaks, today)

  if pieces[i].canceled_on is some(canceled_on) {
    stays_spent(pieces, breaks, i, canceled_on, today)
    if today < canceled_on { only_paying_costs(pieces, breaks, i, today, canceled_on) }
  }
}

// On a paid day, the best tier that the reader holds is the one that pays.
pub proof fn payer_has_the_tier(pieces: [Piece], breaks: [Break], day: Int) {
  claim every i in 0..pieces.size {
    if pays(pieces, breaks, i, day) { tier_held(pieces, breaks, day) == pieces[i].tier }
  }
}

// Until the next paid day, a piece that's held loses nothing, and so there's no gap.
pub proof fn held_until_paid(pieces: [Piece], breaks: [Break], i: Int, from: Int, until: Int) {
  require 0 <= i < pieces.size and from <= until
  require holds(pieces, breaks, i, from) and none_paid(pieces, breaks, from, until)
  claim days_left(pieces, breaks, i, until) == days_left(pieces, breaks, i, from)
  claim every day in from..=until { not is_gap(pieces, breaks, day) }
  decreases until - from

  if from < until { held_until_paid(pieces, breaks, i, from, until - 1) }
  one_is_first(pieces, breaks, until, pieces.size)
}

// If any of the first `count` pieces is ready, then one of them is first in line.
proof fn one_is_first(pieces: [Piece], breaks: [Break], day: Int, count: Int) {
  require 0 <= count <= pieces.size
  claim if any i in 0..count { is_ready(pieces, breaks, i, day) } {
    any i in 0..count {
      is_ready(pieces, breaks, i, day) and every j in 0..count {
        not (is_ahead(pieces, j, i) and is_ready(pieces, breaks, j, day))
      }
    }
  }

  if count > 0 { one_is_first(pieces, breaks, day, count - 1) }
}
