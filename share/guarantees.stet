// What a reader can count on, worded from their side. These follow from clock_rules.stet, and so
// they check those rules as well as the code.
import ./blog_break { Break }
import ./clock_rules { days_left, is_ahead, is_break, is_ready, pays }
import ./days { Day }
import ./piece { Piece }
import ./standing { premium_until, standing }
import ./standing_lemmas
import ./standing_rules { days_used, days_waiting, tier_due }
import ./timeline { Timeline }

// I'm never charged twice for one day, or at all for a day in a break.
pub proof fn a_day_costs_one_at_most(pieces: [Piece], breaks: [Break], day: Int, i: Size, j: Size) {
  require i < pieces.size and j < pieces.size and i != j
  claim not (is_charged(pieces, breaks, i, day) and is_charged(pieces, breaks, j, day))
  claim if is_break(breaks, day) { not is_charged(pieces, breaks, i, day) }
}

// While I have premium time that has started, each day is a premium one or is in a break.
pub proof fn premium_never_waits_for_basic(timeline: Timeline, day: Int, i: Size) {
  require i < timeline.pieces.size and timeline.pieces[i].tier is :premium
  require is_ready(timeline.pieces, timeline.breaks, i, day)
  claim every stretch in timeline.stretches {
    if stretch.from <= day < stretch.until {
      match stretch.use {
        :paid_by(payer) => timeline.pieces[payer].tier is :premium
        :paused => is_break(timeline.breaks, day)
        :lapsed => false
      }
    }
  }
}

// If I'm told that I'm a member until some day, then unless the pieces or the breaks change, I'm
// told the same last day on each day up to it, and have a tier on each of them.
pub proof fn the_last_day_is_kept(timeline: Timeline, today: Day, last_day: Day, later: Day) {
  require standing(timeline, today).tier() is not none
  require standing(timeline, today).last_day() == last_day and today <= later <= last_day
  claim standing(timeline, later).last_day() == last_day
  claim standing(timeline, later).tier() is not none

  the_best_tier_is_shown(timeline, today)
  the_best_tier_is_shown(timeline, later)
  standing_lemmas.stays_due(timeline.pieces, timeline.breaks, :basic, today, later, last_day)
}

// Unless the pieces or the breaks change, I'm Premium on every day through my "Premium until".
pub proof fn premium_is_kept(timeline: Timeline, today: Day, last_day: Day, later: Day) {
  require premium_until(timeline, today, standing(timeline, today)) == last_day
  require today <= later <= last_day
  claim standing(timeline, later).tier() == :premium

  the_best_tier_is_shown(timeline, later)
  standing_lemmas.stays_due(timeline.pieces, timeline.breaks, :premium, today, later, last_day)
}

// My membership really does run out then.
pub proof fn the_last_day_is_the_last(timeline: Timeline, today: Day, day_after: Day) {
  require standing(timeline, today).last_day() is some(last_day) and day_after == last_day + 1
  claim standing(timeline, day_after).tier() is none
}

// I'm told that I have no time left just when none of my pieces has a day waiting.
pub proof fn ended_means_nothing_waits(timeline: Timeline, today: Day) {
  claim (standing(timeline, today) is :lapsed(_) | :no_time) == every i in 0..timeline.pieces.size {
    days_waiting(timeline.pieces, timeline.breaks, i, today) == 0
  }

  standing_lemmas.waiting_days_are_paid(timeline, today)
}

// I'm always shown the best tier that I've started and not used up, or else a better one that's
// paid for on both sides of today's break, and never any other.
pub proof fn the_best_tier_is_shown(timeline: Timeline, today: Day) {
  claim standing(timeline, today).tier() == tier_due(timeline.pieces, timeline.breaks, today)

  standing_lemmas.shows_the_tier_due(timeline, today, standing(timeline, today))
}

// Canceling piece `k` today cancels just its waiting days. Every other piece has used as many as
// before, has at least as many waiting, and gets none of them later than it would have.
pub proof fn canceling_spares_the_others(before: Timeline, after: Timeline, k: Size, today: Day) {
  require is_cancellation(before.pieces, after.pieces, k, today) and after.breaks == before.breaks
  claim after.tally(k, today).canceled == before.tally(k, today).waiting
  claim after.tally(k, today).waiting == 0
  claim every i in 0..before.pieces.size {
    after.tally(i, today).used == before.tally(i, today).used
      and (i == k or after.tally(i, today).waiting >= before.tally(i, today).waiting)
  }

  claim every i in 0..before.pieces.size {
    every day: Int {
      i == k
        or days_left(after.pieces, after.breaks, i, day)
          <= days_left(before.pieces, before.breaks, i, day)
    }
  }

  prove every day: Int {
    is_no_worse(before.pieces, after.pieces, before.breaks, k, today, day)
  } by {
    cancellation_by_day(before.pieces, after.pieces, before.breaks, k, today, day)
  }
}

// Piece `i` has used as many days as before, and has at least as many waiting.
pub spec fn is_spared(
  before: [Piece],
  after: [Piece],
  breaks: [Break],
  i: Int,
  today: Day,
) -> Bool {
  require 0 <= i < before.size and after.size == before.size

  days_used(after, breaks, i, today) == days_used(before, breaks, i, today)
    and days_waiting(after, breaks, i, today) >= days_waiting(before, breaks, i, today)
}

// The same without the timelines, for the server's claim on canceling.
pub proof fn others_are_spared(
  before: [Piece],
  after: [Piece],
  breaks: [Break],
  k: Int,
  today: Day,
) {
  require is_cancellation(before, after, k, today)
  claim every i in 0..before.size { i == k or is_spared(before, after, breaks, i, today) }

  prove every day: Int { is_no_worse(before, after, breaks, k, today, day) } by {
    cancellation_by_day(before, after, breaks, k, today, day)
  }
}

spec fn is_charged(pieces: [Piece], breaks: [Break], i: Int, day: Int) -> Bool {
  require 0 <= i < pieces.size

  days_left(pieces, breaks, i, day + 1) < days_left(pieces, breaks, i, day)
}

pub spec fn is_cancellation(before: [Piece], after: [Piece], k: Int, today: Day) -> Bool {
  0 <= k < before.size
    and before[k].canceled_on is none
    and after == before.with_item_at(k, Piece { ..before[k], canceled_on: today })
}

// The past is the same, and from today the other pieces can only move up.
spec fn is_no_worse(
  before: [Piece],
  after: [Piece],
  breaks: [Break],
  k: Int,
  today: Int,
  day: Int,
) -> Bool {
  require after.size == before.size

  every i in 0..before.size {
    if day <= today {
      days_left(after, breaks, i, day) == days_left(before, breaks, i, day)
    } else {
      i == k or days_left(after, breaks, i, day) <= days_left(before, breaks, i, day)
    }
  }
}

proof fn cancellation_by_day(
  before: [Piece],
  after: [Piece],
  breaks: [Break],
  k: Int,
  today: Day,
  day: Int,
) {
  require is_cancellation(before, after, k, today)
  claim is_no_worse(before, after, breaks, k, today, day)
  decreases max(0, day - clock_rules.first_start(before))

  if day > clock_rules.first_start(before) {
    cancellation_by_day(before, after, breaks, k, today, day - 1)
  }
}
