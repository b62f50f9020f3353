// The steps from the day-by-day rules that standing.stet's proofs need.
import ./blog_break { Break }
import ./clock_rules { days_left, is_ahead, is_break, is_ready, pays }
import ./days { Day }
import ./piece { Piece, Tier }
import ./standing { Standing }
import ./standing_rules {
  days_waiting, holds, is_gap, is_one_break, is_paid, is_paid_after, is_paid_at, is_paid_before,
  is_standing, never_paid_from, none_paid, tier_due, tier_held,
}
import ./timeline { Timeline }
import ./timeline_lemmas { only_paying_costs, only_runs_down, stays_spent }

// Each paid day is in a stretch, and the stretches go forward.
pub proof fn shows_paid_days_in_order(timeline: Timeline) {
  claim every day: Int {
    if is_paid(timeline.pieces, timeline.breaks, day) {
      any stretch in timeline.stretches {
        stretch.from <= day < stretch.until and stretch.use is :paid_by(_)
      }
    }
  }

  claim every k in 0..timeline.stretches.size {
    every j in 0..k { timeline.stretches[j].until <= timeline.stretches[k].from }
  }
}

// There's a paid day to come just if some piece has a day waiting.
pub proof fn waiting_days_are_paid(timeline: Timeline, today: Day) {
  spec pieces = timeline.pieces
  spec breaks = timeline.breaks
  claim never_paid_from(pieces, breaks, today)
    == every i in 0..pieces.size { days_waiting(pieces, breaks, i, today) == 0 }

  prove every i in 0..pieces.size {
    days_waiting(pieces, breaks, i, today) == 0 or not never_paid_from(pieces, breaks, today)
  } by {
    waiting_piece_pays(timeline, i, today)
  }
}

proof fn waiting_piece_pays(timeline: Timeline, i: Int, today: Day) {
  require 0 <= i < timeline.pieces.size

  spec pieces = timeline.pieces
  spec breaks = timeline.breaks
  claim days_waiting(pieces, breaks, i, today) == 0 or not never_paid_from(pieces, breaks, today)

  if pieces[i].canceled_on is some(canceled_on) {
    stays_spent(pieces, breaks, i, canceled_on, today)
    if today < canceled_on { only_paying_costs(pieces, breaks, i, today, canceled_on) }
  }
}

// On a paid day, the best tier that the reader holds is the one that pays.
pub proof fn payer_has_the_tier(pieces: [Piece], breaks: [Break], day: Int) {
  claim every i in 0..pieces.size {
    if pays(pieces, breaks, i, day) { tier_held(pieces, breaks, day) == pieces[i].tier }
  }
}

// Until the next paid day, a piece that's held loses nothing, and so there's no gap.
pub proof fn held_until_paid(pieces: [Piece], breaks: [Break], i: Int, from: Int, until: Int) {
  require 0 <= i < pieces.size and from <= until
  require holds(pieces, breaks, i, from) and none_paid(pieces, breaks, from, until)
  claim days_left(pieces, breaks, i, until) == days_left(pieces, breaks, i, from)
  claim every day in from..=until { not is_gap(pieces, breaks, day) }
  decreases until - from

  if from < until { held_until_paid(pieces, breaks, i, from, until - 1) }
  one_is_first(pieces, breaks, until, pieces.size)
}

// If any of the first `count` pieces is ready, then one of them is first in line.
proof fn one_is_first(pieces: [Piece], breaks: [Break], day: Int, count: Int) {
  require 0 <= count <= pieces.size
  claim if any i in 0..count { is_ready(pieces, breaks, i, day) } {
    any i in 0..count {
      is_ready(pieces, breaks, i, day) and every j in 0..count {
        not (is_ahead(pieces, j, i) and is_ready(pieces, breaks, j, day))
      }
    }
  }

  if count > 0 { one_is_first(pieces, breaks, day, count - 1) }
}

// ## The days on each side of a break

spec fn tier_of(timeline: Timeline, k: Size?) -> Tier? {
  :paid_by(payer) = (try timeline.stretches.get(try k)).use else return none
  (try timeline.pieces.get(payer)).tier
}

// The days on each side of today's break are in the nearest stretches that aren't breaks.
pub proof fn has_both_sides(timeline: Timeline, today: Day, before: Size?, after: Size?) {
  spec stretches = timeline.stretches
  spec pieces = timeline.pieces
  spec breaks = timeline.breaks

  require is_break(breaks, today)
  require before == stretches.find_last_where(it => it.from < today and it.use is not :paused)
  require after == stretches.find_where(it => it.from > today and it.use is not :paused)

  claim every tier: Tier {
    if is_paid_before(pieces, breaks, today, tier) { tier_of(timeline, before) == tier }
  }

  claim every tier: Tier {
    if is_paid_after(pieces, breaks, today, tier) { tier_of(timeline, after) == tier }
  }

  claim if tier_of(timeline, before) is some(earlier) and tier_of(timeline, after) is some(later) {
    is_paid_before(pieces, breaks, today, earlier) and is_paid_after(pieces, breaks, today, later)
  }

  shows_paid_days_in_order(timeline)
  prove every stretch in stretches { (stretch.use is :paused) == is_break(breaks, stretch.from) }
  prove every stretch in stretches {
    if stretch.from <= today < stretch.until { stretch.use is :paused }
  }

  if before is some(j) and after is some(k) {
    only_breaks_between(timeline, j, k)
    prove is_one_break(breaks, stretches[j].until, today + 1)
    if tier_of(timeline, j) is some(tier) {
      prove is_paid_at(pieces, breaks, stretches[j].until - 1, tier)
    }

    if tier_of(timeline, k) is some(tier) {
      prove is_paid_at(pieces, breaks, stretches[k].from, tier)
    }
  }
}

proof fn only_breaks_between(timeline: Timeline, before: Int, after: Int) {
  spec stretches = timeline.stretches

  require 0 <= before < after < stretches.size
  require every k in before + 1..after { stretches[k].use is :paused }

  claim every day in stretches[before].until..stretches[after].from {
    is_break(timeline.breaks, day)
  }

  decreases after - before

  if before + 1 < after { only_breaks_between(timeline, before, after - 1) }
}

// ## Keeping a tier

pub proof fn shows_the_tier_due(timeline: Timeline, today: Day, shown: Standing) {
  require is_standing(timeline.pieces, timeline.breaks, today, shown)
  claim shown.tier() == tier_due(timeline.pieces, timeline.breaks, today)

  waiting_days_are_paid(timeline, today)
  payer_has_the_tier(timeline.pieces, timeline.breaks, today)
}

// For a reader who's Premium today, the next day that isn't in a break is a premium one.
pub proof fn premium_comes_next(pieces: [Piece], breaks: [Break], today: Int, day: Int) {
  require today <= day and tier_due(pieces, breaks, today) == :premium
  claim if (every earlier in today..day { is_break(breaks, earlier) })
      and not is_break(breaks, day) {
    is_paid_at(pieces, breaks, day, :premium)
  }

  payer_has_the_tier(pieces, breaks, day)
  prove every i in 0..pieces.size {
    if holds(pieces, breaks, i, today) and none_paid(pieces, breaks, today, day) {
      holds(pieces, breaks, i, day) and not is_gap(pieces, breaks, day)
    }
  } by {
    held_until_paid(pieces, breaks, i, today, day)
  }
}

spec fn is_at_least(shown: Tier?, tier: Tier) -> Bool { shown == tier or shown == :premium }

spec fn is_paid_at_least(pieces: [Piece], breaks: [Break], day: Int, tier: Tier) -> Bool {
  is_paid_at(pieces, breaks, day, tier) or is_paid_at(pieces, breaks, day, :premium)
}

// `last` is paid for at this tier or a better one, and so is each day before it that's not a break.
spec fn lasts(pieces: [Piece], breaks: [Break], tier: Tier, from: Int, last: Int) -> Bool {
  is_paid_at_least(pieces, breaks, last, tier) and every day in from..last {
    is_break(breaks, day) or is_paid_at_least(pieces, breaks, day, tier)
  }
}

// While a tier lasts, it's due on each day if it was due on the day before.
pub proof fn stays_due(
  pieces: [Piece],
  breaks: [Break],
  tier: Tier,
  from: Int,
  day: Int,
  last: Int,
) {
  require from <= day <= last and lasts(pieces, breaks, tier, from, last)
  require is_at_least(tier_due(pieces, breaks, from), tier)
  claim is_at_least(tier_due(pieces, breaks, day), tier)
  decreases day - from

  if from < day {
    stays_due(pieces, breaks, tier, from, day - 1, last)
    payer_has_the_tier(pieces, breaks, day)
    if is_break(breaks, day) { break_ends_paid(pieces, breaks, tier, day, last) }
  }
}

proof fn break_ends_paid(pieces: [Piece], breaks: [Break], tier: Tier, day: Int, last: Int) {
  require day <= last and is_break(breaks, day) and lasts(pieces, breaks, tier, day, last)
  claim is_paid_after(pieces, breaks, day, tier) or is_paid_after(pieces, breaks, day, :premium)
  decreases last - day

  if is_break(breaks, day + 1) { break_ends_paid(pieces, breaks, tier, day + 1, last) }
}
