// What a timeline comes to on one day: the reader's tier, and when their membership runs out.
import ./days { Day }
import ./piece { Tier }
import ./standing_lemmas
import ./standing_rules {
  days_canceled, days_used, days_waiting, ends_premium, has_gap, holds, is_next_run, is_paid,
  is_paid_at, is_premium_until, is_standing, is_unbroken, never_paid_from, none_paid, positions,
  runs_out, tier_between, tier_held,
}
import ./timeline { Stretch, Tally, Timeline }
import ./timeline_lemmas { is_right }

// The first and last paid days of a membership that has no gap in it. A break isn't a gap.
pub data Run { first_day: Day, last_day: Day }

pub type Standing =
  | active(tier: Tier, last_day: Day)
  | paused(tier: Tier, last_day: Day)  // A member, on a day when the blogger is away.
  | upcoming(run: Run)                 // All of their waiting time starts later.
  | lapsed(last_day: Day)
  | no_time

pub fn standing(timeline: Timeline, today: Day) -> Standing {
  spec pieces = timeline.pieces
  spec breaks = timeline.breaks
  claim is_standing(pieces, breaks, today, result)

  proof standing_lemmas.shows_paid_days_in_order(timeline)
  ahead = runs_from(timeline, today)
  run = ahead.first() else {
    last_paid = timeline.stretches.last_where(stretch => stretch.use is :paid_by(_))
    return if last_paid is some(stretch) { :lapsed(stretch.until - 1) } else { :no_time }
  }

  proof standing_lemmas.payer_has_the_tier(pieces, breaks, today)
  prove every i in 0..pieces.size {
    if holds(pieces, breaks, i, today) { not has_gap(pieces, breaks, today, run.first_day) }
  } by {
    standing_lemmas.held_until_paid(pieces, breaks, i, today, run.first_day)
  }

  tier =
    better(tier_on(timeline, today), tier_across_break(timeline, today)) else return :upcoming(run)
  if run.first_day == today { :active(tier, run.last_day) } else { :paused(tier, run.last_day) }
}

// `now` is today's standing. If it's Premium, this is the last paid premium day before any basic
// day or gap.
pub fn premium_until(timeline: Timeline, today: Day, now: Standing) -> Day? {
  spec pieces = timeline.pieces
  spec breaks = timeline.breaks
  proved require is_standing(pieces, breaks, today, now)
  claim is_premium_until(pieces, breaks, today, result)

  proof standing_lemmas.shows_the_tier_due(timeline, today, now)
  if now.tier() != :premium { return none }

  var last_day: Day? = none
  stretches = stretches_from(timeline, today)
  for at, stretch in stretches {
    spec reached = if at == 0 { stretches[0].from } else { stretches[at - 1].until }

    invariant every day in today..reached { not ends_premium(pieces, breaks, day) }
    invariant match last_day {
      some(last) => today <= last < reached
        and is_paid_at(pieces, breaks, last, :premium)
        and none_paid(pieces, breaks, last + 1, reached)
      none => none_paid(pieces, breaks, today, reached)
    }

    match stretch.use {
      :paid_by(position) if timeline.pieces[position].tier is :premium =>
        last_day = stretch.until - 1
      :paused => {}
      else => {
        prove ends_premium(pieces, breaks, stretch.from)
        proof standing_lemmas.premium_comes_next(pieces, breaks, today, stretch.from)
        break
      }
    }
  }

  last_day
}

// The runs from `today` on. There's more than one if a piece starts after the others have run out.
pub fn runs_from(timeline: Timeline, today: Day) -> List<Run> {
  spec pieces = timeline.pieces
  spec breaks = timeline.breaks
  claim every k, run in result {
    is_next_run(pieces, breaks, day_after(result, k, today), run)
  }

  claim never_paid_from(pieces, breaks, day_after(result, result.size, today))

  var runs = List<Run>(), is_after_gap = true
  stretches = stretches_from(timeline, today)
  for at, stretch in stretches {
    spec reached = if at == 0 { today } else { stretches[at - 1].until }
    spec resumed = day_after(runs, runs.size, today)

    invariant every k, run in runs { is_unbroken(pieces, breaks, day_after(runs, k, today), run) }
    invariant every k, run in runs {
      if is_after_gap or k < runs.size - 1 { runs_out(pieces, breaks, run.last_day) }
    }

    invariant today <= resumed <= reached and none_paid(pieces, breaks, resumed, reached)
    invariant is_after_gap
      or (runs.size > 0 and at > 0 and not has_gap(pieces, breaks, resumed, reached))

    match stretch.use {
      :paid_by(_) => {
        last_day = stretch.until - 1
        first_day = if is_after_gap { stretch.from } else { runs.pop()?.first_day else never }
        runs.push(Run { first_day, last_day })
        is_after_gap = false
      }
      :paused => {}
      :lapsed => is_after_gap = true
    }
  }

  runs
}

// The day after the first `count` runs.
spec fn day_after(runs: [Run], count: Int, today: Day) -> Int {
  require 0 <= count <= runs.size

  if count == 0 { today } else { runs[count - 1].last_day + 1 }
}

// The timeline from `day` up to its last paid day.
pub fn stretches_from(timeline: Timeline, day: Day) -> List<Stretch> {
  spec pieces = timeline.pieces
  spec breaks = timeline.breaks
  claim every stretch in result { day <= stretch.from < stretch.until }
  claim every stretch in result {
    every d in stretch.from..stretch.until { is_right(pieces, breaks, stretch.use, d) }
  }

  claim every k in 1..result.size { result[k - 1].until == result[k].from }
  claim every d: Int {
    if d >= day and is_paid(pieces, breaks, d) {
      result.size > 0 and result[0].from <= d < result[result.size - 1].until
    }
  }

  proof standing_lemmas.shows_paid_days_in_order(timeline)
  last_paid = timeline.stretches.find_last_where(it => it.use is :paid_by(_)) else return []
  timeline.stretches[..last_paid + 1]
    .filter(stretch => stretch.until > day)
    .map(stretch => Stretch { ..stretch, from: max(stretch.from, day) })
}

// The best tier that the reader has started and not used up.
fn tier_on(timeline: Timeline, today: Day) -> Tier? {
  spec pieces = timeline.pieces
  spec breaks = timeline.breaks
  claim result == tier_held(pieces, breaks, today)

  var best: Tier? = none
  for position, piece in timeline.pieces {
    invariant (best == :premium) == any i in 0..position {
      holds(pieces, breaks, i, today) and pieces[i].tier is :premium
    }

    invariant (best is not none) == any i in 0..position { holds(pieces, breaks, i, today) }

    if piece.starts > today or timeline.tally(position, today).waiting == 0 { continue }
    if best != :premium { best = piece.tier }
  }

  best
}

// If today is in a break that has a paid day on each side, the lower of those two days' tiers.
fn tier_across_break(timeline: Timeline, today: Day) -> Tier? {
  claim result == tier_between(timeline.pieces, timeline.breaks, today)

  if not timeline.breaks.any(pause => pause.covers(today)) { return none }

  stretches = timeline.stretches
  before = stretches.find_last_where(it => it.from < today and it.use is not :paused)
  after = stretches.find_where(it => it.from > today and it.use is not :paused)
  proof standing_lemmas.has_both_sides(timeline, today, before, after)
  (:paid_by(earlier), :paid_by(later)) =
    (stretches[try before].use, stretches[try after].use) else return none
  if timeline.pieces[earlier].tier is :basic { :basic } else { timeline.pieces[later].tier }
}

fn better(one: Tier?, other: Tier?) -> Tier? {
  if one is none or other == :premium { other } else { one }
}

// All of the reader's pieces added up, or just those of one tier.
pub fn total(timeline: Timeline, today: Day, tier: Tier? = none) -> Tally {
  spec pieces = timeline.pieces
  spec breaks = timeline.breaks
  spec counted = positions(pieces, tier, pieces.size)
  claim result.used == counted.sum(i => days_used(pieces, breaks, i, today))
  claim result.waiting == counted.sum(i => days_waiting(pieces, breaks, i, today))
  claim result.canceled == counted.sum(i => days_canceled(pieces, breaks, i))

  // Every day granted is counted exactly once.
  claim result.used + result.waiting + result.canceled
    == pieces.sum(piece => if tier is none or tier == piece.tier { Int(piece.days) } else { 0 })

  var sum = Tally { used: 0, waiting: 0, canceled: 0 }
  for position, piece in timeline.pieces {
    spec done = positions(pieces, tier, position)

    invariant sum.used == done.sum(i => days_used(pieces, breaks, i, today))
    invariant sum.waiting == done.sum(i => days_waiting(pieces, breaks, i, today))
    invariant sum.canceled == done.sum(i => days_canceled(pieces, breaks, i))

    if tier is some(wanted) and piece.tier != wanted { continue }
    tally = timeline.tally(position, today)
    sum.used += tally.used
    sum.waiting += tally.waiting
    sum.canceled += tally.canceled
  }

  sum
}

pub fn Standing.tier(self) -> Tier? {
  match self {
    :active(tier, _) | :paused(tier, _) => tier
    else => none
  }
}

pub fn Standing.last_day(self) -> Day? {
  match self {
    :active(_, day) | :paused(_, day) | :lapsed(day) => day
    :upcoming(run) => run.last_day
    :no_time => none
  }
}
