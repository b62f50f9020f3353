// What a timeline comes to on one day: the reader's tier, and when their membership runs out.
import ./days { Day }
import ./piece { Tier }
import ./standing_rules { days_canceled, days_used, days_waiting, positions }
import ./timeline { Stretch, Tally, Timeline }

// The first and last paid days of a membership that has no gap in it. A break isn't a gap.
pub data Run { first_day: Day, last_day: Day }

pub type Standing =
  | active(tier: Tier, last_day: Day)
  | paused(tier: Tier, last_day: Day)  // A member, on a day when the blogger is away.
  | upcoming(run: Run)                 // All of their waiting time starts later.
  | lapsed(last_day: Day)
  | no_time

pub fn standing(timeline: Timeline, today: Day) -> Standing {
  ahead = runs_from(timeline, today)
  run = ahead.first() else {
    last_paid = timeline.stretches.last_where(stretch => stretch.use is :paid_by(_))
    return if last_paid is some(stretch) { :lapsed(stretch.until - 1) } else { :no_time }
  }

  tier = tier_on(timeline, today) else return :upcoming(run)
  if run.first_day == today { :active(tier, run.last_day) } else { :paused(tier, run.last_day) }
}

// The runs from `today` on. There's more than one if a piece starts after the others have run out.
pub fn runs_from(timeline: Timeline, today: Day) -> List<Run> {
  var runs = List<Run>(), is_after_gap = true
  for stretch in stretches_from(timeline, today) {
    match stretch.use {
      :paid_by(_) => {
        last_day = stretch.until - 1
        first_day = if is_after_gap { stretch.from } else { runs.pop()?.first_day else never }
        runs.push(Run { first_day, last_day })
        is_after_gap = false
      }
      :paused => {}
      :lapsed => is_after_gap = true
    }
  }

  runs
}

// The timeline from `day` up to its last paid day.
pub fn stretches_from(timeline: Timeline, day: Day) -> List<Stretch> {
  last_paid = timeline.stretches.find_last_where(it => it.use is :paid_by(_)) else return []
  timeline.stretches[..last_paid + 1]
    .filter(stretch => stretch.until > day)
    .map(stretch => Stretch { ..stretch, from: max(stretch.from, day) })
}

// The best tier that the reader has started and not used up.
fn tier_on(timeline: Timeline, today: Day) -> Tier? {
  var best: Tier? = none
  for position, piece in timeline.pieces {
    if piece.starts > today or timeline.tally(position, today).waiting == 0 { continue }
    if best != :premium { best = piece.tier }
  }

  best
}

// All of the reader's pieces added up, or just those of one tier.
pub fn total(timeline: Timeline, today: Day, tier: Tier? = none) -> Tally {
  spec pieces = timeline.pieces
  spec breaks = timeline.breaks
  spec counted = positions(pieces, tier, pieces.size)
  claim result.used == counted.sum(i => days_used(pieces, breaks, i, today))
  claim result.waiting == counted.sum(i => days_waiting(pieces, breaks, i, today))
  claim result.canceled == counted.sum(i => days_canceled(pieces, breaks, i))

  // Every day granted is counted exactly once.
  claim result.used + result.waiting + result.canceled
    == pieces.sum(piece => if tier is none or tier == piece.tier { Int(piece.days) } else { 0 })

  var sum = Tally { used: 0, waiting: 0, canceled: 0 }
  for position, piece in timeline.pieces {
    spec done = positions(pieces, tier, position)

    invariant sum.used == done.sum(i => days_used(pieces, breaks, i, today))
    invariant sum.waiting == done.sum(i => days_waiting(pieces, breaks, i, today))
    invariant sum.canceled == done.sum(i => days_canceled(pieces, breaks, i))

    if tier is some(wanted) and piece.tier != wanted { continue }
    tally = timeline.tally(position, today)
    sum.used += tally.used
    sum.waiting += tally.waiting
    sum.canceled += tally.canceled
  }

  sum
}

pub fn Standing.tier(self) -> Tier? {
  match self {
    :active(tier, _) | :paused(tier, _) => tier
    else => none
  }
}

pub fn Standing.last_day(self) -> Day? {
  match self {
    :active(_, day) | :paused(_, day) | :lapsed(day) => day
    :upcoming(run) => run.last_day
    :no_time => none
  }
}
