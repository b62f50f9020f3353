// What a reader should be told, said in terms of the days in clock_rules.stet. None of this is ever
// run. standing.stet is proved to agree with it, and shares no code with it.
import ./blog_break { Break }
import ./clock_rules { days_left, is_break, pays }
import ./days { Day }
import ./piece { Piece, Tier }
import ./standing { Run, Standing }

// ## Totals

pub spec fn days_used(pieces: [Piece], breaks: [Break], i: Int, today: Int) -> Int {
  require 0 <= i < pieces.size

  pieces[i].days - days_left(pieces, breaks, i, today)
}

// What piece `i` had left when it was canceled.
pub spec fn days_canceled(pieces: [Piece], breaks: [Break], i: Int) -> Int {
  require 0 <= i < pieces.size

  if pieces[i].canceled_on is some(day) { days_left(pieces, breaks, i, day) } else { 0 }
}

pub spec fn days_waiting(pieces: [Piece], breaks: [Break], i: Int, today: Int) -> Int {
  require 0 <= i < pieces.size

  days_left(pieces, breaks, i, today) - days_canceled(pieces, breaks, i)
}

// The positions below `end` of one tier's pieces, or of all of them.
pub spec fn positions(pieces: [Piece], tier: Tier?, end: Int) -> [Int] {
  require 0 <= end <= pieces.size

  range_list(0, end).filter(i => tier is none or tier == pieces[i].tier)
}

// ## The last day

pub spec fn is_paid(pieces: [Piece], breaks: [Break], day: Int) -> Bool {
  any i in 0..pieces.size { pays(pieces, breaks, i, day) }
}

// A day with no membership. A break isn't one.
pub spec fn is_gap(pieces: [Piece], breaks: [Break], day: Int) -> Bool {
  not is_paid(pieces, breaks, day) and not is_break(breaks, day)
}

pub spec fn none_paid(pieces: [Piece], breaks: [Break], from: Int, until: Int) -> Bool {
  every day in from..until { not is_paid(pieces, breaks, day) }
}

pub spec fn never_paid_from(pieces: [Piece], breaks: [Break], from: Int) -> Bool {
  every day: Int { day < from or not is_paid(pieces, breaks, day) }
}

pub spec fn has_gap(pieces: [Piece], breaks: [Break], from: Int, until: Int) -> Bool {
  any day in from..until { is_gap(pieces, breaks, day) }
}

// The run begins on the first paid day from `from` on, and goes without a gap to another paid day.
pub spec fn is_unbroken(pieces: [Piece], breaks: [Break], from: Int, run: Run) -> Bool {
  from <= run.first_day <= run.last_day
    and none_paid(pieces, breaks, from, run.first_day)
    and is_paid(pieces, breaks, run.first_day)
    and not has_gap(pieces, breaks, run.first_day, run.last_day)
    and is_paid(pieces, breaks, run.last_day)
}

// Any paid day that comes after `day` comes after a gap.
pub spec fn runs_out(pieces: [Piece], breaks: [Break], day: Int) -> Bool {
  every later: Int {
    if later > day and is_paid(pieces, breaks, later) { has_gap(pieces, breaks, day, later) }
  }
}

pub spec fn is_next_run(pieces: [Piece], breaks: [Break], from: Int, run: Run) -> Bool {
  is_unbroken(pieces, breaks, from, run) and runs_out(pieces, breaks, run.last_day)
}

// ## The tier

// Piece `i` has started, and isn't used up.
pub spec fn holds(pieces: [Piece], breaks: [Break], i: Int, today: Int) -> Bool {
  require 0 <= i < pieces.size

  pieces[i].starts <= today and days_waiting(pieces, breaks, i, today) > 0
}

// The best tier of the pieces that the reader holds.
pub spec fn tier_held(pieces: [Piece], breaks: [Break], today: Int) -> Tier? {
  if any i in 0..pieces.size {
    holds(pieces, breaks, i, today) and pieces[i].tier is :premium
  } {
    return :premium
  }

  if any i in 0..pieces.size { holds(pieces, breaks, i, today) } { :basic } else { none }
}

pub spec fn is_paid_at(pieces: [Piece], breaks: [Break], day: Int, tier: Tier) -> Bool {
  any i in 0..pieces.size { pays(pieces, breaks, i, day) and pieces[i].tier == tier }
}

// Breaks that touch count as one.
pub spec fn is_one_break(breaks: [Break], from: Int, until: Int) -> Bool {
  from < until and every day in from..until { is_break(breaks, day) }
}

// Today is in a break, and the day before that break is paid for at this tier.
pub spec fn is_paid_before(pieces: [Piece], breaks: [Break], today: Int, tier: Tier) -> Bool {
  any day: Int {
    is_paid_at(pieces, breaks, day, tier) and is_one_break(breaks, day + 1, today + 1)
  }
}

// The same for the day after it.
pub spec fn is_paid_after(pieces: [Piece], breaks: [Break], today: Int, tier: Tier) -> Bool {
  any day: Int {
    is_paid_at(pieces, breaks, day, tier) and is_one_break(breaks, today, day)
  }
}

// In a break with a paid day on each side of it, the lower of those two days' tiers.
pub spec fn tier_between(pieces: [Piece], breaks: [Break], today: Int) -> Tier? {
  if is_paid_before(pieces, breaks, today, :premium)
      and is_paid_after(pieces, breaks, today, :premium) {
    return :premium
  }

  is_between = (any tier: Tier { is_paid_before(pieces, breaks, today, tier) })
    and any tier: Tier { is_paid_after(pieces, breaks, today, tier) }
  if is_between { :basic } else { none }
}

// The better of the tier that the reader holds, and the one that carries them through a break.
pub spec fn tier_due(pieces: [Piece], breaks: [Break], today: Int) -> Tier? {
  match (tier_held(pieces, breaks, today), tier_between(pieces, breaks, today)) {
    (some(:premium), _) | (_, some(:premium)) => :premium
    (none, none) => none
    else => :basic
  }
}

// ## The last premium day

// A basic day, or a day with no membership.
pub spec fn ends_premium(pieces: [Piece], breaks: [Break], day: Int) -> Bool {
  not is_break(breaks, day) and not is_paid_at(pieces, breaks, day, :premium)
}

// A reader who's Premium today is given their last paid premium day before any such day.
pub spec fn is_premium_until(pieces: [Piece], breaks: [Break], today: Int, shown: Day?) -> Bool {
  last = shown else return tier_due(pieces, breaks, today) != :premium
  tier_due(pieces, breaks, today) == :premium
    and today <= last
    and is_paid_at(pieces, breaks, last, :premium)
    and (every day in today..last { not ends_premium(pieces, breaks, day) })
    and every later: Int {
      if later > last and is_paid_at(pieces, breaks, later, :premium) {
        any day in last..later { ends_premium(pieces, breaks, day) }
      }
    }
}

// ## The tier and the last day together

pub spec fn is_standing(pieces: [Piece], breaks: [Break], today: Day, shown: Standing) -> Bool {
  match shown {
    :active(tier, last_day) => is_paid_at(pieces, breaks, today, tier)
      and is_next_run(pieces, breaks, today, Run { first_day: today, last_day })
    :paused(tier, last_day) => is_break(breaks, today)
      and tier_due(pieces, breaks, today) == tier
      and today < last_day
      and not has_gap(pieces, breaks, today, last_day)
      and is_paid(pieces, breaks, last_day)
      and runs_out(pieces, breaks, last_day)
    :upcoming(run) => tier_due(pieces, breaks, today) is none
      and today < run.first_day
      and is_next_run(pieces, breaks, today, run)
    :lapsed(last_day) => last_day < today
      and is_paid(pieces, breaks, last_day)
      and never_paid_from(pieces, breaks, last_day + 1)
    :no_time => every day: Int { not is_paid(pieces, breaks, day) }
  }
}
