// Lays a reader's pieces end to end. A timeline is never saved. It's worked out afresh from the
// pieces and the breaks, by the server for the blogger's list and by the page for its drawings.
import ./blog_break { Break }
import ./clock_rules { days_left, is_ahead, is_break, is_ready, pays }
import ./days { Day }
import ./piece { Piece }
import ./timeline_lemmas { are_left, is_right, is_spent, is_steady }

// What happens on a day. A piece is named by its position among the reader's.
pub type Use = paid_by(Size) | paused | lapsed

// A run of days on which the same thing happens. `until` is the first day after it.
pub data Stretch { key from: Day, until: Day, use: Use }

// Where a piece's days have gone. Today is waiting until it's over.
pub data Tally { used: Int, waiting: Int, canceled: Int }

pub type Timeline {
  pub readonly pieces: List<Piece>,
  pub readonly breaks: List<Break>,
  pub readonly stretches: List<Stretch>,
  end: Day,
}
  // Each stretch begins where the last one ended, so no day is on the timeline twice.
  claim are_end_to_end(@stretches, @end)
  // Every day on it is spent as clock_rules.stet says.
  claim every stretch in @stretches { follows_rules(@pieces, @breaks, stretch) }
  // By any morning, each piece has lost just as many days as the timeline shows it paying for.
  claim every i in 0..@pieces.size {
    every day: Int {
      paid(@stretches, i, day) == @pieces[i].days - days_left(@pieces, @breaks, i, day)
    }
  }
  // It doesn't end while a piece has anything more to pay for.
  claim every i in 0..@pieces.size { is_spent(@pieces, @breaks, i, @end) }

// This jumps from one change to the next, so a plan of ten years costs no more than one of a week.
pub fn Timeline.new(pieces: [Piece], breaks: [Break]) -> Timeline {
  claim result.pieces == pieces and result.breaks == breaks

  var stretches = List<Stretch>()
  var left: List<Int> = pieces.map(piece => Int(piece.days))
  var day = pieces.map(piece => piece.starts).min() else 0

  while has_days_to_lay(pieces, left, day) {
    invariant are_left(pieces, breaks, left, day) and are_end_to_end(stretches, day)
    invariant every stretch in stretches { follows_rules(pieces, breaks, stretch) }
    invariant every i in 0..pieces.size {
      every morning: Int {
        paid(stretches, i, morning)
          == pieces[i].days - days_left(pieces, breaks, i, min(morning, day))
      }
    }

    use = use_on(pieces, breaks, left, day)
    var until = next_change(pieces, breaks, day)
    if use is :paid_by(payer) {
      until = min(until, day + left[payer])
      left[payer] -= until - day
    }

    proof timeline_lemmas.carries_on(pieces, breaks, use, day, until)
    append(edit stretches, Stretch { from: day, until, use })
    day = until
  }

  prove every i in 0..pieces.size {
    every later: Int {
      if later >= day {
        days_left(pieces, breaks, i, later) == days_left(pieces, breaks, i, day)
      }
    }
  } by {
    timeline_lemmas.stays_spent(pieces, breaks, i, day, later)
  }

  Timeline { pieces, breaks, stretches, end: day }
}

pub fn Timeline.tally(self, position: Size, today: Day) -> Tally {
  require position < @pieces.size

  // Every day granted is used, waiting or canceled, and is counted exactly once.
  claim result.used + result.waiting + result.canceled == @pieces[position].days
  claim result.used >= 0 and result.waiting >= 0 and result.canceled >= 0
  claim result.used == @pieces[position].days - days_left(@pieces, @breaks, position, today)
  claim result.canceled == match @pieces[position].canceled_on {
    some(canceled_on) => days_left(@pieces, @breaks, position, canceled_on)
    none => 0
  }

  piece = @pieces[position]
  used = @stretches.sum(stretch => stretch.paid_before(position, today))
  laid = @stretches.sum(stretch => stretch.paid_before(position, @end))
  canceled = if piece.canceled_on is none { 0 } else { piece.days - laid }
  if piece.canceled_on is some(canceled_on) {
    proof timeline_lemmas.stays_spent(@pieces, @breaks, position, canceled_on, @end)
    proof timeline_lemmas.stays_spent(@pieces, @breaks, position, @end, canceled_on)
  }

  Tally { used, waiting: laid - used, canceled }
}

fn Stretch.paid_before(self, position: Size, day: Day) -> Int {
  if @use == :paid_by(position) { max(0, min(@until, day) - @from) } else { 0 }
}

// How many days before `day` these stretches show piece `i` paying for.
spec fn paid(stretches: [Stretch], i: Int, day: Int) -> Int {
  stretches.sum(stretch => {
    if stretch.use is :paid_by(payer) and payer == i {
      max(0, min(stretch.until, day) - stretch.from)
    } else {
      0
    }
  })
}

spec fn are_end_to_end(stretches: [Stretch], end: Int) -> Bool {
  every k in 0..stretches.size {
    stretches[k].from < stretches[k].until
      and stretches[k].until == (if k + 1 < stretches.size { stretches[k + 1].from } else { end })
  }
}

spec fn follows_rules(pieces: [Piece], breaks: [Break], stretch: Stretch) -> Bool {
  every day in stretch.from..stretch.until { is_right(pieces, breaks, stretch.use, day) }
}

// In the functions below, `left` has the number of days that each piece has yet to pay for.

fn has_days_to_lay(pieces: [Piece], left: [Int], day: Day) -> Bool {
  for i, piece in pieces {
    if left[i] > 0 and is_open(piece, max(day, piece.starts)) { return true }
  }

  false
}

fn use_on(pieces: [Piece], breaks: [Break], left: [Int], day: Day) -> Use {
  proved require are_left(pieces, breaks, left, day)
  claim is_right(pieces, breaks, result, day)

  if breaks.any(pause => pause.covers(day)) { return :paused }

  var use = Use.lapsed
  for i, piece in pieces {
    invariant match use {
      :paid_by(best) => best < i and is_ready(pieces, breaks, best, day) and every j in 0..i {
        not (is_ahead(pieces, j, best) and is_ready(pieces, breaks, j, day))
      }
      :lapsed => every j in 0..i { not is_ready(pieces, breaks, j, day) }
      :paused => false
    }

    if left[i] <= 0 or not is_open(piece, day) { continue }
    if use is :paid_by(best) and not outranks(piece, pieces[best]) { continue }
    use = :paid_by(i)
  }

  use
}

fn is_open(piece: Piece, day: Day) -> Bool {
  piece.starts <= day and not (piece.canceled_on is some(canceled_on) and canceled_on <= day)
}

fn outranks(piece: Piece, other: Piece) -> Bool {
  if piece.tier == other.tier { piece.starts < other.starts } else { piece.tier is :premium }
}

// The next day on which a piece starts or is canceled, or a break begins or ends. It looks ten
// years ahead at most.
fn next_change(pieces: [Piece], breaks: [Break], day: Day) -> Day {
  claim result > day and is_steady(pieces, breaks, day, result)

  var next = day + 3_660
  for piece in pieces {
    if piece.starts > day { next = min(next, piece.starts) }
    if piece.canceled_on is some(canceled_on) and canceled_on > day {
      next = min(next, canceled_on)
    }
  }

  for pause in breaks {
    if pause.from > day { next = min(next, pause.from) }
    if pause.until > day { next = min(next, pause.until) }
  }

  next
}

// A stretch that only carries on from the last one is joined to it.
fn append(edit stretches: List<Stretch>, stretch: Stretch) {
  if stretches.last()?.use == stretch.use {
    stretches[stretches.size - 1].until = stretch.until
  } else {
    stretches.push(stretch)
  }
}
