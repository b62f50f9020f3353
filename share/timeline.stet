// Lays a reader's pieces end to end. A timeline is never saved. It's worked out afresh from the
// pieces and the breaks, by the server for the blogger's list and by the page for its drawings.
import ./breaks { Break }
import ./days { Day }
import ./piece { Piece }

// What happens on a day. A piece is named by its position among the reader's.
pub type Use = paid_by(Size) | paused | lapsed

// A run of days on which the same thing happens. `until` is the first day after it.
pub data Stretch { key from: Day, until: Day, use: Use }

// Where a piece's days have gone. Today is waiting until it's over.
pub data Tally { used: Int, waiting: Int, canceled: Int }

pub type Timeline {
  pub readonly pieces: List<Piece>,
  pub readonly breaks: List<Break>,
  pub readonly stretches: List<Stretch>,
}

// This jumps from one change to the next, so a plan of ten years costs no more than one of a week.
pub fn Timeline.new(pieces: [Piece], breaks: [Break]) -> Timeline {
  var stretches = List<Stretch>()
  var left: List<Int> = pieces.map(piece => Int(piece.days))
  var day = pieces.map(piece => piece.starts).min() else 0

  while has_days_to_lay(pieces, left, day) {
    use = use_on(pieces, breaks, left, day)
    var until = next_change(pieces, breaks, day)
    if use is :paid_by(payer) {
      until = min(until, day + left[payer])
      left[payer] -= until - day
    }

    append(edit stretches, Stretch { from: day, until, use })
    day = until
  }

  Timeline { pieces, breaks, stretches }
}

pub fn Timeline.tally(self, position: Size, today: Day) -> Tally {
  piece = @pieces[position]
  used = @stretches.sum(stretch => stretch.paid_before(position, today))
  waiting = @stretches.sum(stretch => stretch.paid_from(position, today))
  canceled = if piece.canceled_on is none { 0 } else { piece.days - used - waiting }
  Tally { used, waiting, canceled }
}

fn Stretch.paid_before(self, position: Size, day: Day) -> Int {
  if @use == :paid_by(position) { max(0, min(@until, day) - @from) } else { 0 }
}

fn Stretch.paid_from(self, position: Size, day: Day) -> Int {
  if @use == :paid_by(position) { max(0, @until - max(@from, day)) } else { 0 }
}

// In the functions below, `left` has the number of days that each piece has yet to pay for.

fn has_days_to_lay(pieces: [Piece], left: [Int], day: Day) -> Bool {
  for i, piece in pieces {
    if left[i] > 0 and is_open(piece, max(day, piece.starts)) { return true }
  }

  false
}

fn use_on(pieces: [Piece], breaks: [Break], left: [Int], day: Day) -> Use {
  if breaks.any(pause => pause.covers(day)) { return :paused }

  var use = Use.lapsed
  for i, piece in pieces {
    if left[i] <= 0 or not is_open(piece, day) { continue }
    if use is :paid_by(best) and not outranks(piece, pieces[best]) { continue }
    use = :paid_by(i)
  }

  use
}

fn is_open(piece: Piece, day: Day) -> Bool {
  piece.starts <= day and not (piece.canceled_on is some(canceled_on) and canceled_on <= day)
}

fn outranks(piece: Piece, other: Piece) -> Bool {
  if piece.tier == other.tier { piece.starts < other.starts } else { piece.tier is :premium }
}

// The next day on which a piece starts or is canceled, or a break begins or ends. It looks ten
// years ahead at most.
fn next_change(pieces: [Piece], breaks: [Break], day: Day) -> Day {
  var next = day + 3_660
  for piece in pieces {
    if piece.starts > day { next = min(next, piece.starts) }
    if piece.canceled_on is some(canceled_on) and canceled_on > day {
      next = min(next, canceled_on)
    }
  }

  for pause in breaks {
    if pause.from > day { next = min(next, pause.from) }
    if pause.until > day { next = min(next, pause.until) }
  }

  next
}

// A stretch that only carries on from the last one is joined to it.
fn append(edit stretches: List<Stretch>, stretch: Stretch) {
  if stretches.last()?.use == stretch.use {
    stretches[stretches.size - 1].until = stretch.until
  } else {
    stretches.push(stretch)
  }
}
