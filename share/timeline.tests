import ./piece { Label, Length, Tier }

pub fn piece_of(tier: Tier, days: Length, starts: Day, canceled_on: Day? = none) -> Piece {
  Piece { tier, days, starts, canceled_on, label: Label { source: :gift, note: "" } }
}

pub fn break_of(from: Day, until: Day) -> Break { Break { from, until, reason: "", entered_on: 0 } }

// One character for each day: the paying piece's position, "-" for a break, or "." for neither.
fn picture(pieces: [Piece], breaks: [Break] = []) -> Text {
  var drawn = ""
  for stretch in Timeline(pieces, breaks).stretches {
    mark: Text = match stretch.use {
      :paid_by(position) => "{position}"
      :paused => "-"
      :lapsed => "."
    }

    drawn.add(mark.repeat(stretch.until - stretch.from))
  }

  drawn
}

test "pieces of one tier go end to end, by their starts and then as they were entered" {
  expect picture([]) == ""
  expect picture([piece_of(:basic, 3, 1), piece_of(:basic, 2, 0), piece_of(:basic, 1, 1)])
    == "110002"
}

test "premium time interrupts basic time, which carries on afterwards" {
  expect picture([piece_of(:basic, 5, 0), piece_of(:premium, 3, 2)]) == "00111000"
  expect picture([piece_of(:premium, 3, 0), piece_of(:basic, 2, 1)]) == "00011"
}

test "a piece doesn't begin before its start" {
  expect picture([piece_of(:basic, 2, 0), piece_of(:premium, 2, 5)]) == "00...11"
}

test "a break stops the clock, and a day in two breaks is only skipped once" {
  expect picture([piece_of(:basic, 4, 0)], [break_of(1, 4), break_of(2, 5)]) == "0----000"
  expect picture([piece_of(:basic, 2, 1)], [break_of(0, 3), break_of(5, 9)]) == "--00"
}

test "a canceled piece keeps the days that it has paid for, and the next one moves up" {
  pieces = [piece_of(:basic, 4, 0), piece_of(:premium, 10, 1, canceled_on: 3)]
  expect picture(pieces) == "011000"
  expect Timeline(pieces, []).tally(0, 3) == Tally { used: 1, waiting: 3, canceled: 0 }
  expect Timeline(pieces, []).tally(1, 3) == Tally { used: 2, waiting: 0, canceled: 8 }
}

test "a piece that's canceled before it starts leaves no trace on the timeline" {
  expect picture([piece_of(:basic, 2, 0), piece_of(:premium, 9, 7, canceled_on: 1)]) == "00"
}

test "the longest pieces, a lifetime apart, make three stretches" {
  timeline = Timeline([piece_of(:basic, 3_660, 0), piece_of(:premium, 3_660, 30_000)], [])
  expect timeline.stretches.map(stretch => stretch.until) == [3_660, 30_000, 33_660]
}

// ## Against a model

// The numbers are small, so that pieces and breaks often meet.
pub type SmallDay = Int where 0 <= it <= 30
pub type SmallLength = Int where 1 <= it <= 12
pub data DrawnPiece { tier: Tier, days: SmallLength, starts: SmallDay, canceled_on: SmallDay? }

pub fn drawn_timeline(pieces: [DrawnPiece], breaks: [(SmallDay, SmallLength)]) -> Timeline {
  Timeline(
    pieces.map(it => piece_of(it.tier, it.days, it.starts, it.canceled_on.map(day => Int(day)))),
    breaks.map(((from, days)) => break_of(from, from + days)),
  )
}

// This goes a piece at a time, where the code goes through the calendar. Each piece, from the best
// to the worst, crosses off the first days that are still free. It gives each paid day's piece.
pub fn model(pieces: [Piece], breaks: [Break]) -> Map<Day, Int> {
  var order = List.filled_by(pieces.size, i => i), payers = Map<Day, Int>()
  order.sort_by(i => (pieces[i].tier is :basic, pieces[i].starts))
  for i in order {
    var day = pieces[i].starts, wanted = Int(pieces[i].days)
    while wanted > 0 and day < (pieces[i].canceled_on else Int.max_value()) {
      if not payers.has(day) and breaks.all(it => day < it.from or day >= it.until) {
        payers[day] = i
        wanted -= 1
      }

      day += 1
    }
  }

  payers
}

test "the timeline and its tallies match the model" (
  pieces: List<DrawnPiece>,
  breaks: List<(SmallDay, SmallLength)>,
  today: SmallDay,
) {
  timeline = drawn_timeline(pieces, breaks)
  expected = model(timeline.pieces, timeline.breaks)
  var payers = Map<Day, Int>()
  for stretch in timeline.stretches {
    :paid_by(position) = stretch.use else continue
    for day in stretch.from..stretch.until { payers[day] = position }
  }

  expect payers == expected
  for i, piece in pieces {
    used = expected.count((day, payer) => payer == i and day < today)
    waiting = expected.count((day, payer) => payer == i and day >= today)
    expect timeline.tally(i, today)
      == Tally { used, waiting, canceled: piece.days - used - waiting }
  }
}
