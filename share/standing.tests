import ./timeline { DrawnPiece, SmallDay, SmallLength, break_of, drawn_timeline, model, piece_of }

test "a reader's standing changes as the days go by" {
  // Basic pays for 10 to 11 and 17 to 19, premium for 12 and 15 to 16, and basic again for 30.
  pieces = [piece_of(:basic, 5, 10), piece_of(:premium, 3, 12), piece_of(:basic, 1, 30)]
  timeline = Timeline(pieces, [break_of(13, 15)])
  expect standing(timeline, 9) == :upcoming(Run { first_day: 10, last_day: 19 })
  expect standing(timeline, each(10, 11, 17, 19)) == :active(:basic, 19)
  expect standing(timeline, each(12, 15, 16)) == :active(:premium, 19)
  expect standing(timeline, each(13, 14)) == :paused(:premium, 19)
  expect standing(timeline, 20) == :upcoming(Run { first_day: 30, last_day: 30 })
  expect standing(timeline, 31) == :lapsed(30)
}

test "a reader who has never had a paid day has no time" {
  expect standing(Timeline([], []), 5) == :no_time
  canceled_in_a_break = Timeline([piece_of(:basic, 5, 1, canceled_on: 3)], [break_of(0, 9)])
  expect standing(canceled_in_a_break, 5) == :no_time
}

test "a break that begins after the last day doesn't bring a membership back" {
  expect standing(Timeline([piece_of(:basic, 5, 0)], [break_of(5, 9)]), 6) == :lapsed(4)
}

test "a break between two pieces has the lower of their tiers, until a better one has started" {
  (before, after) = (each(Tier.basic, Tier.premium), each(Tier.basic, Tier.premium))
  breaks = each([break_of(5, 10)].list(), [break_of(5, 7), break_of(7, 10)].list())
  timeline = Timeline([piece_of(before, 4, 1), piece_of(after, 30, 8)], breaks)
  expect standing(timeline, 4) == :active(before, 39)
  for day in 5..=7 {
    expect standing(timeline, day) == :paused(if before == after { before } else { :basic }, 39)
  }

  for day in 8..=9 { expect standing(timeline, day) == :paused(after, 39) }
}

test "the tier, the last day and the totals match a walk through the model's calendar" (
  pieces: List<DrawnPiece>,
  breaks: List<(SmallDay, SmallLength)>,
  today: SmallDay,
) {
  timeline = drawn_timeline(pieces, breaks)
  payers = model(timeline.pieces, timeline.breaks)
  sum = total(timeline, today)
  expect sum.used == payers.count((day, _) => day < today)
  expect sum.used + sum.waiting + sum.canceled == pieces.sum(piece => Int(piece.days))
  expect total(timeline, today, tier: :premium).waiting
    == payers.count((day, payer) => day >= today and pieces[payer].tier is :premium)

  first_day = payers.keys().filter(day => day >= today).min() else {
    last = payers.keys().max()
    expect standing(timeline, today) == (last.map(day => Standing.lapsed(day)) else :no_time)
    return
  }

  var last_day = first_day, day = first_day
  while payers.has(day) or is_away(timeline, day) {
    if payers.has(day) { last_day = day }
    day += 1
  }

  held = payers.filter((paid, payer) => paid >= today and pieces[payer].starts <= today)
  var tiers = held.values().map(payer => pieces[payer].tier), before = today, after = today
  while is_away(timeline, before) { before -= 1 }
  while is_away(timeline, after) { after += 1 }
  if (payers.get(before), payers.get(after)) is (some(earlier), some(later)) {
    tiers.push(if pieces[earlier].tier is :basic { :basic } else { pieces[later].tier })
  }

  expected: Standing = if payers.get(today) is some(payer) {
    :active(pieces[payer].tier, last_day)
  } else if tiers.size > 0 {
    :paused(if tiers.has(:premium) { :premium } else { :basic }, last_day)
  } else {
    :upcoming(Run { first_day, last_day })
  }

  expect standing(timeline, today) == expected
}

test "the last premium day matches a walk through the model's calendar" (
  pieces: List<DrawnPiece>,
  breaks: List<(SmallDay, SmallLength)>,
  today: SmallDay,
) {
  timeline = drawn_timeline(pieces, breaks)
  (payers, now) = (model(timeline.pieces, timeline.breaks), standing(timeline, today))
  var expected: Day? = none, day = today
  while now.tier() == :premium {
    if payers.get(day) is some(payer) and pieces[payer].tier is :premium {
      expected = day
    } else if not is_away(timeline, day) {
      break
    }

    day += 1
  }

  expect premium_until(timeline, today, now) == expected
  expect (expected is not none) == (now.tier() == :premium)
}

fn is_away(timeline: Timeline, day: Day) -> Bool {
  timeline.breaks.any(it => it.from <= day < it.until)
}
