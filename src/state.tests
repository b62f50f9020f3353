// These tests break each rule in `State.rules` on purpose. The mutations never do, so nothing else
// would notice if a rule were weakened or removed.
import time
import ../share/days { date_of }
import ../share/piece { Label }

const today = 20_000

const month = Piece {
  tier: :basic,
  days: 30,
  starts: today - 10,
  label: Label { source: :gift, note: "" },
  entered_on: today,
}

const away = Break { from: today - 5, until: today + 5, reason: "", entered_on: today - 9 }

// Whether the rules let someone make this edit, starting from a State in which Ann has one piece,
// Cy has one that was canceled yesterday, and Di has three, of which the first was canceled today.
// Cy's has a reference. Those were entered today, and so was a fourth of Di's that's been removed.
// Her first two were imported together. Ed has none. Flo has one that was entered yesterday, and
// one from before that was saved. The blogger is in the middle of a break.
fn is_allowed(user_id: Str, role: Role, make_edit: fn(edit State)) -> Bool {
  var before = State {}
  for id in ["ann", "cy", "di", "ed", "flo"] { before.names.insert(id, "A reader") }
  before.pieces.insert(("ann", 0), Private("ann", month))
  before.pieces.insert(("cy", 0), Private("cy", Piece { ..month, canceled_on: today - 1 }))
  before.references.insert(("cy", 0), "ORD-1")
  before.pieces.insert(("di", 0), Private("di", Piece { ..month, canceled_on: today }))
  for position in 1..3 { before.pieces.insert(("di", position), Private("di", month)) }
  before.imports.insert((today, "a"), import_of([("di", 0), ("di", 1)]))
  before.removed_ids.insert("di", 3)
  before.pieces.insert(("flo", 1), Private("flo", Piece { ..month, entered_on: none }))
  before.pieces.insert(("flo", 2), Private("flo", Piece { ..month, entered_on: today - 1 }))
  before.breaks.insert(away.from, away)
  var after = copy before
  var tx = saved_state.fake_tx(user_id, Moment.epoch() + 24h * today, role.rank())
  make_edit(edit after)
  saved_state.run_rules(before, after, edit tx)
  tx.broken_rule is none
}

fn import_of(pieces: List<PieceKey>) -> Import {
  Import { at: Moment.epoch(), pieces, reader_ids: [] }
}

fn blogger_may(make_edit: fn(edit State)) -> Bool { is_allowed("admin", :blogger, make_edit) }
fn ann_may(make_edit: fn(edit State)) -> Bool { is_allowed("ann", :reader, make_edit) }

test "only the blogger sets someone else's name" {
  expect ann_may(db => db.names.put("ann", "Ann"))
  expect not ann_may(db => db.names.put("bo", "Bo"))
  expect blogger_may(db => db.names.put("bo", "Bo"))
}

test "an address's other spelling gets no second account" {
  (email, is_free) = each(("bo@xn--mller-kva.de", false), ("bo@xn--bcher-kva.de", true))
  var tx = saved_state.fake_tx("admin", Moment.epoch(), Role.blogger.rank())
  _ = members.add_account(edit tx, "bo@müller.de", members.no_password(), database)
  before = State {}
  var after = copy before
  after.names.insert(members.add_account(edit tx, email, members.no_password(), database).id, "Bo")
  saved_state.run_rules(before, after, edit tx)
  expect (tx.broken_rule is none) == is_free
}

test "only the blogger adds readers by an import, or invites them" {
  expect blogger_may(db => db.uninvited.put("ed", ()))
  expect not ann_may(db => db.uninvited.put("ed", ()))
}

test "only the blogger changes the pieces" {
  expect blogger_may(db => db.pieces.put(("ann", 1), Private("ann", month)))
  expect not ann_may(db => db.pieces.put(("ann", 1), Private("ann", month)))
}

test "a piece stays with its reader" {
  expect not blogger_may(db => db.pieces.put(("ann", each(0, 1)), Private("bo", month)))
}

fn erase(edit db: State, reader_id: Str, id: PieceId) {
  db.pieces.remove((reader_id, id))
  db.removed_ids.put(reader_id, 3)
}

test "a piece is only removed on the day that it's entered, and only by the blogger" {
  expect blogger_may(db => erase(edit db, each("ann", "di"), 0))
  expect not ann_may(db => erase(edit db, "ann", 0))
  expect not blogger_may(db => erase(edit db, "flo", each(1, 2)))
  expect not blogger_may(db => db.pieces.put(("flo", each(1, 2)), Private("flo", month)))
  expect not blogger_may(db => put_piece(edit db, 1, Piece { ..month, entered_on: today + 1 }))
}

test "a removed piece's id is never used again" {
  expect not blogger_may(db => db.pieces.remove(("ann", 0)))
  expect blogger_may(db => db.pieces.put(("di", 4), Private("di", month)))
  expect not blogger_may(db => db.pieces.put(("di", 3), Private("di", month)))
  expect not blogger_may(db => db.removed_ids.put("di", 2))
  expect not blogger_may(db => db.removed_ids.remove("di"))
}

test "removing a piece changes no other piece, and no break" {
  expect not blogger_may(db => {
    erase(edit db, "di", 1)
    match each(0..3) {
      0 => erase(edit db, "di", 2)
      1 => put_piece(edit db, 1, month)
      else => db.breaks.put(away.from, Break { ..away, until: today })
    }
  })
}

test "an import has just the pieces that it added, and never changes" {
  (listed, is_right): (List<PieceKey>, Bool) = each(
    ([("ann", 1), ("ann", 2)], true),
    ([("ann", 1)], false),
    ([("ann", 0), ("ann", 1), ("ann", 2)], false),
    ([("ann", 1), ("ann", 2), ("ann", 3)], false),
  )
  expect is_right == blogger_may(db => {
    for id in 1..3 { put_piece(edit db, id, month) }
    db.imports.put((today, "b"), import_of(listed))
  })

  expect not blogger_may(db => db.imports.put((today, "a"), import_of([("ann", 0)])))
  expect not ann_may(db => db.imports.put((today, "b"), import_of([])))
}

test "an undo removes all of its import's pieces, and changes no other piece and no break" {
  slip = each(0..6)
  expect (slip == 0) == blogger_may(db => {
    for id in 0..2 { erase(edit db, "di", id) }
    db.imports.remove((today, "a"))
    match slip {
      1 => erase(edit db, "di", 2)
      2 => db.pieces.put(("di", 1), Private("di", month))
      3 => put_piece(edit db, 0, Piece { ..month, canceled_on: today })
      4 => db.breaks.put(away.from, Break { ..away, until: today })
      5 => db.imports.put((today, "a"), import_of([("di", 0), ("di", 1)]))
      else => {}
    }
  })
}

test "a reference comes and goes with its piece, and never changes" {
  expect blogger_may(db => {
    put_piece(edit db, 1, month)
    db.references.put(("ann", 1), "ORD-2")
  })

  expect blogger_may(db => {
    erase(edit db, "cy", 0)
    db.references.remove(("cy", 0))
  })

  expect not blogger_may(db => match each(0..5) {
    0 => db.references.put(("ann", 0), "ORD-2")
    1 => db.references.put(("ann", 1), "ORD-2")
    2 => db.references.put(("cy", 0), "ORD-2")
    3 => db.references.remove(("cy", 0))
    else => erase(edit db, "cy", 0)
  })
}

test "the store won't give two pieces the same reference" {
  var db = State {}
  db.references.insert(("ann", 0), "ORD-1")
  expect db.references.has_conflict(("bo", 0), "ORD-1")
  expect not db.references.has_conflict(("bo", 0), "ord-1")
}

test "every piece has a reader, who can't be removed" {
  expect blogger_may(db => db.pieces.put(("ed", 0), Private("ed", month)))
  expect not blogger_may(db => db.pieces.put(("bo", 0), Private("bo", month)))
  expect blogger_may(db => db.names.remove("ed"))
  expect not blogger_may(db => db.names.remove(each("ann", "cy", "flo")))
}

test "only the blogger changes the settings, and the time zone is a real one" {
  expect blogger_may(db => db.blog.zone = "Asia/Tokyo")
  expect not ann_may(db => db.blog.zone = "Asia/Tokyo")
  expect not blogger_may(db => db.blog.zone = "Mars/Olympus")
}

// The edits are made at midnight in UTC.
test "a day that's over stays over" {
  expect blogger_may(db => db.blog.zone = "Europe/London")
  expect not blogger_may(db => db.blog.zone = "America/New_York")
}

test "a day begins at midnight in the blog's time zone" {
  (db, midnight_in_tokyo) = (State { blog: Blog { zone: "Asia/Tokyo" } }, Moment.epoch() + 15h)
  expect db.today(midnight_in_tokyo - 1s) == 0 and db.today(midnight_in_tokyo) == 1
}

test "after a move west today waits, but not for a clock that was wrong" {
  midnight = Moment.epoch() + 24h * today
  db = State {
    blog: Blog { zone: "Pacific/Honolulu", last_move: Move { at: midnight, day: today } },
  }

  expect db.today(midnight + each(0h, 10h, 33h)) == today and db.today(midnight + 34h) == today + 1
  expect db.today(midnight - 24h * 365) == today - 366
}

test "midnight moves with the clocks in spring and in autumn" {
  db = State { blog: Blog { zone: "Europe/Berlin" } }
  (midnight, date) = each(
    ("2027-03-27T23:00:00Z", "2027-03-28"),
    ("2027-03-28T22:00:00Z", "2027-03-29"),
    ("2027-10-30T22:00:00Z", "2027-10-31"),
    ("2027-10-31T23:00:00Z", "2027-11-01"),
  )

  moment = time.parse(midnight) else panic("that isn't a time")
  expect "{date_of(db.today(moment))}" == date and db.today(moment - 1s) == db.today(moment) - 1
}

fn put_piece(edit db: State, id: PieceId, piece: Piece) {
  db.pieces.put(("ann", id), Private("ann", piece))
}

test "a piece's tier, length and start never change" {
  changed = each(
    Piece { ..month, tier: :premium },
    Piece { ..month, days: 29 },
    Piece { ..month, starts: today },
  )
  expect not blogger_may(db => put_piece(edit db, 0, changed))
}

test "canceling and restoring never reach into the past" {
  expect blogger_may(db => put_piece(edit db, 0, Piece { ..month, canceled_on: today }))
  expect not blogger_may(db => put_piece(edit db, 0, Piece { ..month, canceled_on: today - 1 }))
  expect not blogger_may(db => db.pieces.put(("cy", 0), Private("cy", month)))
  expect not blogger_may(db => db.pieces.put(("cy", 0), Private("cy", Piece {
    ..month,
    canceled_on: today,
  })))
}

test "canceling or restoring a piece changes no other piece, and no break" {
  canceled = Piece { ..month, canceled_on: today }
  expect blogger_may(db => put_piece(edit db, 0, canceled))
  expect blogger_may(db => db.pieces.put(("di", 0), Private("di", month)))
  expect not blogger_may(db => {
    db.pieces.put(("di", 1), Private("di", canceled))
    match each(0..5) {
      0 => db.pieces.put(("di", 2), Private("di", canceled))
      1 => put_piece(edit db, 0, canceled)
      2 => put_piece(edit db, 1, month)
      3 => db.pieces.put(("di", 0), Private("di", month))
      else => db.breaks.put(away.from, Break { ..away, until: today })
    }
  })

  expect not blogger_may(db => {
    db.pieces.put(("di", 0), Private("di", month))
    put_piece(edit db, 1, month)
  })
}

test "only the blogger changes the breaks, and they don't overlap" {
  next = Break { from: today + 5, until: today + 6, reason: "", entered_on: today }
  expect blogger_may(db => db.breaks.put(next.from, next))
  expect not ann_may(db => db.breaks.put(next.from, next))
  expect not blogger_may(db => db.breaks.put(today + 4, Break { ..next, from: today + 4 }))
}

test "days that a break has given back stay given" {
  expect blogger_may(db => db.breaks.put(away.from, Break { ..away, until: today }))
  expect not blogger_may(db => db.breaks.put(away.from, Break { ..away, until: today - 1 }))
  expect not blogger_may(db => db.breaks.put(away.from, Break { ..away, from: today - 1 }))
  expect not blogger_may(db => db.breaks.put(away.from, Break { ..away, entered_on: today }))
  expect not blogger_may(db => db.breaks.remove(away.from))
}
