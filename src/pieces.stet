// What the blogger does to the pieces. A piece is named by its reader's id and its own.
import calls { Edit, Seen }
import unicode
import server/backend { Staff, Tx, User }
import server/private_rows { Private }
import ../share/days { Day }
import ../share/piece { Grant, Label, Piece, PieceId, PieceKey, Reference }
import ../share/roles { Role }
import ../share/standing_rules { days_waiting }
import ../share/timeline { Timeline }
import ./access
import ./account
import ./saved_rows
import ./saved_rows {
  are_pieces_of, breaks_of, erases_just, ids_of, is_free, piece_at, replaces_just, spares_all_but,
}
import ./state { State }

// Gives each of these readers a piece of their own, or else gives none.
export mutation grant(
  _: Staff,
  edit db: State,
  edit tx: Tx,
  reader_ids: List<Text>,
  grant: Grant,
  reference: Text = "",
) {
  spec day = (old db).today((old tx).now)
  spec typed = unicode.trim(reference)
  claim succeeds
    == (reader_ids.size > 0
      and (every id in reader_ids { (old db).names.has(id) })
      and (typed.is_empty()
        or (reader_ids.size == 1 and typed.char_count() <= 100 and is_free(old db, typed))))
  claim if succeeds {
    every key: PieceKey {
      db.pieces.row(key)
        == if reader_ids.has(key.0) and key.1 == id_to_give(old db, key.0) {
          some(Private(key.0, grant.piece(day)))
        } else {
          (old db).pieces.row(key)
        }
    }
  }

  claim if succeeds {
    every key: PieceKey {
      if not typed.is_empty() and key == (reader_ids[0], id_to_give(old db, reader_ids[0])) {
        db.references.row(key) == typed
      } else {
        db.references.row(key) == (old db).references.row(key)
      }
    }
  }

  claim identical(db, State { ..old db, pieces: db.pieces, references: db.references })

  if reader_ids.is_empty() { fail calls.invalid("Choose at least one reader.") }

  piece = grant.piece(db.today(tx.now))
  readers = Set.of(reader_ids)
  unused = unused_reference(db, reference)
  if unused is not none and reader_ids.size > 1 {
    fail calls.invalid("A reference can only go on one reader's piece.", field: "reference")
  }

  for reader_id in readers {
    // The readers that it has reached have one more piece, and the others have what they had.
    invariant every key: PieceKey {
      if reader_ids.has(key.0) and not _rest.has(key.0) and key.1 == id_to_give(old db, key.0) {
        db.pieces.row(key) is some(row) and identical(row, Private(key.0, piece))
      } else {
        identical(db.pieces.row(key), (old db).pieces.row(key))
      }
    }

    invariant every key: PieceKey {
      if unused is some(text)
          and reader_ids.has(key.0)
          and not _rest.has(key.0)
          and key.1 == id_to_give(old db, key.0) {
        db.references.row(key) == text and (old db).references.row(key) is none
      } else {
        db.references.row(key) == (old db).references.row(key)
      }
    }

    if not db.names.has(reader_id) {
      fail calls.invalid("That reader's account no longer exists.")
    }

    proof saved_rows.has_one_order(db, reader_id, ids_of(old db, reader_id))
    _ = append(edit db, reader_id, piece, unused)
  }
}

// This is none if the field was left blank.
fn unused_reference(db: State, typed: Str) -> Reference? {
  trimmed = unicode.trim(typed)
  if trimmed.is_empty() { return none }

  reference = Reference.of(trimmed)
    else fail calls.invalid("Keep the reference to 100 characters.", field: "reference")
  if db.piece_with(reference) is some((reader_id, _)) {
    name = account.name_of(db, reader_id)
    fail calls.invalid("That reference is already on one of {name}'s pieces.", field: "reference")
  }

  reference
}

// Adds a piece after the reader's others.
pub fn append(edit db: State, reader_id: Str, piece: Piece, reference: Reference?) -> PieceKey {
  claim result.0 == reader_id and result.1 == id_to_give(old db, reader_id)
  claim db.pieces.row(result) is some(row) and identical(row, Private(reader_id, piece))
  claim db.pieces.differs_only_at((old db).pieces, result)
  claim match reference {
    some(text) => db.references.row(result) == text
      and (old db).references.row(result) is none
      and db.references.differs_only_at((old db).references, result)
    none => identical(db.references, (old db).references)
  }

  claim identical(db, State { ..old db, pieces: db.pieces, references: db.references })

  key: PieceKey = (reader_id, next_id(db, reader_id))
  db.pieces.insert(key, Private(reader_id, piece))
  if reference is some(text) { db.references.insert(key, text) }
  key
}

// One more than any id that the reader's pieces have had, so a new piece comes after the others.
spec fn id_to_give(db: State, reader_id: Text) -> Int {
  claim every key: PieceKey {
    if key.0 == reader_id and db.pieces.row(key) is not none { key.1 < result }
  }

  max(ids_of(db, reader_id).last() else -1, db.removed_ids.row(reader_id) else -1) + 1
}

fn next_id(db: State, reader_id: Str) -> PieceId {
  claim result == id_to_give(db, reader_id)

  last = db.pieces.all().under(reader_id).reversed().limit(1).keys().first()
  spec ids = ids_of(db, reader_id)
  prove if last is some(key) { ids.has(key.1) }
  prove if ids.last() is some(id) { db.pieces.row((reader_id, id)) is not none }
  prove last?.1 == ids.last()
  max(last?.1 else -1, db.removed_ids.get(reader_id) else -1) + 1
}

// What the blogger was told that she was canceling. The number of days changes at midnight, and
// when a piece or a break is backdated.
pub data Cancellation { reader_id: Text, piece_id: PieceId, days: Int }

export mutation cancel(staff: Staff, edit db: State, edit tx: Tx, seen: Seen<Cancellation>) {
  spec asked = seen.value
  spec key = (asked.reader_id, asked.piece_id)
  spec day = (old db).today((old tx).now)
  claim if succeeds {
    piece_at(old db, key) is some(was)
      and was.canceled_on is none
      and replaces_just(old db, db, key, Piece { ..was, canceled_on: day })
  }

  // No other piece loses a day, whether it's this reader's or another's.
  claim if succeeds { spares_all_but(old db, db, key, day) }

  // It takes just as many days as the blogger was told, and isn't refused if that's up to date.
  claim succeeds
    == (staff.role >= Role.blogger.rank()
      and is_up_to_date(old db, asked, day)
      and seen.check_unchanged(asked) succeeds)

  Cancellation { reader_id, piece_id, .. } = seen.value
  (user, today) = (User.of_staff(staff), db.today(tx.now))
  piece = access.piece(db, user, reader_id, piece_id)
  if piece.canceled_on is not none { fail calls.invalid("That piece has already been canceled.") }

  timeline = Timeline(access.pieces_of(db, user, reader_id), db.all_breaks())
  proof saved_rows.has_one_list(db, reader_id, timeline.pieces)
  position = db.piece_ids(reader_id).find(piece_id) else panic("that piece was just read")
  days = timeline.tally(position, today).waiting
  if days == 0 {
    fail calls.invalid("That piece is used up, so there's nothing left to cancel.")
  }

  seen.check_unchanged(Cancellation { reader_id, piece_id, days })
  prove timeline.pieces[position] == piece
  save(edit db, reader_id, piece_id, Piece { ..piece, canceled_on: today })
  proof saved_rows.cancellation_spares(old db, db, key, today)
}

// The piece isn't canceled yet, and has that many days waiting.
spec fn is_up_to_date(db: State, asked: Cancellation, today: Day) -> Bool {
  db.names.has(asked.reader_id) and any had: List<Piece> {
    are_pieces_of(db, asked.reader_id, had)
      and ids_of(db, asked.reader_id).find(asked.piece_id) is some(position)
      and had[position].canceled_on is none
      and 0 < asked.days
      and asked.days == days_waiting(had, breaks_of(db), position, today)
  }
}

export mutation restore(
  staff: Staff,
  edit db: State,
  edit tx: Tx,
  reader_id: Text,
  piece_id: PieceId,
) {
  spec key = (reader_id, piece_id)
  claim succeeds
    == (staff.role >= Role.blogger.rank()
      and piece_at(old db, key)?.canceled_on is some(day)
      and day >= (old db).today((old tx).now))
  claim if succeeds {
    piece_at(old db, key) is some(was)
      and replaces_just(old db, db, key, Piece { ..was, canceled_on: none })
  }

  piece = access.piece(db, User.of_staff(staff), reader_id, piece_id)
  if piece.canceled_on is none { fail calls.invalid("That piece isn't canceled.") }
  if not piece.can_restore(db.today(tx.now)) {
    fail calls.invalid(
      "A piece can only be restored on the day it's canceled. Add a new one instead."
    )
  }

  save(edit db, reader_id, piece_id, Piece { ..piece, canceled_on: none })
}

export mutation relabel(
  staff: Staff,
  edit db: State,
  reader_id: Text,
  piece_id: PieceId,
  change: Edit<Label>,
) -> Label {
  spec key = (reader_id, piece_id)
  claim if succeeds {
    piece_at(old db, key) is some(was)
      and result == change.over(was.label)
      and replaces_just(old db, db, key, Piece { ..was, label: result })
  }

  piece = access.piece(db, User.of_staff(staff), reader_id, piece_id)
  label = change.over(piece.label)
  save(edit db, reader_id, piece_id, Piece { ..piece, label })
  label
}

// The piece that the blogger was shown, and chose to remove.
pub data Removal { reader_id: Text, piece_id: PieceId, piece: Piece }

// allow(mass-assignment): the piece that is sent is only compared with the saved one.
export mutation remove(staff: Staff, edit db: State, edit tx: Tx, seen: Seen<Removal>) {
  spec asked = seen.value
  spec key = (asked.reader_id, asked.piece_id)
  claim succeeds
    == (staff.role >= Role.blogger.rank()
      and piece_at(old db, key) == asked.piece
      and asked.piece.entered_on == (old db).today((old tx).now)
      and seen.check_unchanged(asked) succeeds)
  claim if succeeds { erases_just(old db, db, key) }

  Removal { reader_id, piece_id, .. } = seen.value
  piece = access.piece(db, User.of_staff(staff), reader_id, piece_id)
  if not piece.can_remove(db.today(tx.now)) {
    fail calls.invalid("A piece can only be removed on the day it's entered.")
  }

  seen.check_unchanged(Removal { reader_id, piece_id, piece })
  erase(edit db, reader_id, piece_id)
}

// Frees the piece's reference, but not its id.
pub fn erase(edit db: State, reader_id: Str, piece_id: PieceId) {
  db.pieces.remove((reader_id, piece_id))
  db.references.remove((reader_id, piece_id))
  db.removed_ids.put(reader_id, max(piece_id, db.removed_ids.get(reader_id) else piece_id))
}

fn save(edit db: State, reader_id: Str, piece_id: PieceId, piece: Piece) {
  db.pieces.put((reader_id, piece_id), Private(reader_id, piece))
}
