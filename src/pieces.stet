// What the blogger does to the pieces. A piece is named by its reader and its position.
import calls { Edit, Seen }
import server/backend { Staff, Tx, User }
import server/private_rows { Private }
import ../share/piece { Grant, Label, Piece }
import ../share/timeline { Timeline }
import ./access
import ./saved_rows { is_numbered }
import ./state { State }

// Gives each of these readers a piece of their own, or else gives none.
export mutation grant(_: Staff, edit db: State, reader_ids: List<Text>, grant: Grant) {
  if reader_ids.is_empty() { fail calls.invalid("Choose at least one reader.") }

  piece = grant.piece()
  for reader_id in Set.of(reader_ids) {
    // For the proofs of the rules: this loop only adds copies of the piece.
    invariant every key: (Text, Int) {
      identical(db.pieces.row(key), (old db).pieces.row(key))
        or ((old db).pieces.row(key) is none
          and db.pieces.row(key) is some(row)
          and identical(row, Private(key.0, piece)))
    }

    invariant if is_numbered(old db) { is_numbered(db) }

    if not db.names.has(reader_id) {
      fail calls.invalid("That reader's account no longer exists.")
    }

    position = next_position(db, reader_id)
    db.pieces.insert((reader_id, position), Private(reader_id, piece))
  }
}

// The position after the reader's last piece.
fn next_position(db: State, reader_id: Str) -> Int {
  claim every position: Int {
    if db.pieces.row((reader_id, position)) is not none { position < result }
  }

  claim result == 0 or db.pieces.row((reader_id, result - 1)) is not none

  last = db.pieces.all().under(reader_id).reversed().limit(1).keys().first() else return 0
  last.1 + 1
}

// What the blogger was told that she was canceling. The number of days changes at midnight, and
// when a piece or a break is backdated.
pub data Cancellation { reader_id: Text, position: Size, days: Int }

export mutation cancel(staff: Staff, edit db: State, edit tx: Tx, seen: Seen<Cancellation>) {
  Cancellation { reader_id, position, .. } = seen.value
  (user, today) = (User.of_staff(staff), db.today(tx.now))
  piece = access.piece(db, user, reader_id, position)
  if piece.canceled_on is not none { fail calls.invalid("That piece has already been canceled.") }

  timeline = Timeline(access.pieces_of(db, user, reader_id), db.all_breaks())
  days = timeline.tally(position, today).waiting
  if days == 0 {
    fail calls.invalid("That piece is used up, so there's nothing left to cancel.")
  }

  seen.check_unchanged(Cancellation { reader_id, position, days })
  save(edit db, reader_id, position, Piece { ..piece, canceled_on: today })
}

export mutation restore(
  staff: Staff,
  edit db: State,
  edit tx: Tx,
  reader_id: Text,
  position: Size,
) {
  piece = access.piece(db, User.of_staff(staff), reader_id, position)
  if piece.canceled_on is none { fail calls.invalid("That piece isn't canceled.") }
  if not piece.can_restore(db.today(tx.now)) {
    fail calls.invalid(
      "A piece can only be restored on the day it's canceled. Add a new one instead."
    )
  }

  save(edit db, reader_id, position, Piece { ..piece, canceled_on: none })
}

export mutation relabel(
  staff: Staff,
  edit db: State,
  reader_id: Text,
  position: Size,
  change: Edit<Label>,
) -> Label {
  piece = access.piece(db, User.of_staff(staff), reader_id, position)
  label = change.over(piece.label)
  save(edit db, reader_id, position, Piece { ..piece, label })
  label
}

fn save(edit db: State, reader_id: Str, position: Size, piece: Piece) {
  db.pieces.put((reader_id, position), Private(reader_id, piece))
}
