// Who may see what. Pieces are private, and only this file and the rules can look inside one.
import calls
import server/backend { User }
import server/private_rows
import ../share/piece { Piece, PieceId }
import ../share/roles { Role }
import ./saved_rows
import ./saved_rows { are_pieces_of }
import ./state { State }

pub fn is_blogger(user: User) -> Bool { user.role >= Role.blogger.rank() }

// A reader's pieces, in the order in which they were entered. A stranger gets the same answer
// whether or not there's such a reader.
pub fn pieces_of(db: State, user: User, reader_id: Str) -> List<Piece> {
  claim succeeds
    == ((user.id == reader_id or user.role >= Role.blogger.rank()) and db.names.has(reader_id))
  claim if succeeds { are_pieces_of(db, reader_id, result) }
  claim if fails e { identical(e, refusal_for(user, reader_id)) }

  if user.id != reader_id and not is_blogger(user) { fail calls.not_found() }
  if not db.names.has(reader_id) { fail calls.not_found("There's no such reader.") }

  reader = private_rows.read_as(reader_id)
  stored = db.pieces.all().under(reader_id).to_list()
  proof saved_rows.has_one_order(db, reader_id, stored.map(entry => entry.0.1))
  stored.map(
    ((_, row)) => copy (row.read(reader) else panic("a piece is kept under its owner's id"))
  )
}

// A refusal depends only on who asked, and about whom.
pub spec fn refusal_for(user: User, reader_id: Text) -> calls.CallError {
  may_ask = user.id == reader_id or user.role >= Role.blogger.rank()
  if may_ask { calls.not_found("There's no such reader.") } else { calls.not_found() }
}

// One piece, for the blogger to change.
pub fn piece(db: State, user: User, reader_id: Str, id: PieceId) -> Piece {
  claim if succeeds { user.role >= Role.blogger.rank() }

  if not is_blogger(user) { fail calls.forbidden("Only the blogger can change a piece.") }
  row = db.pieces.get((reader_id, id)) else fail calls.not_found("There's no such piece.")
  copy (row.read(private_rows.read_as(reader_id))
    else panic("a piece is kept under its owner's id"))
}
