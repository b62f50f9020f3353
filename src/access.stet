// Who may see what. Pieces are private, and only this file and the rules can look inside one.
import calls
import server/backend { User }
import server/private_rows
import ../share/piece { Piece }
import ./roles { Role }
import ./state { State }

pub fn is_blogger(user: User) -> Bool { user.role >= Role.blogger.rank() }

// A reader's pieces, in the order in which they were entered. A stranger gets the same answer
// whether or not there's such a reader.
pub fn pieces_of(db: State, user: User, reader_id: Str) -> List<Piece> {
  claim if succeeds { user.id == reader_id or user.role >= Role.blogger.rank() }

  if user.id != reader_id and not is_blogger(user) { fail calls.not_found() }
  if not db.names.has(reader_id) { fail calls.not_found("There's no such reader.") }

  reader = private_rows.read_as(reader_id)
  stored = db.pieces.all().under(reader_id).values()
  stored.map(row => copy (row.read(reader) else panic("a piece is kept under its owner's id")))
}

// One piece, for the blogger to change.
pub fn piece(db: State, user: User, reader_id: Str, position: Size) -> Piece {
  claim if succeeds { user.role >= Role.blogger.rank() }

  if not is_blogger(user) { fail calls.forbidden("Only the blogger can change a piece.") }
  row = db.pieces.get((reader_id, position)) else fail calls.not_found("There's no such piece.")
  copy (row.read(private_rows.read_as(reader_id))
    else panic("a piece is kept under its owner's id"))
}
