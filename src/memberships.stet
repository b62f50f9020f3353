// What a timeline is drawn from.
import server/backend { User }
import ../share/piece { Piece }
import ./access
import ./account
import ./state { State }

pub data Membership { reader_id: Text, name: Text, pieces: List<Piece> }

export query mine(user: User, db: State) -> Membership { membership(db, user, user.id) }

export query of_reader(user: User, db: State, reader_id: Text) -> Membership {
  membership(db, user, reader_id)
}

fn membership(db: State, user: User, reader_id: Str) -> Membership {
  pieces = access.pieces_of(db, user, reader_id)
  Membership { reader_id, name: account.name_of(db, reader_id), pieces }
}
