// What a timeline is drawn from.
import calls
import server/backend { Now, User }
import ../share/blog_break { Break }
import ../share/days { Day }
import ../share/piece { Piece, PieceId }
import ../share/roles { Role }
import ./access
import ./account
import ./saved_rows { are_pieces_of, breaks_of, ids_of }
import ./state { State }

pub data Membership {
  reader_id: Text,
  name: Text,
  today: Day,
  pieces: List<Piece>,
  piece_ids: List<PieceId>,  // in the same order
  breaks: List<Break>,
}

export query mine(user: User, db: State, now: Now) -> Membership {
  claim succeeds == db.names.has(user.id)
  claim if succeeds { is_whole(db, now, user.id, result) }
  claim succeeds or (fails calls.CallError(e) and identical(e, access.refusal_for(user, user.id)))

  membership(db, user, now, user.id)
}

export query of_reader(user: User, db: State, now: Now, reader_id: Text) -> Membership {
  claim succeeds
    == (db.names.has(reader_id) and (user.id == reader_id or user.role >= Role.blogger.rank()))
  claim if succeeds { is_whole(db, now, reader_id, result) }
  claim succeeds or (fails calls.CallError(e) and identical(e, access.refusal_for(user, reader_id)))

  membership(db, user, now, reader_id)
}

// It has all of this reader's pieces and nobody else's, and all of the breaks.
spec fn is_whole(db: State, now: Moment, reader_id: Text, sent: Membership) -> Bool {
  sent.reader_id == reader_id
    and sent.today == db.today(now)
    and sent.breaks == breaks_of(db)
    and are_pieces_of(db, reader_id, sent.pieces)
    and sent.piece_ids == ids_of(db, reader_id)
}

fn membership(db: State, user: User, now: Moment, reader_id: Str) -> Membership {
  pieces = access.pieces_of(db, user, reader_id)
  Membership {
    reader_id,
    name: account.name_of(db, reader_id),
    today: db.today(now),
    pieces,
    piece_ids: db.piece_ids(reader_id),
    breaks: db.all_breaks(),
  }
}
