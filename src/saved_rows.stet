// What the saved rows mean, for the claims on the queries and mutations. None of this is ever run.
import server/private_rows { Private }
import ../share/blog_break { Break }
import ../share/piece { Piece }
import ./state { State }

// These are all of the reader's pieces, each at the position that it's saved under.
pub spec fn are_pieces_of(db: State, reader_id: Text, pieces: [Piece]) -> Bool {
  every position: Int {
    db.pieces.row((reader_id, position))
      == if 0 <= position < pieces.size { some(Private(reader_id, pieces[position])) } else { none }
  }
}

pub spec fn piece_at(db: State, key: (Text, Int)) -> Piece? {
  row = try db.pieces.row(key)
  row.read(private_rows.read_as(row.owner))
}

// `after` has this piece under this key, and is otherwise just as `before` was.
pub spec fn replaces_just(before: State, after: State, key: (Text, Int), piece: Piece) -> Bool {
  after.pieces.row(key) == Private(key.0, piece)
    and after.pieces.differs_only_at(before.pieces, key)
    and identical(after, State { ..before, pieces: after.pieces })
}

pub spec fn breaks_of(db: State) -> [Break] { db.breaks.entries().map(entry => entry.1) }

// Each reader's pieces are numbered from 0, with none skipped.
pub spec fn is_numbered(db: State) -> Bool {
  every key: (Text, Int) {
    if db.pieces.row(key) is not none {
      key.1 == 0 or (key.1 > 0 and db.pieces.row((key.0, key.1 - 1)) is not none)
    }
  }
}

pub proof fn a_new_state_is_numbered() { claim is_numbered(State {}) }

pub proof fn keys_are_positions(db: State, reader_id: Text, keys: [(Text, Int)]) {
  require is_numbered(db)
  require every key in keys { key.0 == reader_id and db.pieces.row(key) is not none }
  require every i in 1..keys.size { keys[i - 1] < keys[i] }
  require every position: Int {
    if db.pieces.row((reader_id, position)) is not none { keys.has((reader_id, position)) }
  }

  claim every i in 0..keys.size { keys[i].1 == i }

  prove every i in 0..keys.size {
    every j in 0..i { keys[j].1 < keys[i].1 }
  }

  prove every i in 0..keys.size { keys[i].1 >= i }
  prove every i in 0..keys.size { keys[i].1 == i }
}
