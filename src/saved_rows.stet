// What the saved rows mean, for the claims on the queries and mutations. None of this is ever run.
import server/private_rows { Private }
import ../share/blog_break { Break }
import ../share/days { Day }
import ../share/guarantees { is_spared, others_are_spared }
import ../share/piece { Piece }
import ./state { State }

// These are all of the reader's pieces, each at the position that it's saved under.
pub spec fn are_pieces_of(db: State, reader_id: Text, pieces: [Piece]) -> Bool {
  every position: Int {
    db.pieces.row((reader_id, position))
      == if 0 <= position < pieces.size { some(Private(reader_id, pieces[position])) } else { none }
  }
}

pub spec fn piece_at(db: State, key: (Text, Int)) -> Piece? {
  row = try db.pieces.row(key)
  row.read(private_rows.read_as(row.owner))
}

// `after` has this piece under this key, and is otherwise just as `before` was.
pub spec fn replaces_just(before: State, after: State, key: (Text, Int), piece: Piece) -> Bool {
  after.pieces.row(key) == Private(key.0, piece)
    and after.pieces.differs_only_at(before.pieces, key)
    and identical(after, State { ..before, pieces: after.pieces })
}

pub spec fn breaks_of(db: State) -> [Break] { db.breaks.entries().map(entry => entry.1) }

// ## Numbering

// Each reader's pieces are numbered from 0, with none skipped. `State.invariants` keeps this true.
pub spec fn is_numbered(db: State) -> Bool {
  every key: (Text, Int) {
    if db.pieces.row(key) is not none {
      key.1 == 0 or (key.1 > 0 and db.pieces.row((key.0, key.1 - 1)) is not none)
    }
  }
}

pub proof fn a_new_state_is_numbered() { claim is_numbered(State {}) }

// The saved rows leave no choice about a reader's list.
pub proof fn has_one_list(db: State, reader_id: Text, pieces: [Piece]) {
  claim every other: List<Piece> {
    if are_pieces_of(db, reader_id, pieces) and are_pieces_of(db, reader_id, other) {
      other == pieces
    }
  } by {
    prove db.pieces.row((reader_id, pieces.size)) is none
      and db.pieces.row((reader_id, other.size)) is none
  }
}

// In a list of all of a reader's keys in order, each is at its own position.
pub proof fn keys_are_positions(db: State, reader_id: Text, keys: [(Text, Int)]) {
  require is_numbered(db)
  require every key in keys { key.0 == reader_id and db.pieces.row(key) is not none }
  require every i in 1..keys.size { keys[i - 1] < keys[i] }
  require every position: Int {
    if db.pieces.row((reader_id, position)) is not none { keys.has((reader_id, position)) }
  }

  claim every i in 0..keys.size { keys[i].1 == i }
}

// ## Canceling

// The breaks are the same, and every reader's pieces are spared, apart from the one under `key`.
pub spec fn spares_all_but(before: State, after: State, key: (Text, Int), today: Day) -> Bool {
  breaks_of(after) == breaks_of(before) and every id: Text {
    every had: List<Piece> {
      every has: List<Piece> {
        if are_pieces_of(before, id, had) and are_pieces_of(after, id, has) {
          spares(had, has, breaks_of(before), if id == key.0 { some(key.1) } else { none }, today)
        }
      }
    }
  }
}

pub spec fn spares(had: [Piece], has: [Piece], breaks: [Break], but: Int?, today: Day) -> Bool {
  has.size == had.size
    and every i in 0..had.size { but == i or is_spared(had, has, breaks, i, today) }
}

pub proof fn cancellation_spares(before: State, after: State, key: (Text, Int), today: Day) {
  require piece_at(before, key) is some(was)
    and was.canceled_on is none
    and replaces_just(before, after, key, Piece { ..was, canceled_on: today })
  claim spares_all_but(before, after, key, today)

  prove every id: Text {
    every had: List<Piece> {
      every has: List<Piece> {
        if are_pieces_of(before, id, had) and are_pieces_of(after, id, has) {
          spares(had, has, breaks_of(before), if id == key.0 { some(key.1) } else { none }, today)
        }
      }
    }
  } by {
    prove after.pieces.row((id, had.size)) is none and before.pieces.row((id, has.size)) is none
    prove has.size == had.size
    prove every i in 0..had.size {
      before.pieces.row((id, i)) == Private(id, had[i])
        and after.pieces.row((id, i)) == Private(id, has[i])
    }

    if id == key.0 {
      others_are_spared(had, has, breaks_of(before), key.1, today)
    } else {
      prove has == had
    }
  }
}
