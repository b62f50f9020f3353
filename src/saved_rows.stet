// What the saved rows mean, for the claims on the queries and mutations. None of this is ever run.
import server/private_rows { Private }
import ../share/blog_break { Break }
import ../share/days { Day }
import ../share/guarantees { is_spared, others_are_spared }
import ../share/piece { Piece, PieceId }
import ./state { State }

// The ids of all of the reader's pieces, in order.
pub spec fn ids_of(db: State, reader_id: Text) -> [PieceId] {
  claim are_ids_of(db, reader_id, result)

  db.pieces.entries().filter(entry => entry.0.0 == reader_id).map(entry => entry.0.1)
}

pub spec fn are_ids_of(db: State, reader_id: Text, ids: [PieceId]) -> Bool {
  is_ascending(ids)
    and every id: Int { ids.has(id) == (db.pieces.row((reader_id, id)) is not none) }
}

spec fn is_ascending(ids: [PieceId]) -> Bool {
  every j in 0..ids.size {
    every i in 0..j { ids[i] < ids[j] }
  }
}

// These are all of the reader's pieces, in the order of their ids.
pub spec fn are_pieces_of(db: State, reader_id: Text, pieces: [Piece]) -> Bool {
  ids = ids_of(db, reader_id)
  pieces.size == ids.size and every i in 0..ids.size {
    db.pieces.row((reader_id, ids[i])) == Private(reader_id, pieces[i])
  }
}

pub spec fn piece_at(db: State, key: (Text, Int)) -> Piece? {
  row = try db.pieces.row(key)
  row.read(private_rows.read_as(row.owner))
}

// `after` has this piece under this key, and is otherwise just as `before` was.
pub spec fn replaces_just(before: State, after: State, key: (Text, Int), piece: Piece) -> Bool {
  after.pieces.row(key) == Private(key.0, piece)
    and after.pieces.differs_only_at(before.pieces, key)
    and identical(after, State { ..before, pieces: after.pieces })
}

// `after` has no piece under this key, and otherwise differs only in the ids that it won't give
// out.
pub spec fn erases_just(before: State, after: State, key: (Text, Int)) -> Bool {
  after.pieces.row(key) is none
    and after.pieces.differs_only_at(before.pieces, key)
    and after.removed_ids.differs_only_at(before.removed_ids, key.0)
    and identical(after, State { ..before, pieces: after.pieces, removed_ids: after.removed_ids })
}

pub spec fn breaks_of(db: State) -> [Break] { db.breaks.entries().map(entry => entry.1) }

// ## The saved rows leave no choice about a reader's lists

pub proof fn has_one_list(db: State, reader_id: Text, pieces: [Piece]) {
  claim every other: List<Piece> {
    if are_pieces_of(db, reader_id, pieces) and are_pieces_of(db, reader_id, other) {
      other == pieces
    }
  }
}

pub proof fn has_one_order(db: State, reader_id: Text, ids: [PieceId]) {
  require are_ids_of(db, reader_id, ids)
  claim ids == ids_of(db, reader_id)

  spec saved = ids_of(db, reader_id)
  ascend_alike(ids, saved, min(ids.size, saved.size))
  if ids.size < saved.size { prove ids.has(saved[ids.size]) }
  if saved.size < ids.size { prove saved.has(ids[saved.size]) }
}

proof fn ascend_alike(ids: [PieceId], others: [PieceId], count: Int) {
  require is_ascending(ids) and is_ascending(others) and 0 <= count <= min(ids.size, others.size)
  require every id: Int { ids.has(id) == others.has(id) }
  claim every i in 0..count { ids[i] == others[i] }

  if count > 0 {
    ascend_alike(ids, others, count - 1)
    prove others.has(ids[count - 1]) and ids.has(others[count - 1])
  }
}

// ## Canceling

// The breaks are the same, and every reader's pieces are spared, apart from the one under `key`.
pub spec fn spares_all_but(before: State, after: State, key: (Text, Int), today: Day) -> Bool {
  breaks_of(after) == breaks_of(before) and every id: Text {
    every had: List<Piece> {
      every has: List<Piece> {
        if are_pieces_of(before, id, had) and are_pieces_of(after, id, has) {
          spares(had, has, breaks_of(before), position_of(before, id, key), today)
        }
      }
    }
  }
}

// Where the piece under `key` comes among this reader's, if it's theirs.
spec fn position_of(db: State, reader_id: Text, key: (Text, Int)) -> Int? {
  if reader_id == key.0 { ids_of(db, reader_id).find(key.1) } else { none }
}

pub spec fn spares(had: [Piece], has: [Piece], breaks: [Break], but: Int?, today: Day) -> Bool {
  has.size == had.size
    and every i in 0..had.size { but == i or is_spared(had, has, breaks, i, today) }
}

pub proof fn cancellation_spares(before: State, after: State, key: (Text, Int), today: Day) {
  require piece_at(before, key) is some(was)
    and was.canceled_on is none
    and replaces_just(before, after, key, Piece { ..was, canceled_on: today })
  claim spares_all_but(before, after, key, today)

  prove every id: Text {
    every had: List<Piece> {
      every has: List<Piece> {
        if are_pieces_of(before, id, had) and are_pieces_of(after, id, has) {
          spares(had, has, breaks_of(before), position_of(before, id, key), today)
        }
      }
    }
  } by {
    spec ids = ids_of(before, id)
    has_one_order(after, id, ids)
    prove every i in 0..had.size {
      before.pieces.row((id, ids[i])) == Private(id, had[i])
        and after.pieces.row((id, ids[i])) == Private(id, has[i])
    }

    if position_of(before, id, key) is some(position) {
      others_are_spared(had, has, breaks_of(before), position, today)
    } else {
      prove has == had
    }
  }
}
