// What the saved rows mean, for the claims on the queries and mutations. None of this is ever run.
import server/private_rows { Private }
import ../share/blog_break { Break }
import ../share/days { Day }
import ../share/guarantees { is_spared, others_are_spared }
import ../share/piece { Piece, PieceId, PieceKey }
import ./state { State }

// The ids of all of the reader's pieces, in order.
pub spec fn ids_of(db: State, reader_id: Text) -> [PieceId] {
  opaque

  claim are_ids_of(db, reader_id, result)

  db.pieces.entries().filter(entry => entry.0.0 == reader_id).map(entry => entry.0.1)
}

pub spec fn are_ids_of(db: State, reader_id: Text, ids: [PieceId]) -> Bool {
  is_ascending(ids)
    and (every id in ids { Int.min_value() <= id <= Int.max_value() })
    and every id: Int { ids.has(id) == (db.pieces.row((reader_id, id)) is not none) }
}

spec fn is_ascending(ids: [PieceId]) -> Bool {
  every j in 0..ids.size {
    every i in 0..j { ids[i] < ids[j] }
  }
}

// These are all of the reader's pieces, in the order of their ids.
pub spec fn are_pieces_of(db: State, reader_id: Text, pieces: [Piece]) -> Bool {
  ids = ids_of(db, reader_id)
  pieces.size == ids.size and every i in 0..ids.size {
    db.pieces.row((reader_id, ids[i])) == Private(reader_id, pieces[i])
  }
}

pub spec fn piece_at(db: State, key: PieceKey) -> Piece? {
  row = try db.pieces.row(key)
  row.read(private_rows.read_as(row.owner))
}

// `after` has this piece under this key, and is otherwise just as `before` was.
pub spec fn replaces_just(before: State, after: State, key: PieceKey, piece: Piece) -> Bool {
  after.pieces.row(key) is some(row)
    and identical(row, Private(key.0, piece))
    and after.pieces.differs_only_at(before.pieces, key)
    and identical(after, State { ..before, pieces: after.pieces })
}

// `after` has no piece or reference under this key, and otherwise differs only in the ids that it
// won't give out.
pub spec fn erases_just(before: State, after: State, key: PieceKey) -> Bool {
  after.pieces.row(key) is none
    and after.pieces.differs_only_at(before.pieces, key)
    and after.references.row(key) is none
    and after.references.differs_only_at(before.references, key)
    and after.removed_ids.differs_only_at(before.removed_ids, key.0)
    and identical(after, State {
      ..before,
      pieces: after.pieces,
      references: after.references,
      removed_ids: after.removed_ids,
    })
}

// No piece has this reference.
pub spec fn is_free(db: State, reference: Str) -> Bool {
  every key: PieceKey { db.references.row(key) != reference }
}

pub spec fn has_unique_references(db: State) -> Bool {
  every key: PieceKey {
    every other: PieceKey {
      key == other
        or db.references.row(key) is none
        or db.references.row(key) != db.references.row(other)
    }
  }
}

pub spec fn breaks_of(db: State) -> [Break] { db.breaks.entries().map(entry => entry.1) }

// ## The saved rows leave no choice about a reader's lists

pub proof fn has_one_list(db: State, reader_id: Text, pieces: [Piece]) {
  claim every other: List<Piece> {
    if are_pieces_of(db, reader_id, pieces) and are_pieces_of(db, reader_id, other) {
      other == pieces
    }
  }
}

pub proof fn has_one_order(db: State, reader_id: Text, ids: [PieceId]) {
  require are_ids_of(db, reader_id, ids)
  claim ids == ids_of(db, reader_id)

  spec saved = ids_of(db, reader_id)
  prove every i in 0..ids.size {
    any j in 0..saved.size { ids[i] == saved[j] }
  }

  prove every j in 0..saved.size {
    any i in 0..ids.size { ids[i] == saved[j] }
  }

  ascend_alike(ids, saved, min(ids.size, saved.size))
}

proof fn ascend_alike(ids: [PieceId], others: [PieceId], count: Int) {
  require is_ascending(ids) and is_ascending(others) and 0 <= count <= min(ids.size, others.size)
  require every i in 0..ids.size {
    any j in 0..others.size { ids[i] == others[j] }
  }

  require every j in 0..others.size {
    any i in 0..ids.size { ids[i] == others[j] }
  }

  claim every i in 0..count { ids[i] == others[i] }
  claim (count == ids.size) == (count == others.size)

  if count > 0 {
    ascend_alike(ids, others, count - 1)
    prove any j in 0..others.size { ids[count - 1] == others[j] }
    prove any i in 0..ids.size { ids[i] == others[count - 1] }
  }

  if count < ids.size {
    prove any j in 0..others.size { ids[count] == others[j] }
  }

  if count < others.size {
    prove any i in 0..ids.size { ids[i] == others[count] }
  }
}

// ## Canceling

// The breaks are the same, and every reader's pieces are spared, apart from the one under `key`.
pub spec fn spares_all_but(before: State, after: State, key: PieceKey, today: Day) -> Bool {
  breaks_of(after) == breaks_of(before) and every id: Text {
    every had: List<Piece> {
      every has: List<Piece> {
        if are_pieces_of(before, id, had) and are_pieces_of(after, id, has) {
          spares(had, has, breaks_of(before), position_of(before, id, key), today)
        }
      }
    }
  }
}

// Where the piece under `key` comes among this reader's, if it's theirs.
spec fn position_of(db: State, reader_id: Text, key: PieceKey) -> Int? {
  if reader_id == key.0 { ids_of(db, reader_id).find(key.1) } else { none }
}

pub spec fn spares(had: [Piece], has: [Piece], breaks: [Break], but: Int?, today: Day) -> Bool {
  has.size == had.size
    and every i in 0..had.size { but == i or is_spared(had, has, breaks, i, today) }
}

pub proof fn cancellation_spares(before: State, after: State, key: PieceKey, today: Day) {
  require piece_at(before, key) is some(was)
    and was.canceled_on is none
    and replaces_just(before, after, key, Piece { ..was, canceled_on: today })
  claim spares_all_but(before, after, key, today)

  prove every id: Text {
    every had: List<Piece> {
      every has: List<Piece> {
        if are_pieces_of(before, id, had) and are_pieces_of(after, id, has) {
          spares(had, has, breaks_of(before), position_of(before, id, key), today)
        }
      }
    }
  } by {
    reader_is_spared(before, after, key, today, id, had, has)
  }
}

proof fn reader_is_spared(
  before: State,
  after: State,
  key: PieceKey,
  today: Day,
  id: Text,
  had: List<Piece>,
  has: List<Piece>,
) {
  require piece_at(before, key) is some(was)
    and was.canceled_on is none
    and replaces_just(before, after, key, Piece { ..was, canceled_on: today })
  require are_pieces_of(before, id, had) and are_pieces_of(after, id, has)
  claim spares(had, has, breaks_of(before), position_of(before, id, key), today)

  spec ids = ids_of(before, id)
  has_one_order(after, id, ids)
  prove has.size == had.size
  prove every i in 0..had.size {
    before.pieces.row((id, ids[i])) == Private(id, had[i])
      and after.pieces.row((id, ids[i])) == Private(id, has[i])
  }

  prove every i in 0..had.size {
    if (id, ids[i]) != key {
      identical(after.pieces.row((id, ids[i])), before.pieces.row((id, ids[i])))
    }
  }

  if position_of(before, id, key) is some(position) {
    prove has[position] == Piece { ..had[position], canceled_on: today }
    prove every i in 0..had.size { i == position or ids[i] != key.1 }
    prove every i in 0..had.size { i == position or has[i] == had[i] }
    others_are_spared(had, has, breaks_of(before), position, today)
  } else {
    prove every i in 0..had.size { (id, ids[i]) != key }
    prove every i in 0..had.size { has[i] == had[i] }
    prove has == had
  }
}
