// What importing means, for the claims on the preview, the import and its undo. None of this is
// ever run, and it shares no code with them.
import server/private_rows { Private }
import ../share/piece { Grant, PieceKey }
import ./import_plan { Buyer, Newcomer, Plan, Sale }
import ./sales_file { Row, Sheet, is_whole_or_blocked }
import ./saved_rows { is_free, piece_at }
import ./state { Import, State }

// ## Which rows are new

// No piece has its reference, and no earlier row. A row with none is a problem of its own.
pub spec fn is_new(db: State, rows: [Row], i: Int) -> Bool {
  require 0 <= i < rows.size

  reference = rows[i].reference else return true
  is_free(db, reference) and every j in 0..i { rows[j].reference != reference }
}

// A piece or a new row has its reference, with the same reader, tier, days and start.
pub spec fn is_repeat(db: State, rows: [Row], buyers: [Buyer?], i: Int) -> Bool {
  require 0 <= i < rows.size == buyers.size

  sale = sale_in(rows[i], buyers[i]) else return true
  (any key: PieceKey {
    db.references.row(key) == sale.reference
      and sale.buyer == :account(key.0)
      and piece_at(db, key) is some(piece)
      and (piece.tier, piece.days, piece.starts)
        == (sale.grant.tier, sale.grant.days, sale.grant.starts.day_number())
  })
    or any j in 0..i {
      is_new(db, rows, j)
        and rows[j].reference == sale.reference
        and if sale_in(rows[j], buyers[j]) is some(first) {
          (first.buyer, first.grant.tier, first.grant.days, first.grant.starts.day_number())
            == (sale.buyer, sale.grant.tier, sale.grant.days, sale.grant.starts.day_number())
        }
    }
}

// This is none if a cell couldn't be read.
spec fn sale_in(row: Row, buyer: Buyer?) -> Sale? {
  (some(reference), some(tier), some(days), some(starts), some(source), some(note)) =
    (row.reference, row.tier, row.days, row.starts, row.source, row.note) else return none
  Sale {
    row: row.number,
    buyer: try buyer,
    reference,
    grant: Grant { tier, days, starts, source, note },
  }
}

// The new rows among the first `count`, in order.
pub spec fn new_sales(db: State, rows: [Row], buyers: [Buyer?], count: Int) -> [Sale] {
  require 0 <= count <= rows.size == buyers.size
  claim every sale in result {
    any i in 0..count { rows[i].reference == sale.reference }
  }

  claim every i in 0..count {
    if is_new(db, rows, i) and sale_in(rows[i], buyers[i]) is some(sale) { result.has(sale) }
  }

  if count == 0 { return [] }
  earlier = new_sales(db, rows, buyers, count - 1)
  sale = sale_in(rows[count - 1], buyers[count - 1]) else return earlier
  if is_new(db, rows, count - 1) { earlier + [sale] } else { earlier }
}

// No piece has any of these references, and no two are the same.
pub spec fn are_fresh(db: State, sales: [Sale]) -> Bool {
  every i in 0..sales.size {
    is_free(db, sales[i].reference) and every j in 0..i { sales[j].reference != sales[i].reference }
  }
}

// The plan has just the new rows, and every other row repeats a sale.
pub spec fn is_plan_for(db: State, rows: [Row], plan: Plan) -> Bool {
  are_fresh(db, plan.sales) and any buyers: List<Buyer?> {
    buyers.size == rows.size
      and plan.sales == new_sales(db, rows, buyers, rows.size)
      and every i in 0..rows.size {
        (buyers[i] is none) == (rows[i].email is none)
          and (is_new(db, rows, i) or is_repeat(db, rows, buyers, i))
      }
  }
}

// ## Importing

// The plan's first sales have been entered under these keys, and no other piece or reference
// differs. Each comes after its reader's old pieces, and after their earlier sales.
pub spec fn enters_just(
  before: State,
  after: State,
  plan: Plan,
  new_ids: [Text],
  keys: [PieceKey],
) -> Bool {
  keys.size <= plan.sales.size
    and (every i, key in keys {
      sale = plan.sales[i]
      is_account_of(sale.buyer, new_ids, key.0)
        and after.pieces.row(key) is some(row)
        and identical(row, Private(key.0, sale.grant.piece(plan.today)))
        and after.references.row(key) == sale.reference
        and before.references.row(key) is none
        and after.names.has(key.0)
        and comes_last(before, key)
        and every j in 0..i { keys[j].0 != key.0 or keys[j].1 < key.1 }
    })
    and every key: PieceKey { keys.has(key) or is_untouched(before, after, key) }
}

// Every piece that there was is as it was, and any other is entered today and isn't canceled.
pub spec fn only_adds(before: State, after: State, today: Int) -> Bool {
  every key: PieceKey {
    identical(after.pieces.row(key), before.pieces.row(key))
      or (before.pieces.row(key) is none
        and piece_at(after, key) is some(piece)
        and piece.entered_on == today
        and piece.canceled_on is none)
  }
}

spec fn is_account_of(buyer: Buyer, new_ids: [Text], reader_id: Text) -> Bool {
  match buyer {
    :account(id) => id == reader_id
    :newcomer(position) => position < new_ids.size and new_ids[position] == reader_id
  }
}

// Its id is above that of any piece that its reader has, or has had.
spec fn comes_last(db: State, key: PieceKey) -> Bool {
  (db.removed_ids.row(key.0) else -1) < key.1 and every other: PieceKey {
    if other.0 == key.0 and db.pieces.row(other) is not none { other.1 < key.1 }
  }
}

pub spec fn is_untouched(before: State, after: State, key: PieceKey) -> Bool {
  identical(after.pieces.row(key), before.pieces.row(key))
    and after.references.row(key) == before.references.row(key)
}

// The first newcomers have been added under these ids, and aren't invited. Nobody else's name or
// invitation differs.
pub spec fn names_just(before: State, after: State, newcomers: [Newcomer], ids: [Text]) -> Bool {
  ids.size <= newcomers.size
    and (every i, id in ids {
      before.names.row(id) is none
        and after.names.row(id) == newcomers[i].name
        and after.uninvited.row(id) is not none
    })
    and every id: Text {
      ids.has(id)
        or (after.names.row(id) == before.names.row(id)
          and after.uninvited.row(id) == before.uninvited.row(id))
    }
}

// Every row's reference is on a piece.
pub spec fn is_imported(db: State, rows: [Row]) -> Bool {
  every row in rows {
    row.reference is some(reference) and not is_free(db, reference)
  }
}

pub proof fn imports_every_row(
  before: State,
  after: State,
  sheet: Sheet,
  plan: Plan,
  new_ids: [Text],
  keys: [PieceKey],
) {
  require sheet.problems.is_empty()
    and is_whole_or_blocked(sheet)
    and is_plan_for(before, sheet.rows, plan)
  require 0 < keys.size == plan.sales.size and enters_just(before, after, plan, new_ids, keys)
  claim is_imported(after, sheet.rows) and not is_imported(before, sheet.rows)

  prove every row in sheet.rows {
    row.reference is some(reference)
      and (not is_free(before, reference) or any sale in plan.sales { sale.reference == reference })
  }

  prove every i in 0..keys.size { not is_free(after, plan.sales[i].reference) }
  prove any row in sheet.rows { row.reference == plan.sales[0].reference }
}

// ## Undoing

// The import's remaining pieces are gone, with their references and the readers who go with them.
// Every other piece, reference and name is as it was.
pub spec fn undoes_just(before: State, after: State, made: Import) -> Bool {
  (every key: PieceKey {
    if made.pieces.has(key) and before.pieces.row(key) is not none {
      is_erased(after, key)
    } else {
      is_untouched(before, after, key)
    }
  })
    and every id: Text {
      goes = made.reader_ids.has(id) and goes_with(before, made, id)
      after.names.row(id) == if goes { none } else { before.names.row(id) }
    }
}

pub spec fn is_erased(db: State, key: PieceKey) -> Bool {
  db.pieces.row(key) is none and db.references.row(key) is none
}

// This reader hasn't been sent an invitation, and has no piece but the import's.
pub spec fn goes_with(db: State, made: Import, reader_id: Text) -> Bool {
  db.uninvited.row(reader_id) is not none and every id: Int {
    db.pieces.row((reader_id, id)) is none or made.pieces.has((reader_id, id))
  }
}
