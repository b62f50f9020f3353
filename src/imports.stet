// Importing a file of sales, and undoing that.
import calls { Seen }
import server/backend { Now, Staff, Tx, User }
import server/members
import ../share/days { Day }
import ../share/import_limits { Encoding }
import ../share/piece { PieceKey }
import ./access
import ./import_plan { Newcomer, Plan }
import ./import_rules
import ./import_rules {
  enters_just, goes_with, is_erased, is_imported, is_plan_for, is_untouched, names_just, only_adds,
  undoes_just,
}
import ./people
import ./pieces
import ./sales_file
import ./state { database, Import, State }

// The file is judged again, so nothing is added unless it still comes to what the preview showed.
export mutation confirm(
  staff: Staff,
  edit db: State,
  edit tx: Tx,
  file: Text,
  seen: Seen<Plan>,
  encoding: Encoding = :utf8,
) {
  spec shown = seen.value
  spec sent = sales_file.read(file, encoding: encoding)
  claim if succeeds {
    shown.today == (old db).today((old tx).now)
      and sent.problems.is_empty()
      and is_plan_for(old db, sent.rows, shown)
  }

  claim if succeeds {
    any id: Text {
      db.imports.row((shown.today, id)) is some(made)
        and db.imports.differs_only_at((old db).imports, (shown.today, id))
        and made.pieces.size == shown.sales.size
        and enters_just(old db, db, shown, made.reader_ids, made.pieces)
        and names_just(old db, db, shown.newcomers, made.reader_ids)
    }
  }

  claim identical((db.blog, db.breaks), ((old db).blog, (old db).breaks))

  // So the same file is refused a second time.
  claim if succeeds {
    is_imported(db, sent.rows) and not is_imported(old db, sent.rows)
  }

  sheet = sales_file.read(file, encoding: encoding)
  :ready(plan) = import_plan.judge(db, User.of_staff(staff), tx.members, sheet, db.today(tx.now))
    else fail calls.invalid("That file has problems, so nothing was imported.")
  seen.check_unchanged(plan, message: "That preview was out of date, so nothing was imported.")
  if plan.sales.is_empty() { fail calls.invalid("Every row has already been imported.") }

  reader_ids = add_readers(edit db, edit tx, plan.newcomers)
  made = Import { at: tx.now, pieces: add_pieces(edit db, plan, reader_ids), reader_ids }
  proof import_rules.imports_every_row(old db, db, sheet, plan, made.reader_ids, made.pieces)
  db.imports.insert((plan.today, tx.new_id()), made)
}

fn add_pieces(edit db: State, plan: Plan, new_ids: [Text]) -> List<PieceKey> {
  claim result.size == plan.sales.size and enters_just(old db, db, plan, new_ids, result)
  claim only_adds(old db, db, plan.today)
  claim identical(db, State { ..old db, pieces: db.pieces, references: db.references })

  var keys = List<PieceKey>()
  for done, sale in plan.sales {
    invariant keys.size == done and enters_just(old db, db, plan, new_ids, keys)
    invariant only_adds(old db, db, plan.today)

    reader_id = match sale.buyer {
      :account(id) => id
      :newcomer(position) => new_ids[position]
    }

    if not db.names.has(reader_id) { panic("every account is given a name") }
    keys.push(pieces.append(edit db, reader_id, sale.grant.piece(plan.today), sale.reference))
  }

  keys
}

// They have no password, and aren't mailed. Returns their ids, in order.
fn add_readers(edit db: State, edit tx: Tx, newcomers: [Newcomer]) -> List<Text> {
  claim if succeeds {
    result.size == newcomers.size and names_just(old db, db, newcomers, result)
  }

  claim identical(db, State { ..old db, names: db.names, uninvited: db.uninvited })

  var ids = List<Text>()
  for done, newcomer in newcomers {
    invariant ids.size == done and names_just(old db, db, newcomers, ids)

    member = members.add_account(edit tx, newcomer.email, members.no_password(), database)
    db.names.insert(member.id, newcomer.name)
    db.uninvited.put(member.id, ())
    ids.push(member.id)
  }

  ids
}

// How many pieces and readers would go if this import were undone now.
pub data Undo { day: Day, id: Text, pieces: Int, readers: Int }

pub data Listed { at: Moment, pieces: Int, new_readers: Int, undo: Undo }

// Today's imports, newest first.
export query list(_: Staff, db: State, now: Now) -> List<Listed> {
  db.imports.all().under(db.today(now)).reversed().to_list().map((((day, id), made)) => Listed {
    at: made.at,
    pieces: made.pieces.size,
    new_readers: made.reader_ids.size,
    undo: Undo {
      day,
      id,
      pieces: pieces_left(db, made).size,
      readers: readers_to_go(db, made).size,
    },
  })
}

export mutation undo(staff: Staff, edit db: State, edit tx: Tx, seen: Seen<Undo>) {
  spec told = seen.value
  claim if succeeds {
    told.day == (old db).today((old tx).now)
      and (old db).imports.row((told.day, told.id)) is some(made)
      and undoes_just(old db, db, made)
      and told.pieces == made.pieces.count(key => (old db).pieces.row(key) is not none)
      and told.readers == made.reader_ids.count(id => goes_with(old db, made, id))
  }

  claim identical((db.blog, db.breaks), ((old db).blog, (old db).breaks))

  Undo { day, id, .. } = seen.value
  made = db.imports.get((day, id)) else fail calls.not_found("That import has already been undone.")
  today = db.today(tx.now)
  if day != today {
    fail calls.invalid("An import can only be undone on the day it's made.")
  }

  (keys, reader_ids) = (pieces_left(db, made), readers_to_go(db, made))
  seen.check_unchanged(
    Undo { day, id, pieces: keys.size, readers: reader_ids.size },
    message: "Those numbers were out of date, so nothing was undone. Close this and look again.",
  )
  for done, (reader_id, piece_id) in keys {
    invariant every key: PieceKey {
      if keys[..done].has(key) { is_erased(db, key) } else { is_untouched(old db, db, key) }
    }

    piece = access.piece(db, User.of_staff(staff), reader_id, piece_id)
    if not piece.can_remove(today) { panic("an import's pieces are entered on its day") }
    pieces.erase(edit db, reader_id, piece_id)
  }

  for done, reader_id in reader_ids {
    invariant every other: Text {
      db.names.row(other)
        == if reader_ids[..done].has(other) { none } else { (old db).names.row(other) }
    }

    people.remove_invitee(staff, edit db, edit tx, reader_id)
  }

  db.imports.remove((day, id))
}

// A removed piece's id is never used again, so these are still the import's own.
fn pieces_left(db: State, made: Import) -> List<PieceKey> {
  made.pieces.filter(key => db.pieces.has(key))
}

fn readers_to_go(db: State, made: Import) -> List<Text> {
  claim result == made.reader_ids.filter(id => goes_with(db, made, id))

  imported = Set.of(made.pieces)
  made.reader_ids.filter(reader_id => {
    db.uninvited.has(reader_id)
      and db.piece_ids(reader_id).all(piece_id => imported.has((reader_id, piece_id)))
  })
}
