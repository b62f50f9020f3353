// Importing a file of sales, and undoing that.
import calls { Seen }
import server/backend { Now, Staff, Tx, User }
import server/members
import ../share/days { Day }
import ../share/piece { PieceKey }
import ./access
import ./import_plan { Newcomer, Plan }
import ./people
import ./pieces
import ./sales_file
import ./state { database, Import, State }

// The file is judged again, so nothing is added unless it still comes to what the preview showed.
export mutation confirm(staff: Staff, edit db: State, edit tx: Tx, file: Text, seen: Seen<Plan>) {
  sheet = sales_file.read(file)
  :ready(plan) = import_plan.judge(db, User.of_staff(staff), tx.members, sheet, db.today(tx.now))
    else fail calls.invalid("That file has problems, so nothing was imported.")
  seen.check_unchanged(plan, message: "That preview was out of date, so nothing was imported.")
  if plan.sales.is_empty() { fail calls.invalid("Every row has already been imported.") }

  new_ids = add_readers(edit db, edit tx, plan.newcomers)
  var keys = List<PieceKey>()
  for sale in plan.sales {
    reader_id = match sale.buyer {
      :account(id) => id
      :newcomer(position) => new_ids[position]
    }

    if not db.names.has(reader_id) { panic("every account is given a name") }
    keys.push(pieces.append(edit db, reader_id, sale.grant.piece(plan.today), sale.reference))
  }

  db.imports.insert((plan.today, tx.new_id()), Import {
    at: tx.now,
    pieces: keys,
    reader_ids: new_ids,
  })
}

// They have no password, and aren't mailed. Returns their ids, in order.
fn add_readers(edit db: State, edit tx: Tx, newcomers: [Newcomer]) -> List<Text> {
  var ids = List<Text>()
  for newcomer in newcomers {
    member = members.add_account(edit tx, newcomer.email, members.no_password(), database)
    db.names.insert(member.id, newcomer.name)
    db.uninvited.put(member.id, ())
    ids.push(member.id)
  }

  ids
}

// How many pieces and readers would go if this import were undone now.
pub data Undo { day: Day, id: Text, pieces: Int, readers: Int }

pub data Listed { at: Moment, pieces: Int, new_readers: Int, undo: Undo }

// Today's imports, newest first.
export query list(_: Staff, db: State, now: Now) -> List<Listed> {
  db.imports.all().under(db.today(now)).reversed().to_list().map((((day, id), made)) => Listed {
    at: made.at,
    pieces: made.pieces.size,
    new_readers: made.reader_ids.size,
    undo: Undo {
      day,
      id,
      pieces: pieces_left(db, made).size,
      readers: readers_to_go(db, made).size,
    },
  })
}

export mutation undo(staff: Staff, edit db: State, edit tx: Tx, seen: Seen<Undo>) {
  Undo { day, id, .. } = seen.value
  made = db.imports.get((day, id)) else fail calls.not_found("That import has already been undone.")
  today = db.today(tx.now)
  if day != today {
    fail calls.invalid("An import can only be undone on the day it's made.")
  }

  (keys, reader_ids) = (pieces_left(db, made), readers_to_go(db, made))
  seen.check_unchanged(Undo { day, id, pieces: keys.size, readers: reader_ids.size }, message: "Those numbers were out of date, so nothing was undone. Close this and look again.")
  for (reader_id, piece_id) in keys {
    piece = access.piece(db, User.of_staff(staff), reader_id, piece_id)
    if not piece.can_remove(today) { panic("an import's pieces are entered on its day") }
    pieces.erase(edit db, reader_id, piece_id)
  }

  for reader_id in reader_ids { people.remove_invitee(staff, edit db, edit tx, reader_id) }
  db.imports.remove((day, id))
}

// A removed piece's id is never used again, so these are still the import's own.
fn pieces_left(db: State, made: Import) -> List<PieceKey> {
  made.pieces.filter(key => db.pieces.has(key))
}

fn readers_to_go(db: State, made: Import) -> List<Text> {
  imported = Set.of(made.pieces)
  made.reader_ids.filter(reader_id => {
    db.uninvited.has(reader_id)
      and db.piece_ids(reader_id).all(piece_id => imported.has((reader_id, piece_id)))
  })
}
