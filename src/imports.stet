// Importing a file of sales.
import calls { Seen }
import server/backend { Staff, Tx, User }
import server/members
import ./import_plan { Newcomer, Plan }
import ./pieces
import ./sales_file
import ./state { database, State }

// The file is judged again, so nothing is added unless it still comes to what the preview showed.
export mutation confirm(staff: Staff, edit db: State, edit tx: Tx, file: Text, seen: Seen<Plan>) {
  sheet = sales_file.read(file)
  :ready(plan) = import_plan.judge(db, User.of_staff(staff), tx.members, sheet, db.today(tx.now))
    else fail calls.invalid("That file has problems, so nothing was imported.")
  seen.check_unchanged(plan, message: "That preview was out of date, so nothing was imported.")
  if plan.sales.is_empty() { fail calls.invalid("Every row has already been imported.") }

  new_ids = add_readers(edit db, edit tx, plan.newcomers)
  for sale in plan.sales {
    reader_id = match sale.buyer {
      :account(id) => id
      :newcomer(position) => new_ids[position]
    }

    if not db.names.has(reader_id) { panic("every account is given a name") }
    _ = pieces.append(edit db, reader_id, sale.grant.piece(plan.today), sale.reference)
  }
}

// They have no password, and aren't mailed. Returns their ids, in order.
fn add_readers(edit db: State, edit tx: Tx, newcomers: [Newcomer]) -> List<Text> {
  var ids = List<Text>()
  for newcomer in newcomers {
    member = members.add_account(edit tx, newcomer.email, members.no_password(), database)
    db.names.insert(member.id, newcomer.name)
    db.uninvited.put(member.id, ())
    ids.push(member.id)
  }

  ids
}
