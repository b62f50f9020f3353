// The blogger's order numbers. They're kept apart from the pieces, which readers are sent.
import server/backend { Staff }
import ../share/piece { PieceId }
import ./state { State }

pub data Referenced { piece_id: PieceId, reference: Text }

export query of_reader(_: Staff, db: State, reader_id: Text) -> List<Referenced> {
  db.references.all()
    .under(reader_id)
    .to_list()
    .map(((key, reference)) => Referenced { piece_id: key.1, reference })
}
