// Proves that nothing a reader is sent depends on another's pieces, or on any reference or import.
// Nothing calls this code.
import calls { CallError, Edit }
import error
import server/backend { Now, User }
import server/private_rows { Private }
import server/store
import ../share/days { Day }
import ../share/piece { Piece, PieceId, PieceKey }
import ../share/roles { Role }
import ./account
import ./account { UserName }
import ./blog
import ./memberships
import ./memberships { Membership }
import ./saved_rows
import ./state { Import, References, State }

// Each export that's given the State and doesn't take `Staff`. Add a case for any new one.
pub type Call = mine | of_reader(Text) | blog_name | my_name | rename(Edit<UserName>)

type Reply = membership(Membership) | name(Text) | refusal(CallError) | failure(error.Error)

fn reply_to(call: Call, user: User, take db: State, now: Now) -> Reply {
  match call {
    :mine => Reply.membership(memberships.mine(user, db, now))
    :of_reader(id) => :membership(memberships.of_reader(user, db, now, id))
    :blog_name => :name(blog.name(user, db))
    :my_name => :name(account.my_name(user, db))
    // allow(lost-edit): only the reply matters here.
    :rename(change) => :name(account.rename(user, edit db, change))
  } catch e {
    match e {
      CallError(refusal) => :refusal(refusal)
      error.Error(failure) => :failure(failure)
    }
  }
}

// Put any other pieces in place of everyone else's, and any other references and imports in place
// of all of them, and each reply to a reader stays the same. `fails nothing` makes sure that
// refusals are compared too.
pub fn others_pieces_change_no_reply(
  call: Call,
  user: User,
  db: State,
  now: Now,
  take other_pieces: store.Table<PieceKey, Private<Piece>>,
  take other_removed_ids: store.Table<Text, PieceId>,
  take other_references: References,
  take other_imports: store.Table<(Day, Text), Import>,
  take other_uninvited: store.Table<Text, ()>,
) -> ProofOnly<Bool> fails nothing {
  claim result

  // This doesn't call `access.is_blogger`, or a mistake there would change the rule too.
  if user.role >= Role.blogger.rank() { return proof_only(true) }

  var other_db = copy db
  other_db.pieces = other_pieces
  other_db.removed_ids = other_removed_ids
  other_db.references = other_references
  other_db.imports = other_imports
  other_db.uninvited = other_uninvited
  (reply, other_reply) =
    (reply_to(call, user, copy db, now), reply_to(call, user, copy other_db, now))
  spec agree = have_same_pieces(db, other_db, user.id)
  proof if agree {
    saved_rows.has_one_order(other_db, user.id, saved_rows.ids_of(db, user.id))
  }

  proof if reply is :membership(sent) { saved_rows.has_one_list(db, user.id, sent.pieces) }
  prove if agree and other_reply is :membership(sent) {
    saved_rows.are_pieces_of(db, user.id, sent.pieces)
  }

  proof_only(if agree { identical(reply, other_reply) })
}

spec fn have_same_pieces(db: State, other_db: State, reader_id: Text) -> Bool {
  every id: Int {
    db.pieces.row((reader_id, id)) == other_db.pieces.row((reader_id, id))
  }
}
