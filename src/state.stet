// What the server saves. Rows are held in memory, and each change is synced to a log on disk before
// the reply is sent. The rules that every change has to follow are in state_rules.stet.
import tzdata
import server/members
import server/private_rows { Private }
import server/saved_state
import server/store
import ../share/blog_break { Break }
import ../share/days { Day }
import ../share/piece { Piece, PieceId, PieceKey, Reference }
import ../share/roles { Role }
import ./address_book
import ./saved_rows
import ./saved_rows { breaks_of, has_unique_references, ids_of, is_free }

part state_rules

// A form shows the message that follows each `where`.
pub type UserName = Text
  where not it.is_blank() and it.char_count() <= 100, "Enter a name of up to 100 characters."

pub type BlogName = Text
  where not it.is_blank() and it.char_count() <= 60, "Enter a name of up to 60 characters."

pub data Blog { name: BlogName = "Subscriber Time", zone: Text = "UTC", last_move: Move? = none }

// When the time zone was changed, and which day it was until then.
pub data Move { at: Moment, day: Day }

// The pieces and the readers that one import added. Some may have been removed since.
pub data Import { at: Moment, pieces: List<PieceKey>, reader_ids: List<Text> }

pub type State {
  pub blog: Blog = Blog {},
  pub names: store.Table<Text, UserName> = store.Table(),  // by account id

  // Each reader's piece ids start at 0, since a number that all the readers shared would tell each
  // of them how much the others are given.
  pub pieces: store.Table<PieceKey, Private<Piece>> = store.Table(),
  pub breaks: store.Table<Int, Break> = store.Table(),  // by first day

  // By reader, the highest id of a piece that's been removed. An old screen may still name it.
  pub removed_ids: store.Table<Text, PieceId> = store.Table(),

  pub references: References = store.Table(),
  pub imports: store.Table<(Day, Text), Import> = store.Table(),  // by day and id

  // The ids of the readers whom an import has added, until they're sent an invitation.
  pub uninvited: store.Table<Text, ()> = store.Table(),
}

pub State is store.Tables

pub type References = store.Table<PieceKey, Reference, store.InMemory, ReferenceIndexes>
pub data ReferenceIndexes { reference: store.Index<Text> }

pub ReferenceIndexes is store.Indexes<PieceKey, Reference> {
  fn add_keys(edit self, _key: PieceKey, reference: Reference) { @reference.add_unique(reference) }
}

pub fn State.piece_with(self, reference: Str) -> PieceKey? {
  claim match result {
    some(key) => @references.row(key) == reference
    none => is_free(self, reference)
  }

  (key, _) = try @references.find(it => it.reference, reference)
  key
}

// After a move to a zone where it's still yesterday, today waits for that zone to catch up.
pub fn State.today(self, now: Moment) -> Day {
  zone = tzdata.load(@blog.zone) else panic("a rule keeps the zone a real one")
  day = zone.to_local(now).date.day_number()

  // A move in the future was made by a clock that has since been put right.
  if @blog.last_move is some(move) and move.at <= now { max(day, move.day) } else { day }
}

pub fn State.all_breaks(self) -> List<Break> {
  claim result == breaks_of(self)

  @breaks.all().values()
}

// The ids of a reader's pieces, in order.
pub fn State.piece_ids(self, reader_id: Str) -> List<PieceId> {
  claim result == ids_of(self, reader_id)

  ids = @pieces.all().under(reader_id).keys().map(key => key.1)
  proof saved_rows.has_one_order(self, reader_id, ids)
  ids
}

pub const database = saved_state.Database<State>.new()

// Users sign in with an email address that they've shown is theirs. Their session is in a cookie.
pub const store_options: saved_state.Options = saved_state.Options {
  members: members.Options {
    token_transport: :cookie,
    names: :confirmed_emails,
    top_role: Role.blogger.rank(),  // so that a blogger who leaves can be removed by another
  },
}

pub State is saved_state.Stored {
  keeps_members = true
  keeps_jobs = true
  staff_role = Role.blogger.rank()

  // This runs after every change, and nothing is saved if a rule is broken.
  fn rules(before: State, after: State, edit tx: saved_state.Tx) {
    // A new table won't compile until it's listed here, so give it its rules then.
    State {
      blog: _,
      names: _,
      pieces: _,
      breaks: _,
      removed_ids: _,
      references: _,
      imports: _,
      uninvited: _,
    } = after

    check_who_changes_what(before, after, edit tx)
    check_pieces(before, after, edit tx)
    check_references(before, after, edit tx)

    // No two pieces get the same reference, which the index would refuse too. This line has to stay
    // here: without a `proved require` of its own, `rules` wouldn't pass on those of the functions
    // that it calls to each mutation, and they couldn't be proved.
    if not tx.skips_proof {
      proved require if has_unique_references(before) { has_unique_references(after) }
    }

    // The order matters to the prover. With `today` and the settings ahead of the pieces, it found
    // no proof of the rule on a piece's day of entry.
    today = before.today(tx.now)
    check_settings(before, after, edit tx, today)
    check_canceling_and_removing(before, after, edit tx, today)
    check_imports(before, after, edit tx)
    check_breaks(before, after, edit tx, today)

    // Keep this last. Ahead of the others, it loses three of their proofs for `pieces.cancel`.
    check_addresses(before, after, edit tx)
  }
}
