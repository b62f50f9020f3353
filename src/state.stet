// What the server saves, and the rules that it follows. Rows are held in memory, and each change is
// synced to a log on disk before the reply is sent.
import tzdata
import server/members
import server/private_rows { Private }
import server/saved_state
import server/store
import ../share/blog_break { Break }
import ../share/days { Day }
import ../share/piece { Piece, PieceId, PieceKey, Reference }
import ../share/roles { Role }
import ./address_book
import ./saved_rows
import ./saved_rows { breaks_of, has_unique_references, ids_of, is_free }

// A form shows the message that follows each `where`.
pub type UserName = Text
  where not it.is_blank() and it.char_count() <= 100, "Enter a name of up to 100 characters."

pub type BlogName = Text
  where not it.is_blank() and it.char_count() <= 60, "Enter a name of up to 60 characters."

pub data Blog { name: BlogName = "Subscriber Time", zone: Text = "UTC", last_move: Move? = none }

// When the time zone was changed, and which day it was until then.
pub data Move { at: Moment, day: Day }

// The pieces and the readers that one import added. Some may have been removed since.
pub data Import { at: Moment, pieces: List<PieceKey>, reader_ids: List<Text> }

pub type State {
  pub blog: Blog = Blog {},
  pub names: store.Table<Text, UserName> = store.Table(),  // by account id

  // Each reader's piece ids start at 0, since a number that all the readers shared would tell each
  // of them how much the others are given.
  pub pieces: store.Table<PieceKey, Private<Piece>> = store.Table(),
  pub breaks: store.Table<Int, Break> = store.Table(),  // by first day

  // By reader, the highest id of a piece that's been removed. An old screen may still name it.
  pub removed_ids: store.Table<Text, PieceId> = store.Table(),

  pub references: References = store.Table(),
  pub imports: store.Table<(Day, Text), Import> = store.Table(),  // by day and id

  // The ids of the readers whom an import has added, until they're sent an invitation.
  pub uninvited: store.Table<Text, ()> = store.Table(),
}

pub State is store.Tables

pub type References = store.Table<PieceKey, Reference, store.InMemory, ReferenceIndexes>
pub data ReferenceIndexes { reference: store.Index<Text> }

pub ReferenceIndexes is store.Indexes<PieceKey, Reference> {
  fn add_keys(edit self, _key: PieceKey, reference: Reference) { @reference.add_unique(reference) }
}

pub fn State.piece_with(self, reference: Str) -> PieceKey? {
  claim match result {
    some(key) => @references.row(key) == reference
    none => is_free(self, reference)
  }

  (key, _) = try @references.find(it => it.reference, reference)
  key
}

// After a move to a zone where it's still yesterday, today waits for that zone to catch up.
pub fn State.today(self, now: Moment) -> Day {
  zone = tzdata.load(@blog.zone) else panic("a rule keeps the zone a real one")
  day = zone.to_local(now).date.day_number()

  // A move in the future was made by a clock that has since been put right.
  if @blog.last_move is some(move) and move.at <= now { max(day, move.day) } else { day }
}

pub fn State.all_breaks(self) -> List<Break> {
  claim result == breaks_of(self)

  @breaks.all().values()
}

// The ids of a reader's pieces, in order.
pub fn State.piece_ids(self, reader_id: Str) -> List<PieceId> {
  claim result == ids_of(self, reader_id)

  ids = @pieces.all().under(reader_id).keys().map(key => key.1)
  proof saved_rows.has_one_order(self, reader_id, ids)
  ids
}

// No new piece of this reader's may have this id.
fn State.has_retired(self, reader_id: Str, id: PieceId) -> Bool {
  @removed_ids.get(reader_id) is some(highest) and id <= highest
}

pub const database = saved_state.Database<State>.new()

// Users sign in with an email address that they've shown is theirs. Their session is in a cookie.
pub const store_options: saved_state.Options = saved_state.Options {
  members: members.Options {
    token_transport: :cookie,
    names: :confirmed_emails,
    top_role: Role.blogger.rank(),  // so that a blogger who leaves can be removed by another
  },
}

pub State is saved_state.Stored {
  keeps_members = true
  keeps_jobs = true
  staff_role = Role.blogger.rank()

  // This runs after every change, and nothing is saved if a rule is broken. Each `proved require`
  // has `stet prove` show that no mutation can break that rule.
  fn rules(before: State, after: State, edit tx: saved_state.Tx) {
    State { blog, names, pieces, breaks, removed_ids, references, imports, uninvited } = after
    is_blogger = tx.role >= Role.blogger.rank()

    only_own_name = names.all_changes(before.names, (member_id, _, _) => member_id == tx.user_id)
    tx.guard_rule("only the blogger sets someone else's name", only_own_name or is_blogger)

    invites_as_blogger = uninvited.all_changes(before.uninvited, (_, _, _) => is_blogger)
    kept_invites = tx.keeps_rule(
      "only the blogger adds readers by an import, or invites them",
      invites_as_blogger,
    )
    proved require kept_invites

    kept_blog =
      tx.keeps_rule("only the blogger changes the settings", is_blogger or blog == before.blog)
    proved require kept_blog
    tx.guard_rule(
      "the time zone is a real one",
      blog.zone == before.blog.zone or tzdata.load(blog.zone) is not none,
    )

    by_blogger = pieces.all_changes(before.pieces, (_, _, _) => is_blogger)
    kept_by_blogger = tx.keeps_rule("only the blogger changes the pieces", by_blogger)
    proved require kept_by_blogger

    with_owner =
      pieces.all_changes(before.pieces, (key, _, row) => row is none or row?.owner == key.0)
    kept_with_owner = tx.keeps_rule("a piece stays with its reader", with_owner)
    proved require kept_with_owner

    keeps_terms =
      pieces.all_changes(before.pieces, (_, was, now) => has_same_terms(opened(was), opened(now)))
    kept_terms = tx.keeps_rule("a piece's tier, length and start never change", keeps_terms)
    proved require kept_terms

    // Otherwise an old screen could take a new piece for one that's been removed.
    ids_are_fresh = pieces.all_changes(before.pieces, ((reader_id, id), was, now) => {
      (was is not none or not before.has_retired(reader_id, id))
        and (now is not none or after.has_retired(reader_id, id))
    })
      and removed_ids.all_changes(before.removed_ids, (reader_id, was, _) => {
        id = was else return true
        after.has_retired(reader_id, id)
      })

    kept_ids = tx.keeps_rule("a removed piece's id is never used again", ids_are_fresh)
    proved require kept_ids

    // With the rule above on who changes the pieces, this also leaves references to the blogger.
    follow_pieces = references.all_changes(before.references, (key, was, now) => {
      was == now
        or (before.pieces.has(key) == (was is not none)
          and pieces.has(key) == (now is not none)
          and (was is none or now is none))
    })
      and pieces.all_changes(
        before.pieces,
        (key, _, now) => now is not none or not references.has(key),
      )

    kept_references =
      tx.keeps_rule("a reference comes and goes with its piece, and never changes", follow_pieces)
    proved require kept_references

    // The index would refuse such a change too.
    if not tx.skips_proof {
      proved require if has_unique_references(before) { has_unique_references(after) }
    }

    // Pieces whose reader was gone would be on nobody's timeline.
    have_readers = pieces.all_changes(
      before.pieces,
      (key, was, _) => was is not none or names.has(key.0),
    )
      and names.all_changes(
        before.names,
        (id, _, name) => name is not none or pieces.count_under(id) == 0,
      )
    kept_readers = tx.keeps_rule("every piece has a reader, who can't be removed", have_readers)
    proved require kept_readers

    // The rules below protect the days before today, which is no use if today can go back.
    today = before.today(tx.now)
    stay_over =
      blog == before.blog or tzdata.load(blog.zone) is none or after.today(tx.now) >= today
    kept_over = tx.keeps_rule("a day that's over stays over", stay_over)
    proved require kept_over

    in_time = pieces.all_changes(
      before.pieces,
      (_, was, now) => keeps_day_of_entry(opened(was), opened(now), today),
    )
    kept_in_time = tx.keeps_rule("a piece is only removed on the day that it's entered", in_time)
    proved require kept_in_time

    not_backdated = pieces.all_changes(
      before.pieces,
      (_, was, now) => cancels_from_today(opened(was), opened(now), today),
    )
    kept_not_backdated =
      tx.keeps_rule("canceling and restoring never reach into the past", not_backdated)
    proved require kept_not_backdated

    stay_within = imports.all_changes(before.imports, (_, was, now) => match (was, now) {
      (none, some(added)) => is_blogger and adds_just(before, after, added)
      (some(undone), none) => is_blogger and removes_just(before, after, undone)
      else => was == now
    })

    kept_within =
      tx.keeps_rule("a blogger's import and its undo change just its own pieces", stay_within)
    proved require kept_within

    is_undo =
      not imports.all_changes(before.imports, (_, was, now) => was is none or now is not none)
    cancels_alone = is_undo or pieces.all_changes(before.pieces, (key, was, now) => {
      was is none
        or (now is not none and opened(was)?.canceled_on == opened(now)?.canceled_on)
        or (pieces.all_changes(before.pieces, (other, _, _) => other == key)
          and breaks.all_changes(before.breaks, (_, _, _) => false))
    })

    kept_alone = tx.keeps_rule(
      "canceling, restoring or removing a piece changes no other piece or break, except in an undo",
      cancels_alone,
    )
    proved require kept_alone

    breaks_by_blogger = breaks.all_changes(before.breaks, (_, _, _) => is_blogger)
    kept_breaks = tx.keeps_rule("only the blogger changes the breaks", breaks_by_blogger)
    proved require kept_breaks

    stays_given =
      breaks.all_changes(before.breaks, (_, was, now) => keeps_past_days(was, now, today))
    kept_given = tx.keeps_rule("days that a break has given back stay given", stays_given)
    proved require kept_given

    are_apart = breaks.all_changes(before.breaks, (_, _, now) => {
      pause = now else return true
      after.all_breaks().count(other => other.from < pause.until and pause.from < other.until) == 1
    })

    tx.guard_rule("breaks don't overlap", are_apart)

    // Joining looks its address up before its change begins, so an honest request can break this.
    tx.guard_rule(
      "an address's other spelling gets no second account",
      address_book.are_unshared(tx.members, new_accounts(before, after)),
      message: "That address already has an account.",
    )
  }
}

// Every account is given a name in the change that adds it.
fn new_accounts(before: State, after: State) -> List<Text> {
  var ids = List<Text>()
  _ = after.names.all_changes(before.names, (id, was, _) => {
    if was is none { ids.push(id) }
    true
  })

  ids
}

fn adds_just(before: State, after: State, added: Import) -> Bool {
  changes_just(before, after, added.pieces)
    and added.pieces.all(key => not before.pieces.has(key) and after.pieces.has(key))
}

fn removes_just(before: State, after: State, undone: Import) -> Bool {
  changes_just(before, after, undone.pieces) and undone.pieces.all(key => not after.pieces.has(key))
}

// No other piece has changed, and no break.
fn changes_just(before: State, after: State, keys: [PieceKey]) -> Bool {
  listed = Set.of(keys)
  after.pieces.all_changes(before.pieces, (key, _, _) => listed.has(key))
    and after.breaks.all_changes(before.breaks, (_, _, _) => false)
}

fn opened(row: Private<Piece>?) -> Piece? {
  stored = try row
  copy try stored.read(private_rows.read_as(stored.owner))
}

// In these, a row is none before it's added and after it's removed.

fn has_same_terms(old_piece: Piece?, new_piece: Piece?) -> Bool {
  (some(was), some(now)) = (old_piece, new_piece) else return true
  (now.tier, now.days, now.starts) == (was.tier, was.days, was.starts)
}

fn keeps_day_of_entry(old_piece: Piece?, new_piece: Piece?, today: Day) -> Bool {
  match (old_piece, new_piece) {
    (some(was), some(now)) => now.entered_on == was.entered_on
    (some(piece), none) | (none, some(piece)) => piece.entered_on == today
    (none, none) => true
  }
}

fn cancels_from_today(old_piece: Piece?, new_piece: Piece?, today: Day) -> Bool {
  now = new_piece else return true
  was = old_piece else return now.canceled_on is none
  match (was.canceled_on, now.canceled_on) {
    (none, some(day)) => day == today
    (some(day), none) => day >= today
    else => was.canceled_on == now.canceled_on
  }
}

fn keeps_past_days(old_break: Break?, new_break: Break?, today: Day) -> Bool {
  was = old_break else return new_break is none or new_break?.entered_on == today
  now = new_break else return was.from >= today or was.entered_on == today
  now.from == was.from and now.until >= min(was.until, today) and now.entered_on == was.entered_on
}
