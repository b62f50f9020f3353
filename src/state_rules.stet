// The rules that every change to the State has to follow, by subject. `guard_rule` tests a rule on
// each save. So does `keeps_rule`, and the `proved require` after it has `stet prove` show that no
// mutation can break it.
part of state

fn is_by_blogger(tx: saved_state.Tx) -> Bool { tx.role >= Role.blogger.rank() }

// ## Who may change what

fn check_who_changes_what(before: State, after: State, edit tx: saved_state.Tx) {
  is_blogger = is_by_blogger(tx)

  only_own_name = after.names.all_changes(before.names, (id, _, _) => id == tx.user_id)
  tx.guard_rule("only the blogger sets someone else's name", only_own_name or is_blogger)

  kept_invites = tx.keeps_rule(
    "only the blogger adds readers by an import, or invites them",
    after.uninvited.all_changes(before.uninvited, (_, _, _) => is_blogger),
  )
  proved require kept_invites

  kept_blog =
    tx.keeps_rule("only the blogger changes the settings", is_blogger or after.blog == before.blog)
  proved require kept_blog

  pieces_by_blogger = after.pieces.all_changes(before.pieces, (_, _, _) => is_blogger)
  kept_pieces = tx.keeps_rule("only the blogger changes the pieces", pieces_by_blogger)
  proved require kept_pieces

  breaks_by_blogger = after.breaks.all_changes(before.breaks, (_, _, _) => is_blogger)
  kept_breaks = tx.keeps_rule("only the blogger changes the breaks", breaks_by_blogger)
  proved require kept_breaks
}

// ## Settings

fn check_settings(before: State, after: State, edit tx: saved_state.Tx, today: Day) {
  zone = after.blog.zone
  tx.guard_rule(
    "the time zone is a real one",
    zone == before.blog.zone or tzdata.load(zone) is not none,
  )

  // Other rules protect the days before today, which is no use if today can go back.
  stay_over = after.blog == before.blog or tzdata.load(zone) is none or after.today(tx.now) >= today
  kept_over = tx.keeps_rule("a day that's over stays over", stay_over)
  proved require kept_over
}

// ## Pieces

fn check_pieces(before: State, after: State, edit tx: saved_state.Tx) {
  State { names, pieces, removed_ids, .. } = after

  with_owner =
    pieces.all_changes(before.pieces, (key, _, row) => row is none or row?.owner == key.0)
  kept_with_owner = tx.keeps_rule("a piece stays with its reader", with_owner)
  proved require kept_with_owner

  // Pieces whose reader was gone would be on nobody's timeline.
  have_readers = pieces.all_changes(
    before.pieces,
    (key, was, _) => was is not none or names.has(key.0),
  )
    and names.all_changes(
      before.names,
      (id, _, name) => name is not none or pieces.count_under(id) == 0,
    )
  kept_readers = tx.keeps_rule("every piece has a reader, who can't be removed", have_readers)
  proved require kept_readers

  keeps_terms =
    pieces.all_changes(before.pieces, (_, was, now) => has_same_terms(opened(was), opened(now)))
  kept_terms = tx.keeps_rule("a piece's tier, length and start never change", keeps_terms)
  proved require kept_terms

  // Otherwise an old screen could take a new piece for one that's been removed.
  ids_are_fresh = pieces.all_changes(before.pieces, ((reader_id, id), was, now) => {
    (was is not none or not before.has_retired(reader_id, id))
      and (now is not none or after.has_retired(reader_id, id))
  })
    and removed_ids.all_changes(before.removed_ids, (reader_id, was, _) => {
      id = was else return true
      after.has_retired(reader_id, id)
    })

  kept_ids = tx.keeps_rule("a removed piece's id is never used again", ids_are_fresh)
  proved require kept_ids
}

// Here and below, a row is none before it's added and after it's removed.
fn opened(row: Private<Piece>?) -> Piece? {
  stored = try row
  copy try stored.read(private_rows.read_as(stored.owner))
}

fn has_same_terms(old_piece: Piece?, new_piece: Piece?) -> Bool {
  (some(was), some(now)) = (old_piece, new_piece) else return true
  (now.tier, now.days, now.starts) == (was.tier, was.days, was.starts)
}

// No new piece of this reader's may have this id.
fn State.has_retired(self, reader_id: Str, id: PieceId) -> Bool {
  @removed_ids.get(reader_id) is some(highest) and id <= highest
}

// ## References

fn check_references(before: State, after: State, edit tx: saved_state.Tx) {
  State { pieces, references, .. } = after

  // Since only the blogger changes the pieces, this also leaves references to her.
  follow_pieces = references.all_changes(before.references, (key, was, now) => {
    was == now
      or (before.pieces.has(key) == (was is not none)
        and pieces.has(key) == (now is not none)
        and (was is none or now is none))
  })
    and pieces.all_changes(
      before.pieces,
      (key, _, now) => now is not none or not references.has(key),
    )

  kept_references =
    tx.keeps_rule("a reference comes and goes with its piece, and never changes", follow_pieces)
  proved require kept_references
}

// ## Canceling, restoring and removing

fn check_canceling_and_removing(before: State, after: State, edit tx: saved_state.Tx, today: Day) {
  State { pieces, breaks, .. } = after

  in_time = pieces.all_changes(
    before.pieces,
    (_, was, now) => keeps_day_of_entry(opened(was), opened(now), today),
  )
  kept_in_time = tx.keeps_rule("a piece is only removed on the day that it's entered", in_time)
  proved require kept_in_time

  not_backdated = pieces.all_changes(
    before.pieces,
    (_, was, now) => cancels_from_today(opened(was), opened(now), today),
  )
  kept_not_backdated =
    tx.keeps_rule("canceling and restoring never reach into the past", not_backdated)
  proved require kept_not_backdated

  // An undo is the change that removes an import, and `check_imports` limits what it may touch.
  is_undo = any_change(before.imports, after.imports, (was, now) => was is not none and now is none)
  cancels_alone = is_undo or pieces.all_changes(before.pieces, (key, was, now) => {
    was is none
      or (now is not none and opened(was)?.canceled_on == opened(now)?.canceled_on)
      or (pieces.all_changes(before.pieces, (other, _, _) => other == key)
        and breaks.all_changes(before.breaks, (_, _, _) => false))
  })

  kept_alone = tx.keeps_rule(
    "canceling, restoring or removing a piece changes no other piece or break, except in an undo",
    cancels_alone,
  )
  proved require kept_alone
}

// Whether any row that was added, edited or removed matches.
inline fn any_change<K: store.SavedKey, V: Equal + Copy + Owned>(
  before: store.Table<K, V>,
  after: store.Table<K, V>,
  is_match: fn(V?, V?) -> Bool,
) -> Bool {
  not after.all_changes(before, (_, was, now) => not is_match(was, now))
}

fn keeps_day_of_entry(old_piece: Piece?, new_piece: Piece?, today: Day) -> Bool {
  match (old_piece, new_piece) {
    (some(was), some(now)) => now.entered_on == was.entered_on
    (some(piece), none) | (none, some(piece)) => piece.entered_on == today
    (none, none) => true
  }
}

fn cancels_from_today(old_piece: Piece?, new_piece: Piece?, today: Day) -> Bool {
  now = new_piece else return true
  was = old_piece else return now.canceled_on is none
  match (was.canceled_on, now.canceled_on) {
    (none, some(day)) => day == today
    (some(day), none) => day >= today
    else => was.canceled_on == now.canceled_on
  }
}

// ## Imports

fn check_imports(before: State, after: State, edit tx: saved_state.Tx) {
  is_blogger = is_by_blogger(tx)
  stay_within = after.imports.all_changes(before.imports, (_, was, now) => match (was, now) {
    (none, some(added)) => is_blogger and adds_just(before, after, added)
    (some(undone), none) => is_blogger and removes_just(before, after, undone)
    else => was == now
  })

  kept_within =
    tx.keeps_rule("a blogger's import and its undo change just its own pieces", stay_within)
  proved require kept_within
}

fn adds_just(before: State, after: State, added: Import) -> Bool {
  changes_just(before, after, added.pieces)
    and added.pieces.all(key => not before.pieces.has(key) and after.pieces.has(key))
}

fn removes_just(before: State, after: State, undone: Import) -> Bool {
  changes_just(before, after, undone.pieces) and undone.pieces.all(key => not after.pieces.has(key))
}

// No other piece has changed, and no break.
fn changes_just(before: State, after: State, keys: [PieceKey]) -> Bool {
  listed = Set.of(keys)
  after.pieces.all_changes(before.pieces, (key, _, _) => listed.has(key))
    and after.breaks.all_changes(before.breaks, (_, _, _) => false)
}

// ## Breaks

fn check_breaks(before: State, after: State, edit tx: saved_state.Tx, today: Day) {
  stays_given =
    after.breaks.all_changes(before.breaks, (_, was, now) => keeps_past_days(was, now, today))
  kept_given = tx.keeps_rule("days that a break has given back stay given", stays_given)
  proved require kept_given

  are_apart = after.breaks.all_changes(before.breaks, (_, _, now) => {
    pause = now else return true
    after.all_breaks().count(other => other.from < pause.until and pause.from < other.until) == 1
  })

  tx.guard_rule("breaks don't overlap", are_apart)
}

fn keeps_past_days(old_break: Break?, new_break: Break?, today: Day) -> Bool {
  was = old_break else return new_break is none or new_break?.entered_on == today
  now = new_break else return was.from >= today or was.entered_on == today
  now.from == was.from and now.until >= min(was.until, today) and now.entered_on == was.entered_on
}

// ## Addresses

// Joining looks its address up before its change begins, so an honest request can break this.
fn check_addresses(before: State, after: State, edit tx: saved_state.Tx) {
  tx.guard_rule(
    "an address's other spelling gets no second account",
    address_book.are_unshared(tx.members, new_accounts(before, after)),
    message: "That address already has an account.",
  )
}

// Every account is given a name in the change that adds it. `all_changes` serves as a loop here,
// since it visits only this change's rows, where a walk would read every name on every save.
fn new_accounts(before: State, after: State) -> List<Text> {
  var ids = List<Text>()
  _ = after.names.all_changes(before.names, (id, was, _) => {
    if was is none { ids.push(id) }
    true
  })

  ids
}
