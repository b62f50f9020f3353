// The blogger's list of readers, with where each of them stands today.
import server/backend { Now, Staff, User }
import server/members { Member }
import ../share/blog_break { Break }
import ../share/days { Day }
import ../share/piece { Piece, Tier }
import ../share/roles
import ../share/roles { Role }
import ../share/standing { Standing, premium_until, stretches_from, total }
import ../share/standing_rules { days_waiting, is_premium_until, is_standing, positions }
import ../share/timeline { Timeline }
import ./access
import ./account
import ./saved_rows { are_pieces_of, breaks_of, ids_of }
import ./state { database, State }

// A run of paid days, for the small drawing in a reader's row.
pub data Band { key from: Day, until: Day, tier: Tier }

pub data Reader {
  key id: Text,
  name: Text,
  email: Text,
  standing: Standing,
  premium_until: Day?,
  premium_left: Int,
  basic_left: Int,
  bands: List<Band>,
}

pub data Roster { today: Day, breaks: List<Break>, readers: List<Reader> }

export query list(staff: Staff, now: Now) -> Roster { as_of(staff, now) }

pub fn as_of(staff: Staff, now: Moment) -> Roster {
  db = database.state()
  roster_of(db, User.of_staff(staff), now, database.members().list().items)
}

fn roster_of(db: State, user: User, now: Moment, accounts: [Member]) -> Roster {
  claim if user.role >= Role.blogger.rank() { succeeds }
  claim if succeeds {
    result.today == db.today(now) and result.breaks == breaks_of(db)
  }

  claim if succeeds {
    every reader in result.readers { is_right(db, result.today, reader) }
  }

  // Only a blogger with no pieces is left out.
  claim if succeeds {
    every member in accounts {
      if db.names.has(member.id)
          and (member.role < Role.blogger.rank() or ids_of(db, member.id).size > 0) {
        any reader in result.readers { reader.id == member.id and reader.email == member.name }
      }
    }
  }

  (today, breaks) = (db.today(now), db.all_breaks())
  var readers = List<Reader>()
  for member in accounts {
    // Someone may have joined since `db` was read.
    if not db.names.has(member.id) { continue }

    pieces = access.pieces_of(db, user, member.id)
    if pieces.is_empty() and roles.with_rank(member.role) is :blogger { continue }

    timeline = Timeline(pieces, breaks)
    current = standing.standing(timeline, today)
    readers.push(Reader {
      id: member.id,
      name: account.name_of(db, member.id),
      email: member.name,
      standing: current,
      premium_until: premium_until(timeline, today, current),
      premium_left: total(timeline, today, tier: :premium).waiting,
      basic_left: total(timeline, today, tier: :basic).waiting,
      bands: bands_from(timeline, today),
    })
  }

  Roster { today, breaks, readers }
}

// The row's figures are the ones for all of this reader's pieces, and all of the breaks.
spec fn is_right(db: State, today: Day, reader: Reader) -> Bool {
  any pieces: List<Piece> {
    are_pieces_of(db, reader.id, pieces)
      and is_standing(pieces, breaks_of(db), today, reader.standing)
      and is_premium_until(pieces, breaks_of(db), today, reader.premium_until)
      and reader.premium_left == waiting_at(pieces, breaks_of(db), today, :premium)
      and reader.basic_left == waiting_at(pieces, breaks_of(db), today, :basic)
  }
}

spec fn waiting_at(pieces: [Piece], breaks: [Break], today: Day, tier: Tier) -> Int {
  positions(pieces, tier, pieces.size).sum(i => days_waiting(pieces, breaks, i, today))
}

fn bands_from(timeline: Timeline, today: Day) -> List<Band> {
  stretches_from(timeline, today).filter_map(stretch => {
    :paid_by(position) = stretch.use else return none
    Band { from: stretch.from, until: stretch.until, tier: timeline.pieces[position].tier }
  })
}
