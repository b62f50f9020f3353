// The blogger's list of readers, with where each of them stands today.
import server/backend { Now, Staff, User }
import ../share/blog_break { Break }
import ../share/days { Day }
import ../share/piece { Tier }
import ../share/standing { Standing, stretches_from, total }
import ../share/timeline { Timeline }
import ./access
import ./account
import ./roles
import ./state { database }

// A run of paid days, for the small drawing in a reader's row.
pub data Band { key from: Day, until: Day, tier: Tier }

pub data Reader {
  key id: Text,
  name: Text,
  email: Text,
  standing: Standing,
  premium_left: Int,
  basic_left: Int,
  bands: List<Band>,
}

pub data Roster { today: Day, breaks: List<Break>, readers: List<Reader> }

export query list(staff: Staff, now: Now) -> Roster { as_of(staff, now) }

pub fn as_of(staff: Staff, now: Moment) -> Roster {
  db = database.state()
  (today, breaks) = (db.today(now), db.all_breaks())
  var readers = List<Reader>()
  for member in database.members().list().items {
    // Someone may have joined since `db` was read.
    if not db.names.has(member.id) { continue }

    pieces = access.pieces_of(db, User.of_staff(staff), member.id)
    if pieces.is_empty() and roles.with_rank(member.role) is :blogger { continue }

    timeline = Timeline(pieces, breaks)
    readers.push(Reader {
      id: member.id,
      name: account.name_of(db, member.id),
      email: member.name,
      standing: standing.standing(timeline, today),
      premium_left: total(timeline, today, tier: :premium).waiting,
      basic_left: total(timeline, today, tier: :basic).waiting,
      bands: bands_from(timeline, today),
    })
  }

  Roster { today, breaks, readers }
}

fn bands_from(timeline: Timeline, today: Day) -> List<Band> {
  stretches_from(timeline, today).filter_map(stretch => {
    :paid_by(position) = stretch.use else return none
    Band { from: stretch.from, until: stretch.until, tier: timeline.pieces[position].tier }
  })
}
