// What a timeline is drawn from.
import server/backend { Now, User }
import ../share/blog_break { Break }
import ../share/days { Day }
import ../share/piece { Piece }
import ./access
import ./account
import ./state { State }

pub data Membership {
  reader_id: Text,
  name: Text,
  today: Day,
  pieces: List<Piece>,
  breaks: List<Break>,
}

export query mine(user: User, db: State, now: Now) -> Membership {
  membership(db, user, now, user.id)
}

export query of_reader(user: User, db: State, now: Now, reader_id: Text) -> Membership {
  membership(db, user, now, reader_id)
}

fn membership(db: State, user: User, now: Moment, reader_id: Str) -> Membership {
  pieces = access.pieces_of(db, user, reader_id)
  Membership {
    reader_id,
    name: account.name_of(db, reader_id),
    today: db.today(now),
    pieces,
    breaks: db.all_breaks(),
  }
}
