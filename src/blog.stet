// The blog's name, and the time zone in which its days begin.
import calls { Edit }
import tzdata
import server/backend { Staff, Tx, User }
import ./state { Blog, Move, State }

pub type BlogName = state.BlogName
pub data Settings { name: BlogName, zone: Text }

export query name(_user: User?, db: State) -> Text by anyone { db.blog.name }

export query settings(_: Staff, db: State) -> Settings { settings_of(db.blog) }

// The zones that are named for a place, which leaves out old names such as EST.
export query zones(_: Staff) -> List<Text> {
  tzdata.names().filter(zone => zone == "UTC" or (zone.has('/') and not zone.starts_with("Etc/")))
}

export mutation change(
  _: Staff,
  edit db: State,
  edit tx: Tx,
  settings: Edit<Settings>,
) -> Settings {
  Settings { name, zone } = settings.over(settings_of(db.blog))
  if tzdata.load(zone) is none { fail calls.invalid("Choose one of the listed time zones.") }
  if zone != db.blog.zone {
    db.blog.last_move = Move { at: tx.now, day: db.today(tx.now) }
  }

  db.blog = Blog { ..db.blog, name, zone }
  settings_of(db.blog)
}

fn settings_of(blog: Blog) -> Settings { Settings { name: blog.name, zone: blog.zone } }
