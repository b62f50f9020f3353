// The blogger's breaks. They never overlap, so each is named by its first day.
import calls { Seen }
import server/backend { Now, Staff, Tx }
import ../share/blog_break { Break, CallOff, days_before, longest_break }
import ../share/clock_rules { is_break }
import ../share/days { Day, EnteredDate, date_of }
import ../share/piece { Note }
import ./saved_rows { breaks_of }
import ./state { State }

pub data Calendar { today: Day, breaks: List<Break> }

export query calendar(_: Staff, db: State, now: Now) -> Calendar {
  Calendar { today: db.today(now), breaks: db.all_breaks() }
}

pub data NewBreak { first_day: EnteredDate, last_day: EnteredDate, reason: Note }

export mutation add(_: Staff, edit db: State, edit tx: Tx, entered: NewBreak) {
  spec first = entered.first_day.day_number()
  spec last = entered.last_day.day_number()
  claim succeeds
    == (first <= last < first + 366
      and every day in first..=last { not is_break(breaks_of(old db), day) })
  claim if succeeds {
    db.breaks.row(first) is some(added)
      and (added.from, added.until, added.reason) == (first, last + 1, entered.reason)
      and changes_just(old db, db, first)
  }

  NewBreak { first_day, last_day, reason } = entered
  (from, until) = (first_day.day_number(), last_day.day_number() + 1)
  if until <= from {
    fail calls.invalid("A break can't end before it begins.", field: "last_day")
  }

  if until - from > longest_break {
    fail calls.invalid("A break can last up to {longest_break} days.", field: "last_day")
  }

  if db.all_breaks().first_where(it => it.from < until and from < it.until) is some(other) {
    prove is_break(breaks_of(db), max(from, other.from))
    fail calls.invalid(
      "That overlaps your break from {date_of(other.from)} to {date_of(other.until - 1)}."
    )
  }

  db.breaks.insert(from, Break { from, until, reason, entered_on: db.today(tx.now) })
}

// What the blogger was told would happen to a break, and how many of its days readers would keep or
// be charged for again. Both change at midnight.
pub data Decision { pause: Break, outcome: CallOff, past_days: Int }

// allow(mass-assignment): the break that is sent is only compared with the saved one.
export mutation call_off(_: Staff, edit db: State, edit tx: Tx, seen: Seen<Decision>) {
  spec named = seen.value.pause
  spec day = (old db).today((old tx).now)
  claim if succeeds {
    (old db).breaks.row(named.from) == named
      and changes_just(old db, db, named.from)
      and db.breaks.row(named.from) == match seen.value.outcome {
        :remove => none
        :end_yesterday => some(Break { ..named, until: day })
      }
  }

  // It's accepted just when what she was told is still true.
  claim succeeds
    == (is_up_to_date(old db, seen.value, day) and seen.check_unchanged(seen.value) succeeds)

  // Calling a break off never makes it longer.
  claim if succeeds and db.breaks.row(named.from) is some(rest) { rest.until == day < named.until }

  from = seen.value.pause.from
  pause = db.breaks.get(from) else fail calls.not_found("That break has already been removed.")
  today = db.today(tx.now)
  outcome = pause.call_off(today)
    else fail calls.invalid("That break is over, and readers keep the days that it gave back.")

  past_days = days_before(pause.from, pause.until, today)
  seen.check_unchanged(Decision { pause, outcome, past_days })
  match outcome {
    :remove => db.breaks.remove(from)
    :end_yesterday => db.breaks.put(from, Break { ..pause, until: today })
  }
}

// A break can be removed if none of its days has passed, or if it was entered today. Otherwise it
// can be ended on any of its days. This doesn't call `Break.call_off`, or a slip there would change
// both.
spec fn is_up_to_date(db: State, told: Decision, today: Day) -> Bool {
  Decision { pause, outcome, past_days } = told
  can_remove = today <= pause.from or pause.entered_on == today
  db.breaks.row(pause.from) == pause
    and past_days == range_list(pause.from, pause.until).count(day => day < today)
    and match outcome {
      :remove => can_remove
      :end_yesterday => not can_remove and is_break([pause], today)
    }
}

// Nothing differs but the break that begins on this day.
spec fn changes_just(before: State, after: State, from: Day) -> Bool {
  after.breaks.differs_only_at(before.breaks, from)
    and identical(after, State { ..before, breaks: after.breaks })
}
