// A year of days, with the breaks marked, from three months ago onward.
import locale
import ../../share/blog_break { Break }
import ../../share/days { Day, date_of }

// `proposed` is the first and last day of a break that's still being typed.
pub view BreakCalendar(breaks: [Break], today: Day, proposed: (Day, Day)?) {
  <div class="card months" aria-hidden="true">
    for offset in -3..9 {
      month = date_of(today).year_month().plus_months(offset) else continue
      <div class="month">
        <b>{locale.date(month.first_day(), :month_and_year)}</b>
        <div class="days">
          for date in month.first_day().through(month.last_day()) key date.day {
            day = date.day_number()
            <span
              class.away={breaks.any(pause => pause.covers(day))}
              class.proposed={proposed is some((first, last)) and first <= day <= last}
              class.today={day == today}
              style.grid-column-start={date.weekday()}
            >
              "{date.day}"
            </span>
          }
        </div>
      </div>
    }
  </div>
}
