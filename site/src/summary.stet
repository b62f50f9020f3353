// The top of a timeline: today's tier, the last day, and where the days have gone.
import icons { Icon }
import ../../share/days { Day }
import ../../share/piece { Tier }
import ../../share/standing { Standing, runs_from, stretches_from, total }
import ../../share/timeline { Timeline }
import ./words { day_text, days_text, distance_text }

pub view Summary(timeline: Timeline, today: Day) {
  live now = standing.standing(timeline, today)

  <div class="summary">
    <section class="card standing tier-{tone(@now)}" aria-label="Today">
      <div>
        <p class="eyebrow">"Today, {day_text(today)}"</p>
        <h2><StandingIcon now={@now}/>{headline(@now)}</h2>
        <p class="outlook">{outlook(timeline, @now, today)}</p>
      </div>
      if @now.last_day() is some(last_day) {
        <div class="last-day">
          <p class="eyebrow">
            if last_day < today { "Ran out" } else { "Runs out" }
          </p>
          <strong>{day_text(last_day)}</strong>
          <p>"Last day {distance_text(last_day, today)}"</p>
        </div>
      }
    </section>
    if not timeline.pieces.is_empty() { <Ledger timeline={timeline} today={today}/> }
  </div>
}

view StandingIcon(now: Standing) {
  match now {
    :active(:premium, _) => <Icon name={icons.crown}/>
    :active(:basic, _) => <Icon name={icons.book_open}/>
    :paused(_, _) => <Icon name={icons.circle_pause}/>
    else => <Icon name={icons.hourglass}/>
  }
}

view Ledger(timeline: Timeline, today: Day) {
  live sum = total(timeline, today)
  live granted = timeline.pieces.sum(piece => Int(piece.days))

  <section class="card ledger" aria-label="Every day">
    <p class="eyebrow">"{days_text(@granted)} granted"</p>
    <div class="shares" aria-hidden="true">
      <span class="used" style.flex-grow="{@sum.used}"></span>
      <span class="waiting" style.flex-grow="{@sum.waiting}"></span>
      <span class="canceled" style.flex-grow="{@sum.canceled}"></span>
    </div>
    <dl>
      <div><dt><i class="used"></i>"Used"</dt><dd>{@sum.used.with_commas()}</dd></div>
      <div><dt><i class="waiting"></i>"Waiting"</dt><dd>{@sum.waiting.with_commas()}</dd></div>
      <div><dt><i class="canceled"></i>"Canceled"</dt><dd>{@sum.canceled.with_commas()}</dd></div>
    </dl>
  </section>
}

fn tone(now: Standing) -> Literal {
  match now.tier() {
    some(:premium) => "premium"
    some(:basic) => "basic"
    none => "none"
  }
}

fn headline(now: Standing) -> Text {
  match now {
    :active(tier, _) => tier.label
    :paused(tier, _) => "{tier.label}, paused"
    :upcoming(_) => "Starting later"
    :lapsed(_) => "Ended"
    :no_time => "No membership yet"
  }
}

// A sentence or two on what happens next.
fn outlook(timeline: Timeline, now: Standing, today: Day) -> Text {
  runs = runs_from(timeline, today)
  next: Text = match now {
    :active(tier, last_day) => tier_change(timeline, tier, today, last_day)
    :paused(_, _) =>
      "The clock is stopped for a break. It starts again on {day_text(runs[0].first_day)}."
    :upcoming(run) => "The first day is {day_text(run.first_day)}."
    :lapsed(_) => "There are no days waiting."
    :no_time => "Days that are bought or given will show up here."
  }

  later = runs.get(1) else return next
  "{next} After a gap, more time starts on {day_text(later.first_day)}."
}

fn tier_change(timeline: Timeline, tier: Tier, today: Day, last_day: Day) -> Text {
  for stretch in stretches_from(timeline, today) {
    :paid_by(position) = stretch.use else continue
    other = timeline.pieces[position].tier
    if other == tier or stretch.from > last_day { continue }
    verb = if other is :premium { "takes over" } else { "takes its turn" }
    return "{other.label} {verb} on {day_text(stretch.from)}."
  }

  "{tier.label} all the way to the last day."
}
