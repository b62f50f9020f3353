// What a change would do to a reader's time, before the blogger makes it. It's worked out by the
// same code that lays out the real timeline.
import ../../share/days { Day }
import ../../share/standing { runs_from, stretches_from }
import ../../share/timeline { Timeline }
import ./chart { Span, Track }
import ./scale { Scale }
import ./words { day_text }

pub view Preview(before: Timeline, after: Timeline, today: Day) {
  live end = max(end_of(before, today), end_of(after, today))
  live shown = Scale { from: today, until: max(@end, today + 30) }

  <dl class="preview">
    <Outcome label="Now" timeline={before} today={today} shown={@shown}/>
    <Outcome label="After" timeline={after} today={today} shown={@shown}/>
  </dl>
}

view Outcome(label: Str, timeline: Timeline, today: Day, shown: Scale) {
  <dt>{label}</dt>
  <dd class="drawing">
    for stretch in stretches_from(timeline, today) if stretch.use is :paused {
      <Span class="pause" from={stretch.from} until={stretch.until} shown={shown}/>
    }
    <Track timeline={timeline} today={today} shown={shown}/>
  </dd>
  <dd class="outcome">{outcome_text(timeline, today)}</dd>
}

fn outcome_text(timeline: Timeline, today: Day) -> Text {
  run = runs_from(timeline, today).first() else return "No days left"
  "Runs out {day_text(run.last_day)}"
}

fn end_of(timeline: Timeline, today: Day) -> Day {
  stretches_from(timeline, today).last()?.until else today
}
