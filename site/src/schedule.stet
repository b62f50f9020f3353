// A timeline in words, a stretch to a line.
import widgets/tabs
import ../../share/days { Day }
import ../../share/standing { stretches_from }
import ../../share/timeline { Stretch, Timeline }
import ./words { TierBadge, days_text, span_text, title_of }

table Part | label: Str {
  ahead    | "From today"
  past     | "So far"
}

pub view Schedule(timeline: Timeline, today: Day) {
  var part = Part.ahead
  live lines = if @part is :ahead {
    stretches_from(timeline, today)
  } else {
    history(timeline, today)
  }

  <h2>"Day by day"</h2>
  <tabs.Tabs
    id="schedule"
    aria-label="Day by day"
    items={Part.all}
    selected={@part}
    on.select={@part = value}
  >
    view label(choice) { {choice.label} }
  </tabs.Tabs>
  <tabs.Panel id="schedule">
    if @lines.is_empty() {
      <p class="empty">
        if @part is :ahead { "There are no days waiting." } else { "No days have been used yet." }
      </p>
    }
    <ol class="list schedule">
      for stretch in @lines { <Line timeline={timeline} stretch={stretch}/> }
    </ol>
  </tabs.Panel>
}

view Line(timeline: Timeline, stretch: Stretch) {
  <li>
    <span class="dates">{span_text(stretch.from, stretch.until)}</span>
    <span class="what">
      match stretch.use {
        :paid_by(position) => {
          <TierBadge tier={timeline.pieces[position].tier}/>
          <span>{title_of(timeline.pieces[position])}</span>
        }
        :paused => {
          <span class="badge">"Break"</span>
          <span class="muted">{reasons_for(timeline, stretch)}</span>
        }
        :lapsed => <span class="muted">"No membership"</span>
      }
    </span>
    <span class="length muted">{days_text(stretch.until - stretch.from)}</span>
  </li>
}

// From the first paid day up to yesterday, with the latest first.
fn history(timeline: Timeline, today: Day) -> List<Stretch> {
  first = timeline.stretches.first_where(stretch => stretch.use is :paid_by(_)) else return []
  stretches_from(timeline, first.from)
    .filter(stretch => stretch.from < today)
    .map(stretch => Stretch { ..stretch, until: min(stretch.until, today) })
    .reversed()
}

// Breaks that follow one another make one stretch.
fn reasons_for(timeline: Timeline, stretch: Stretch) -> Text {
  within = timeline.breaks.filter(it => it.from < stretch.until and stretch.from < it.until)
  reasons = within.map(it => it.reason).filter(reason => not reason.is_blank())
  if reasons.is_empty() { "The clock is stopped" } else { reasons.join(", ") }
}
