// The drawing of a timeline. Its top track has the reader's days end to end, and under that each
// piece has a lane, which shows when it runs and when it waits its turn.
import ../../share/days { Day }
import ../../share/standing { stretches_from }
import ../../share/timeline { Stretch, Timeline }
import ./scale { Scale }
import ./words { days_text, span_text, title_of }

table Range | label: Str {
  season    | "3 months"
  ahead     | "To the end"
  all       | "All time"
}

pub view Chart(timeline: Timeline, today: Day) {
  var range = Range.ahead
  live shown = scale_for(timeline, today, @range)

  <header>
    <h2>"Timeline"</h2>
    <div class="segmented" role="group" aria-label="Range">
      for choice in [Range.season, Range.ahead, Range.all] {
        <button aria-pressed={choice == @range} on.click={@range = choice}>{choice.label}</button>
      }
    </div>
  </header>
  <div class="card chart">
    <div class="plot">
      <Backdrop timeline={timeline} today={today} shown={@shown}/>
      <div class="lane whole">
        <b class="name">"Membership"</b>
        <Track timeline={timeline} today={today} shown={@shown}/>
      </div>
      for position, _ in timeline.pieces key position {
        <Lane timeline={timeline} position={position} today={today} shown={@shown}/>
      }
    </div>
    <ul class="legend">
      <li><i class="bar tier-premium"></i>"Premium"</li>
      <li><i class="bar tier-basic"></i>"Basic"</li>
      <li><i class="bar past tier-premium"></i><i class="bar past tier-basic"></i>"Used"</li>
      <li><i class="queue tier-none"></i>"Waiting its turn"</li>
      <li><i class="pause"></i>"Break"</li>
    </ul>
  </div>
}

// The months, the breaks and today, which run behind every lane.
view Backdrop(timeline: Timeline, today: Day, shown: Scale) {
  <div class="backdrop" aria-hidden="true">
    for tick in shown.ticks() {
      <span class="tick" style.left="{shown.percent(tick.day).round_to(2)}%">{tick.label}</span>
    }
    for pause in timeline.breaks {
      <Span class="pause" from={pause.from} until={pause.until} shown={shown}/>
    }
    <span class="today" style.left="{shown.percent(today).round_to(2)}%"><b>"Today"</b></span>
  </div>
}

// The paid days in one line, or just those of one piece.
pub view Track(timeline: Timeline, today: Day, shown: Scale, only: Int? = none) {
  <div class="track">
    for stretch in timeline.stretches {
      :paid_by(position) = stretch.use else continue
      if only is some(wanted) and wanted != position { continue }
      piece = timeline.pieces[position]
      Stretch { from, until, .. } = stretch
      tip: Text = "{title_of(piece)}: {span_text(from, until)}, {days_text(until - from)}"
      <Span
        class="bar past tier-{piece.tier.name}"
        data-tip={tip}
        from={from}
        until={min(until, today)}
        shown={shown}
      />
      <Span
        class="bar tier-{piece.tier.name}"
        data-tip={tip}
        from={max(from, today)}
        until={until}
        shown={shown}
      />
    }
  </div>
}

// A piece has a lane if any of its life, from its start to its last paid day, is in view.
view Lane(timeline: Timeline, position: Size, today: Day, shown: Scale) {
  piece = timeline.pieces[position]
  last = timeline.stretches.last_where(stretch => stretch.use == :paid_by(position)) else return

  if shown.place(piece.starts, last.until) is none { return }

  <div class="lane">
    <span class="name" class.canceled={piece.canceled_on is not none}>
      <small>"#{position + 1}"</small>
      " {title_of(piece)}"
    </span>
    <div class="piece-track">
      <Span
        class="queue tier-{piece.tier.name}"
        from={piece.starts}
        until={last.until}
        shown={shown}
      />
      <Track timeline={timeline} today={today} shown={shown} only={position}/>
    </div>
  </div>
}

// Draws a run of days across its parent, which is as wide as `shown`.
pub view Span(from: Day, until: Day, shown: Scale, ...span) {
  place = shown.place(from, until) else return
  <span style.left="{place.left.round_to(2)}%" style.width="{place.width.round_to(2)}%" ...></span>
}

// Today is always in view, with a little room on each side.
fn scale_for(timeline: Timeline, today: Day, range: Range) -> Scale {
  first = min(today, timeline.stretches.first_where(it => it.use is :paid_by(_))?.from else today)
  end = stretches_from(timeline, first).last()?.until else today
  (from, until) = match range {
    :season => return Scale { from: today - 10, until: today + 90 }
    :ahead => (max(first, min(today, end) - 90), max(end, today + 30))
    :all => (first, max(end, today + 30))
  }

  margin = (until - from).ceil_div(30)
  Scale { from: from - margin, until: until + margin }
}
