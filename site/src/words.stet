// How dates, lengths and pieces are worded on every screen.
import locale
import ../../share/days { Day, date_of }
import ../../share/piece { Piece, Tier }

pub fn day_text(day: Day) -> Text { locale.date(date_of(day)) }
pub fn days_text(count: Int) -> Text { count.with_noun("day", "days") }

// `until` is the first day after the span, which people never see.
pub fn span_text(from: Day, until: Day) -> Text {
  if until == from + 1 { day_text(from) } else { "{day_text(from)} – {day_text(until - 1)}" }
}

pub fn distance_text(day: Day, today: Day) -> Text {
  match day - today {
    0 => "today"
    1 => "tomorrow"
    -1 => "yesterday"
    else => if day > today { "in {days_text(day - today)}" } else { "{days_text(today - day)} ago" }
  }
}

pub fn title_of(piece: Piece) -> Text {
  if piece.label.note.is_blank() { piece.label.source.label } else { piece.label.note }
}

pub view TierBadge(tier: Tier) {
  <span class="badge tier tier-{tier.name}">{tier.label}</span>
}
