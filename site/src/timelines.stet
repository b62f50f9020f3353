// Each timeline that the page draws is made here, from what the server sent.
import ../../share/days { Day }
import ../../share/guarantees { is_cancellation }
import ../../share/piece { Grant }
import ../../share/timeline { Timeline }
import ../../src/memberships { Membership }

pub fn timeline_of(membership: Membership) -> Timeline {
  claim result.pieces == membership.pieces and result.breaks == membership.breaks

  Timeline(membership.pieces, membership.breaks)
}

// The previews make the changes that src/pieces.stet claims to make.

pub fn with_grant(timeline: Timeline, grant: Grant, today: Day) -> Timeline {
  claim result.pieces == timeline.pieces + [grant.piece(today)] and result.breaks == timeline.breaks

  Timeline(timeline.pieces + [grant.piece(today)], timeline.breaks)
}

pub fn without_rest(timeline: Timeline, position: Size, today: Day) -> Timeline {
  require position < timeline.pieces.size
  claim result.breaks == timeline.breaks
  claim if timeline.pieces[position].canceled_on is none {
    is_cancellation(timeline.pieces, result.pieces, position, today)
  }

  var pieces = timeline.pieces
  pieces[position].canceled_on = today
  Timeline(pieces, timeline.breaks)
}

pub fn without_piece(timeline: Timeline, position: Size) -> Timeline {
  require position < timeline.pieces.size
  claim result.pieces == timeline.pieces[..position] + timeline.pieces[position + 1..]
  claim result.breaks == timeline.breaks

  var pieces = timeline.pieces
  _ = pieces.remove(position)
  Timeline(pieces, timeline.breaks)
}
