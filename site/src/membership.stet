// One reader's time, as both they and the blogger see it.
import ../../share/timeline { Timeline }
import ../../src/memberships { Membership }
import ./chart { Chart }
import ./piece_table { PieceTable }
import ./schedule { Schedule }
import ./summary { Summary }

pub view MembershipDetails(membership: Membership) {
  live timeline = Timeline(membership.pieces, membership.breaks)
  live today = membership.today

  <Summary timeline={@timeline} today={@today}/>
  if not membership.pieces.is_empty() {
    <section><Chart timeline={@timeline} today={@today}/></section>
    <section>
      <h2>"Pieces"</h2>
      <PieceTable timeline={@timeline} today={@today}/>
    </section>
    <section><Schedule timeline={@timeline} today={@today}/></section>
  }
}
