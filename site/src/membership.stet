// One reader's time, as both they and the blogger see it.
import ../../src/memberships { Membership }
import ../../src/references { Referenced }
import ./chart { Chart }
import ./piece_table { Choice, PieceTable }
import ./schedule { Schedule }
import ./summary { Summary }
import ./timelines { timeline_of }

pub view MembershipDetails(
  membership: Membership,
  references: List<Referenced> = [],
  may_edit: Bool = false,
  on.choose: Choice,
) {
  live timeline = timeline_of(membership)
  live today = membership.today

  <Summary timeline={@timeline} today={@today}/>
  if not membership.pieces.is_empty() {
    <section><Chart timeline={@timeline} today={@today}/></section>
    <section>
      <h2>"Pieces"</h2>
      <PieceTable
        timeline={@timeline}
        ids={membership.piece_ids}
        references={references}
        today={@today}
        may_edit={may_edit}
        on.choose={on.choose(value)}
      />
    </section>
    <section><Schedule timeline={@timeline} today={@today}/></section>
  }
}
