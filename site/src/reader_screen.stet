// One reader's timeline, as the blogger sees it.
import icons { Icon }
import ../../src/memberships
import ./grant_dialog { GrantDialog }
import ./layout { Shell }
import ./membership { MembershipDetails }
import ./piece_dialogs { CancelDialog, LabelDialog }
import ./piece_table { PieceAction }
import ./timelines { timeline_of }
import ../../src/people
import ../../src/pieces

view ReaderScreen(id: Text) at "/readers/{id}" in Shell {
  live membership = await Server.memberships.of_reader(id)
  live email = await Server.people.email_of(id)
  live timeline = timeline_of(@membership)
  var is_granting = false
  var relabeling: Size? = none
  var canceling: Size? = none

  fn choose(chosen: PieceAction) {
    match chosen {
      :relabel(position) => @relabeling = position
      :cancel(position) => @canceling = position
      :restore(position) => Server.pieces.restore(id, position)
    }
  }

  <title>{@membership.name}</title>
  <header>
    <hgroup><h1>{@membership.name}</h1><p>{@email}</p></hgroup>
    <button class="primary" on.click={@is_granting = true}>
      <Icon name={icons.plus}/>"Add time"
    </button>
  </header>
  <MembershipDetails membership={@membership} may_edit on.choose={choose(value)}/>
  if @is_granting {
    <GrantDialog
      reader_ids={[id]}
      recipient={@membership.name}
      today={@membership.today}
      timeline={@timeline}
      on.granted={@is_granting = false}
      on.close={@is_granting = false}
    />
  }
  if @relabeling is some(position) {
    <LabelDialog
      reader_id={id}
      position={position}
      piece={@membership.pieces[position]}
      on.close={@relabeling = none}
    />
  }
  if @canceling is some(position) {
    <CancelDialog
      reader_id={id}
      timeline={@timeline}
      position={position}
      today={@membership.today}
      on.close={@canceling = none}
    />
  }
}
