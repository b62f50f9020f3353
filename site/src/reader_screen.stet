// One reader's timeline, as the blogger sees it.
import icons { Icon }
import ../../src/memberships
import ./grant_dialog { GrantDialog }
import ./layout { Shell }
import ./membership { MembershipDetails }
import ./piece_dialogs { PieceDialog }
import ./piece_table { Choice }
import ./timelines { timeline_of }
import ../../src/people
import ../../src/pieces
import ../../src/references

view ReaderScreen(id: Text) at "/readers/{id}" in Shell {
  live membership = await Server.memberships.of_reader(id)
  live email = await Server.people.email_of(id)
  live references = await Server.references.of_reader(id)
  live timeline = timeline_of(@membership)
  var is_granting = false
  var asking: Choice? = none

  fn choose(chosen: Choice) {
    if chosen.action is :restore {
      Server.pieces.restore(id, chosen.piece_id)
    } else {
      @asking = chosen
    }
  }

  <title>{@membership.name}</title>
  <header>
    <hgroup><h1>{@membership.name}</h1><p>{@email}</p></hgroup>
    <button class="primary" on.click={@is_granting = true}>
      <Icon name={icons.plus}/>"Add time"
    </button>
  </header>
  <MembershipDetails
    membership={@membership}
    references={@references}
    may_edit
    on.choose={choose(value)}
  />
  if @is_granting {
    <GrantDialog
      reader_ids={[id]}
      recipient={@membership.name}
      today={@membership.today}
      timeline={@timeline}
      on.granted={@is_granting = false}
      on.close={@is_granting = false}
    />
  }
  if @asking is some(chosen) {
    <PieceDialog
      membership={@membership}
      timeline={@timeline}
      chosen={chosen}
      on.close={@asking = none}
    />
  }
}
