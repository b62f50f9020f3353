// One reader's timeline, as the blogger sees it.
import icons { Icon }
import ../../share/timeline { Timeline }
import ../../src/memberships
import ./grant_dialog { GrantDialog }
import ./layout { Shell }
import ./membership { MembershipDetails }
import ../../src/people

view ReaderScreen(id: Text) at "/readers/{id}" in Shell {
  live membership = await Server.memberships.of_reader(id)
  live email = await Server.people.email_of(id)
  live timeline = Timeline(@membership.pieces, @membership.breaks)
  var is_granting = false

  <title>{@membership.name}</title>
  <header>
    <hgroup><h1>{@membership.name}</h1><p>{@email}</p></hgroup>
    <button class="primary" on.click={@is_granting = true}>
      <Icon name={icons.plus}/>"Add time"
    </button>
  </header>
  if @is_granting {
    <GrantDialog
      reader_ids={[id]}
      recipient={@membership.name}
      today={@membership.today}
      timeline={@timeline}
      on.granted={@is_granting = false}
      on.close={@is_granting = false}
    />
  }
  <MembershipDetails membership={@membership}/>
}
