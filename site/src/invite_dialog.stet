// Adding a reader who hasn't joined by themselves.
import icons { Icon }
import widgets/dialog { Dialog }
import widgets/toasts
import ./layout { EmailField, Field }
import ../../src/people

pub view InviteButton() {
  var is_open = false

  <button class="primary" on.click={@is_open = true}>
    <Icon name={icons.user_plus}/>
    "Invite a reader"
  </button>
  if @is_open { <InviteDialog on.close={@is_open = false}/> }
}

view InviteDialog(on.close) {
  <Dialog aria-label="Invitation" on.close={on.close()}>
    <form
      on.submit={
        await Server.people.invite(form)
        toasts.show("The invitation is on its way.", kind: :success)
        on.close()
      }
    >
      <hgroup>
        <h2>"Invite a reader"</h2>
        <p>"They get a link by email. You can add their time before they accept."</p>
      </hgroup>
      <Field label="Their name" name="name" required autocomplete="off" autofocus/>
      <EmailField label="Their email" name="email" required autocomplete="off"/>
      <footer>
        <button type="button" on.click={on.close()}>"Close"</button>
        <button class="primary">"Invite"</button>
      </footer>
    </form>
  </Dialog>
}
