// Correcting a reader's mistyped address.
import calls { Seen }
import widgets/dialog { Dialog }
import widgets/toasts
import ../../share/person { Person }
import ../../src/addresses { Addressee }
import ./layout { EmailField }

// `person` is as they were when this was opened. The server refuses it if that's out of date.
pub view AddressDialog(person: Person, on.close) {
  live shown = Addressee {
    id: person.id,
    email: person.email,
    is_mailed: person.stage() is not :not_invited,
  }

  <Dialog aria-label="Address" on.close={on.close()}>
    <form
      key={person.id}
      on.submit={
        // allow(unchecked-edit): the dialog is written from this, and no refresh changes either.
        await Server.addresses.correct(Seen.of(@shown), form)
        toasts.show("The address is corrected.", kind: :success)
        await on.close()
      }
    >
      <hgroup>
        <h2>"Correct {person.name}'s address"</h2>
        <p>"It's now " <b>{person.email}</b> "."</p>
      </hgroup>
      <EmailField label="New address" name="email" autocomplete="off" autofocus/>
      <p>
        if @shown.is_mailed {
          "One mail goes to the new address, with a link to choose a password. Nothing is mailed to the old one. Any earlier link or password stops working, and anyone using this account is signed out."
        } else {
          "Nothing will be mailed, since they aren't invited yet."
        }
      </p>
      <footer>
        <button type="button" on.click={on.close()}>"Close"</button>
        <button class="primary">"Save address"</button>
      </footer>
    </form>
  </Dialog>
}
