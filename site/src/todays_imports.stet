// The imports that can still be undone.
import calls { Seen }
import locale
import widgets/dialog { Dialog }
import widgets/toasts
import ../../src/imports { Listed, Undo }

pub view TodaysImports(listed: [Listed]) {
  // The question keeps its numbers, and stays if its row goes. The server refuses an old one.
  var asking: Undo? = none

  if not listed.is_empty() {
    <ul class="list imports" aria-label="Today's imports">
      for made in listed key made.undo.id {
        readers = made.new_readers.with_noun("new reader", "new readers")
        summary: Text = "Imported {made.pieces.with_noun("piece", "pieces")} and {readers}"
        <li>
          <div>
            <b>{summary}</b>
            <small>"{locale.date_time(made.at)} · Undo until midnight"</small>
          </div>
          <button class="small" aria-label="Undo: {summary}" on.click={@asking = made.undo}>
            "Undo"
          </button>
        </li>
      }
    </ul>
  }
  if @asking is some(told) { <UndoDialog told={told} on.close={@asking = none}/> }
}

view UndoDialog(told: Undo, on.close) {
  <Dialog aria-label="Undo" on.close={on.close()}>
    <form
      on.submit={
        // allow(unchecked-edit): the warning is written from this, and no refresh changes either.
        await Server.imports.undo(Seen.of(told))
        toasts.show("The import is undone.")
        await on.close()
      }
    >
      <h2>"Undo this import?"</h2>
      <p>
        "{amount(told.pieces, told.readers)} will go. A reader stays if they've been invited or have another piece."
      </p>
      <footer>
        <button type="button" autofocus on.click={on.close()}>"Keep it"</button>
        <button class="danger">"Undo import"</button>
      </footer>
    </form>
  </Dialog>
}

fn amount(pieces: Int, readers: Int) -> Text {
  "{pieces.with_noun("piece", "pieces")} and {readers.with_noun("reader", "readers")}"
}
