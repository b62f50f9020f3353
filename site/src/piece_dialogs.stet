// The dialogs in which the blogger cancels a piece, or changes what it says.
import calls
import editing { Draft }
import widgets/dialog { Dialog }
import widgets/toasts
import ../../share/days { Day }
import ../../share/piece { Label, Piece, PieceId }
import ../../share/timeline { Timeline }
import ../../src/memberships { Membership }
import ../../src/pieces { Cancellation }
import ./grant_dialog { SourceField }
import ./layout { Field }
import ./piece_table { Choice }
import ./preview { Preview }
import ./timelines { without_rest }
import ./words { days_text, title_of }

// The page moves on behind an open dialog, so this finds the piece by its id each time.
pub view PieceDialog(membership: Membership, timeline: Timeline, chosen: Choice, on.close) {
  Membership { reader_id, today, piece_ids, .. } = membership
  position = piece_ids.find(chosen.piece_id) else return

  match chosen.action {
    :relabel => <LabelDialog
      reader_id={reader_id}
      piece_id={chosen.piece_id}
      position={position}
      piece={timeline.pieces[position]}
      on.close={on.close()}
    />
    :cancel => <CancelDialog
      reader_id={reader_id}
      piece_id={chosen.piece_id}
      timeline={timeline}
      position={position}
      today={today}
      on.close={on.close()}
    />
    :restore => {}  // That asks nothing.
  }
}

view CancelDialog(
  reader_id: Text,
  piece_id: PieceId,
  timeline: Timeline,
  position: Size,
  today: Day,
  on.close,
) {
  live piece = timeline.pieces[position]
  live tally = timeline.tally(position, today)
  live decision = calls.deciding_on(Cancellation { reader_id, piece_id, days: @tally.waiting })

  <Dialog aria-label="Cancellation" class="roomy" on.close={on.close()}>
    <form
      on.submit={
        await Server.pieces.cancel(@decision.seen)
        toasts.show("The piece is canceled. You can restore it until midnight.")
        on.close()
      }
    >
      <h2>"Cancel “{title_of(@piece)}”?"</h2>
      if @piece.canceled_on is not none or @tally.waiting == 0 {
        <p>"This piece has no days left to cancel."</p>
        <footer><button type="button" on.click={on.close()}>"Close"</button></footer>
      } else {
        <p>{consequence(@tally.used, @tally.waiting)}</p>
        <Preview before={timeline} after={without_rest(timeline, position, today)} today={today}/>
        <footer>
          <button type="button" autofocus on.click={on.close()}>"Keep it"</button>
          <button class="danger">"Cancel {days_text(@tally.waiting)}"</button>
        </footer>
      }
    </form>
  </Dialog>
}

fn consequence(used: Int, waiting: Int) -> Text {
  past: Text = if used == 0 { "" } else { ", and leaves the {days_text(used)} already used" }
  "This takes away the {days_text(waiting)} still waiting{past}. No other piece loses a day."
}

view LabelDialog(reader_id: Text, piece_id: PieceId, position: Size, piece: Piece, on.close) {
  var draft = Draft.of(piece.label)

  <Dialog aria-label="Note" on.close={on.close()}>
    <form
      edits={edit @draft}
      key={(reader_id, piece_id)}
      on.submit={
        await Server.pieces.relabel(reader_id, piece_id, form)
        on.close()
      }
    >
      <hgroup>
        <h2>"Edit piece #{position + 1}"</h2>
        <p>"To change its tier or its days, cancel it and add another."</p>
      </hgroup>
      <Field label="Note for the reader" value={edit @draft.note} autocomplete="off" autofocus/>
      <SourceField source={edit @draft.source}/>
      <footer>
        <button type="button" on.click={on.close()}>"Close"</button>
        <button class="primary">"Save"</button>
      </footer>
    </form>
  </Dialog>
}
