// The dialogs in which the blogger cancels a piece, removes it, or changes what it says.
import calls
import editing { Draft }
import widgets/dialog { Dialog }
import widgets/toasts
import ../../share/days { Day }
import ../../share/piece { Label, Piece, PieceId }
import ../../share/timeline { Timeline }
import ../../src/memberships { Membership }
import ../../src/pieces { Cancellation, Removal }
import ./grant_dialog { SourceField }
import ./layout { Field }
import ./piece_table { Choice }
import ./preview { Preview }
import ./timelines { without_piece, without_rest }
import ./words { days_text, title_of }

// The page moves on behind an open dialog, so this finds the piece by its id each time.
pub view PieceDialog(membership: Membership, timeline: Timeline, chosen: Choice, on.close) {
  Membership { reader_id, today, piece_ids, .. } = membership

  match (chosen.action, piece_ids.find(chosen.piece_id)) {
    (_, none) => <GoneDialog on.close={on.close()}/>
    (:relabel, some(position)) => <LabelDialog
      reader_id={reader_id}
      piece_id={chosen.piece_id}
      position={position}
      piece={timeline.pieces[position]}
      on.close={on.close()}
    />
    (:cancel, some(position)) => <CancelDialog
      reader_id={reader_id}
      piece_id={chosen.piece_id}
      timeline={timeline}
      position={position}
      today={today}
      on.close={on.close()}
    />
    (:remove, some(position)) => <RemoveDialog
      reader_id={reader_id}
      piece_id={chosen.piece_id}
      timeline={timeline}
      position={position}
      today={today}
      on.close={on.close()}
    />
    (:restore, _) => {}  // That asks nothing.
  }
}

view GoneDialog(on.close) {
  <Dialog aria-label="Removed piece" on.close={on.close()}>
    <form on.submit={on.close()}>
      <h2>"This piece has been removed"</h2>
      <footer><button>"Close"</button></footer>
    </form>
  </Dialog>
}

view CancelDialog(
  reader_id: Text,
  piece_id: PieceId,
  timeline: Timeline,
  position: Size,
  today: Day,
  on.close,
) {
  live piece = timeline.pieces[position]
  live tally = timeline.tally(position, today)
  live decision = calls.deciding_on(Cancellation { reader_id, piece_id, days: @tally.waiting })

  <Dialog aria-label="Cancellation" class="roomy" on.close={on.close()}>
    <form
      on.submit={
        await Server.pieces.cancel(@decision.seen)
        toasts.show("The piece is canceled. You can restore it until midnight.")
        on.close()
      }
    >
      <h2>"Cancel “{title_of(@piece)}”?"</h2>
      if @piece.canceled_on is not none or @tally.waiting == 0 {
        <p>"This piece has no days left to cancel."</p>
        <footer><button type="button" on.click={on.close()}>"Close"</button></footer>
      } else {
        <p>{consequence(@tally.used, @tally.waiting)}</p>
        <Preview before={timeline} after={without_rest(timeline, position, today)} today={today}/>
        <footer>
          <button type="button" autofocus on.click={on.close()}>"Keep it"</button>
          <button class="danger">"Cancel {days_text(@tally.waiting)}"</button>
        </footer>
      }
    </form>
  </Dialog>
}

fn consequence(used: Int, waiting: Int) -> Text {
  past: Text = if used == 0 { "" } else { ", and leaves the {days_text(used)} already used" }
  "This takes away the {days_text(waiting)} still waiting{past}. No other piece loses a day."
}

view RemoveDialog(
  reader_id: Text,
  piece_id: PieceId,
  timeline: Timeline,
  position: Size,
  today: Day,
  on.close,
) {
  live piece = timeline.pieces[position]
  live decision = calls.deciding_on(Removal { reader_id, piece_id, piece: @piece })

  <Dialog aria-label="Removal" class="roomy" on.close={on.close()}>
    <form
      on.submit={
        await Server.pieces.remove(@decision.seen)
        toasts.show("The piece is removed.")
        await on.close()
      }
    >
      <h2>"Remove “{title_of(@piece)}”?"</h2>
      <p>{erasure(@piece, timeline.tally(position, today).used)}</p>
      <Preview before={timeline} after={without_piece(timeline, position)} today={today}/>
      <footer>
        <button type="button" autofocus on.click={on.close()}>"Keep it"</button>
        <button class="danger">"Remove piece"</button>
      </footer>
    </form>
  </Dialog>
}

fn erasure(piece: Piece, used: Int) -> Text {
  whole: Text = "This erases its {days_text(piece.days)}, as if you had never entered it."
  if used == 0 { return whole }
  "{whole} Other pieces may then have to pay for the {days_text(used)} already used."
}

view LabelDialog(reader_id: Text, piece_id: PieceId, position: Size, piece: Piece, on.close) {
  var draft = Draft.of(piece.label)

  <Dialog aria-label="Note" on.close={on.close()}>
    <form
      edits={edit @draft}
      key={(reader_id, piece_id)}
      on.submit={
        await Server.pieces.relabel(reader_id, piece_id, form)
        on.close()
      }
    >
      <hgroup>
        <h2>"Edit piece #{position + 1}"</h2>
        <p>"To change its tier or its days, cancel it and add another."</p>
      </hgroup>
      <Field label="Note for the reader" value={edit @draft.note} autocomplete="off" autofocus/>
      <SourceField source={edit @draft.source}/>
      <footer>
        <button type="button" on.click={on.close()}>"Close"</button>
        <button class="primary">"Save"</button>
      </footer>
    </form>
  </Dialog>
}
