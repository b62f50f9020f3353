// The form that adds a piece, for one reader or for several at once.
import editing { Draft }
import widgets/dialog { Dialog }
import widgets/toasts
import ../../share/days { Day, EnteredDate, date_of }
import ../../share/piece { Grant, Length, Source, Tier }
import ../../share/timeline { Timeline }
import ../../src/pieces
import ./layout { Field }
import ./preview { Preview }
import ./timelines { with_grant }
import ./words { days_text, span_text }

const how_to_undo = "Canceling can't take those back, but you can remove a piece until midnight."

table Preset    | label: Str      | days: Length | source: Source {
  annual_plan   | "Annual plan"   | 365          | :purchase
  monthly_plan  | "Monthly plan"  | 30           | :purchase
  gift_month    | "Gift month"    | 30           | :gift
  goodwill_week | "Goodwill week" | 7            | :goodwill
}

// `timeline` is the reader's, if there's just one.
pub view GrantDialog(
  reader_ids: List<Text>,
  recipient: Str,
  today: Day,
  timeline: Timeline? = none,
  on.granted,
  on.close,
) {
  var draft = Draft<Grant>.blank().preset((edit new) => new.set(usual_grant(today)))

  <Dialog aria-label="New piece" class="roomy" on.close={on.close()}>
    // Typing isn't kept, since a start of "today" would be out of date when it came back.
    <form
      edits={edit @draft}
      key={1}
      data-never-store=""
      on.submit={
        await Server.pieces.grant(reader_ids, form)
        toasts.show("Time added for {recipient}.", kind: :success)
        await on.granted()
      }
    >
      <h2>"Add time for {recipient}"</h2>
      <Presets draft={edit @draft}/>
      <GrantFields draft={edit @draft}/>
      if reader_ids.size == 1 {
        <Field
          label="Reference, which only you see"
          name="reference"
          placeholder="Optional"
          autocomplete="off"
        />
      }
      if @draft.value() is some(grant) {
        if timeline is some(before) {
          <Effect before={before} grant={grant} today={today}/>
        } else if grant.starts.day_number() < today {
          <p class="alert warning">
            "That start has passed, so some of these days may count as used at once. {how_to_undo}"
          </p>
        }
      }
      <footer>
        <button type="button" on.click={on.close()}>"Close"</button>
        <button class="primary">"Add piece"</button>
      </footer>
    </form>
  </Dialog>
}

view Presets(edit draft: Draft<Grant>) {
  fn choose(preset: Preset) {
    // A note that the blogger wrote is kept.
    note = @draft.note.text()
    if note.is_blank() or Preset.all.any(it => it.label == note) { @draft.note.set(preset.label) }
    @draft.days.set(preset.days)
    @draft.source.set(preset.source)
  }

  <div class="row presets" role="group" aria-label="Presets">
    for preset in Preset.all {
      <button type="button" class="small" on.click={choose(preset)}>{preset.label}</button>
    }
  </div>
}

view GrantFields(edit draft: Draft<Grant>) {
  <div class="field-grid">
    <label>
      "Tier"
      <select value={edit @draft.tier}>
        for tier in Tier.all { <option value={tier}>{tier.label}</option> }
      </select>
    </label>
    <Field label="Days" inputmode="numeric" value={edit @draft.days} required/>
    <SourceField source={edit @draft.source}/>
    <Field label="Usable from" type="date" value={edit @draft.starts} required/>
  </div>
  <Field label="Note for the reader" value={edit @draft.note} autocomplete="off"/>
}

pub view SourceField(edit source: Draft<Source>) {
  <label>
    "Kind"
    <select value={edit @source}>
      for choice in Source.all { <option value={choice}>{choice.label}</option> }
    </select>
  </label>
}

view Effect(before: Timeline, grant: Grant, today: Day) {
  live position = before.pieces.size
  live after = with_grant(before, grant, today)
  live paid = @after.stretches.filter(stretch => stretch.use == :paid_by(@position))
  live used = @after.tally(@position, today).used

  <Preview before={before} after={@after} today={today}/>
  <p class="muted">
    "This piece would run {span_text(@paid[0].from, @paid[@paid.size - 1].until)}."
  </p>
  if @used > 0 {
    <p class="alert warning">
      "That start has passed, so {days_text(@used)} would count as used at once. {how_to_undo}"
    </p>
  }
}

fn usual_grant(today: Day) -> Grant {
  starts = EnteredDate.of(date_of(today)) else panic("the server's clock is in the wrong century")
  Grant { tier: :basic, days: 30, starts, source: :purchase, note: "" }
}
