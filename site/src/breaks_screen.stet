// The blogger's breaks, which stop every reader's clock.
import calls { Seen }
import editing { Draft }
import widgets/dialog
import widgets/toasts
import ../../share/blog_break { Break, CallOff, days_before }
import ../../share/days { Day, EnteredDate }
import ../../src/breaks { Decision, NewBreak }
import ./break_calendar { BreakCalendar }
import ./layout { Field, Shell }
import ./words { days_text, span_text }

view BreaksScreen() at "/breaks" in Shell {
  live calendar = await Server.breaks.calendar()
  var proposed: (Day, Day)? = none

  <title>"Breaks"</title>
  <header>
    <hgroup>
      <h1>"Breaks"</h1>
      <p>
        "While you're away, nobody's time runs. Readers keep their tier, and their last day comes later."
      </p>
    </hgroup>
  </header>
  <div class="columns" style.--column-width="19rem">
    <section>
      <h2>"Take a break"</h2><BreakForm today={@calendar.today} proposed={edit @proposed}/>
    </section>
    <section class="wide">
      <h2>"Your breaks"</h2>
      if @calendar.breaks.is_empty() { <p class="empty">"You haven't entered any breaks."</p> }
      <ul class="list breaks">
        for pause in @calendar.breaks.reversed() {
          <BreakRow pause={pause} today={@calendar.today}/>
        }
      </ul>
      <BreakCalendar breaks={@calendar.breaks} today={@calendar.today} proposed={@proposed}/>
    </section>
  </div>
}

view BreakRow(pause: Break, today: Day) {
  <li>
    <div>
      <b>{span_text(pause.from, pause.until)}</b>
      <small>
        {days_text(pause.until - pause.from)}
        if not pause.reason.is_blank() { " · {pause.reason}" }
      </small>
    </div>
    if pause.call_off(today) is some(outcome) {
      past_days = days_before(pause.from, pause.until, today)
      <CallOffButton shown={Decision { pause, outcome, past_days }}/>
    }
    if pause.covers(today) {
      <span class="badge warning">"Now"</span>
    } else if pause.from > today {
      <span class="badge primary">"Planned"</span>
    } else {
      <span class="badge">"Over"</span>
    }
  </li>
}

view CallOffButton(shown: Decision) {
  live verb: Text = if shown.outcome is :remove { "Remove" } else { "End now" }

  <button
    class="small"
    aria-label="{@verb}: {span_text(shown.pause.from, shown.pause.until)}"
    on.click={
      // allow(unchecked-edit): the warning is written from this, and no refresh changes either.
      told = Seen.of(shown)
      (question, detail) = warning_for(told.value)
      if await dialog.confirm(
        question,
        detail: detail,
        accept: @verb,
        decline: "Keep it",
        is_destructive: true,
      ) {
        await Server.breaks.call_off(told)
      }
    }
  >
    {@verb}
  </button>
}

fn warning_for(shown: Decision) -> (Text, Text) {
  past = days_text(shown.past_days)
  match shown.outcome {
    :end_yesterday =>
      ("End this break now?", "Every clock starts again today. Readers keep the {past} so far.")
    :remove if shown.past_days > 0 =>
      ("Remove this break?", "Readers will be charged again for the {past} that it gave back.")
    :remove => ("Remove this break?", "Every clock will run through those days as usual.")
  }
}

view BreakForm(today: Day, edit proposed: (Day, Day)?) {
  var draft = Draft<NewBreak>.blank()
  live typed =
    @draft.value().map(it => (Int(it.first_day.day_number()), Int(it.last_day.day_number())))

  task mark_calendar {
    restart on @typed

    @proposed = @typed
  }

  <form
    edits={edit @draft}
    key={1}
    on.submit={
      await Server.breaks.add(form)
      form.reset()
      toasts.show("The break is on every timeline.", kind: :success)
    }
  >
    <div class="field-grid">
      <Field label="First day away" type="date" value={edit @draft.first_day} required/>
      <Field label="Last day away" type="date" value={edit @draft.last_day} required/>
    </div>
    <Field label="Reason, which readers see" value={edit @draft.reason} autocomplete="off"/>
    if @draft.value() is some(entered) and entered.first_day <= entered.last_day {
      <p class="alert">{effect_of(entered, today)}</p>
    }
    <footer><button class="primary">"Add break"</button></footer>
  </form>
}

fn effect_of(entered: NewBreak, today: Day) -> Text {
  (from, until) = (entered.first_day.day_number(), entered.last_day.day_number() + 1)
  past = days_before(from, until, today)
  effect: Text = "Every clock stops for {days_text(until - from)}."
  if past == 0 { return effect }
  "{effect} Readers get back what they spent in the {days_text(past)} before today, and you can only undo that until midnight. Days spent from a canceled piece don't come back."
}
