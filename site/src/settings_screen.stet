// The blog's name and time zone.
import editing { Draft }
import locale
import text_search
import widgets/combobox { Combobox }
import widgets/toasts
import ../../src/blog
import ./layout { Field, Shell }

view SettingsScreen() at "/settings" in Shell {
  live settings = await Server.blog.settings()
  live zones = await Server.blog.zones()
  var draft = Draft.of(@settings)
  live matches = @zones.filter(
    zone => text_search.contains(zone.replace("_", " "), @draft.zone.text().replace("_", " "))
  )
  var own_zone = locale.zone_name()

  <title>"Settings"</title>
  <h1>"Settings"</h1>
  <form
    class="card short-form"
    edits={edit @draft}
    key={1}
    on.submit={
      await Server.blog.change(form)
      toasts.show("The settings are saved.", kind: :success)
    }
  >
    <Field label="Blog name" value={edit @draft.name} required/>
    <label>
      "Time zone"
      <Combobox
        aria-label="Time zone"
        text={@draft.zone.text()}
        options={@matches}
        no_options="Try the nearest large city."
        on.input={@draft.zone.set(value)}
        on.pick={@draft.zone.set(value)}
      >
        view row(zone) { {zone} }
      </Combobox>
      <small>
        "Every reader's days begin at midnight there. If it's still yesterday there, today's date stays as it is."
      </small>
    </label>
    <footer>
      if @own_zone is some(own) and @zones.has(own) and @draft.zone.text() != own {
        <button type="button" on.click={@draft.zone.set(own)}>"Use {own}"</button>
      }
      <button class="primary">"Save"</button>
    </footer>
  </form>
}
