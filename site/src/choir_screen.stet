// The choir's name and time zone.
import editing { Draft }
import locale
import text_search
import widgets/combobox
import widgets/toasts
import ../../src/choir
import ./layout { Field }
import ./shell { Shell }

view ChoirScreen() at "/choir" in Shell {
  live settings = await Server.choir.settings()
  live zones = await Server.choir.zones()
  var draft = Draft.of(@settings)
  live typed = @draft.zone.text().replace(" ", "_")

  <title>"Choir settings"</title>
  <h1>"Choir settings"</h1>
  <form
    class="card"
    style.max-width="28rem"
    edits={edit @draft}
    key={1}
    on.submit={
      await Server.choir.update(form)
      toasts.show("Saved", kind: :success)
    }
  >
    <Field label="Name" value={edit @draft.name} required/>
    <label>
      "Time zone"
      <combobox.Combobox
        aria-label="Time zone"
        form-part={edit @draft.zone}
        text={@draft.zone.text()}
        options={@zones.filter(zone => text_search.contains(zone, @typed))}
        on.input={@draft.zone.set(value)}
        on.pick={@draft.zone.set(value)}
      >
        view row(zone) { {zone} }
      </combobox.Combobox>
      <small>"Requests close when a rehearsal begins, by this zone's clocks."</small>
    </label>
    if locale.zone_name() is some(here) and here != @draft.zone.text() {
      <p>
        <button type="button" class="link" on.click={@draft.zone.set(here)}>"Use {here}"</button>
      </p>
    }
    <footer><button class="primary">"Save"</button></footer>
  </form>
}
