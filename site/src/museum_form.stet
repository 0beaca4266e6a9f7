// The form for the museum's name and time zone.
import editing { Draft }
import text_search
import widgets/combobox { Combobox }
import widgets/toasts
import ../../src/museum { Settings }
import ./layout { Field }

pub view MuseumForm(saved: Settings) {
  var draft = Draft.of(saved)
  live zones = Server.museum.zone_names()
  live typed = @draft.zone.text()
  live matching =
    (@zones else []).filter(zone => text_search.contains(zone, @typed.replace(" ", "_")))

  <form
    class="card"
    edits={edit @draft}
    key={1}
    on.submit={
      await Server.museum.change(form)
      toasts.show("Saved.", kind: :success)
    }
  >
    <h2>"The museum"</h2>
    <Field label="Museum's name" value={edit @draft.name} required/>
    <label>
      "Time zone"
      <Combobox
        aria-label="Time zone"
        text={@typed}
        options={@matching[..min(@matching.size, 8)]}
        on.input={@draft.zone.set(value)}
        on.pick={@draft.zone.set(value)}
      >
        view row(zone) { {zone} }
      </Combobox>
      <small>
        "Type a large city near you, such as London. This tells the app when an occasion has ended."
      </small>
    </label>
    <footer><button>"Save"</button></footer>
  </form>
}
