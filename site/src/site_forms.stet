// The forms that add a site and edit one.
import editing { Draft }
import locale
import text_search
import widgets/combobox
import widgets/dialog
import ../../src/sites { Details, Site }
import ./layout { Field }

pub view NewSiteDialog(on.close) {
  var draft = Draft<Details>.blank().preset((edit new) => new.time_zone.set(locale.zone_name()))

  <dialog.Dialog aria-label="New site" on.close={on.close()}>
    <h2>"New site"</h2>
    <form
      edits={edit @draft}
      key="new"
      on.submit={
        _ = await Server.sites.add(form)
        on.close()
      }
    >
      <SiteFields details={edit @draft} on.cancel={on.close()}/>
    </form>
  </dialog.Dialog>
}

pub view SiteEditor(site: Site, on.close) {
  var draft = Draft.of(site.details)

  <dialog.Dialog aria-label="Edit a site" on.close={on.close()}>
    <h2>{site.details.name}</h2>
    <form
      edits={edit @draft}
      key={site.id}
      on.submit={
        await Server.sites.update(site.id, form)
        on.close()
      }
    >
      <SiteFields details={edit @draft} on.cancel={on.close()}/>
    </form>
  </dialog.Dialog>
}

view SiteFields(edit details: Draft<Details>, on.cancel) {
  var typed = ""
  live zones = Server.sites.time_zones()
  live options = (@zones else [])
    .map(name => zone_option(name))
    .filter(option => text_search.contains(option.label, @typed))

  <Field label="Name" value={edit @details.name} required autofocus/>
  <Field label="Address" value={edit @details.address}/>
  <div>
    <label>
      "Time zone"
      <combobox.SelectField
        value={edit @details.time_zone}
        options={@options}
        saved={zone_option(@details.time_zone.text())}
        on.search={@typed = value}
        placeholder="Type a large city, such as Chicago"
        required
      />
    </label>
  </div>
  <footer>
    <button type="button" on.click={on.cancel()}>"Cancel"</button>
    <button class="primary">"Save"</button>
  </footer>
}

fn zone_option(name: Str) -> combobox.Option {
  combobox.Option { value: name, label: zone_label(name) }
}

pub fn zone_label(name: Str) -> Text { name.replace("_", " ") }
