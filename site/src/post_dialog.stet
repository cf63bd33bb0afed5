// The manager's form for posting openings.
import widgets/dialog
import ../../src/postings { Details }
import ../../src/sites { Site }
import ./layout { Field }

// It stays open, with the site, day and time filled in, since units tend to come several to a trip.
// `site_id`, `unit` and `note` are what it starts with.
pub view PostDialog(
  all_sites: [Site],
  site_id: Str = "",
  unit: Str = "",
  note: Str = "",
  on.close,
) {
  var posted: List<Text> = []

  action post(details: Details) {
    skip if running

    _ = await Server.postings.post(details)
    @posted.push(details.unit)
  }

  <dialog.Dialog aria-label="New opening" on.close={on.close()}>
    <h2>"New opening"</h2>
    <form on.submit={post(form)}>
      <div>
        <label>
          "Site"
          <select name="site_id" value={site_id} required>
            <option value="">"Choose a site"</option>
            for site in all_sites { <option value={site.id}>{site.details.name}</option> }
          </select>
        </label>
      </div>
      <div class="columns">
        <Field label="Day" name="day" type="date" required/>
        <Field label="Time at the site" name="time" type="time" required/>
      </div>
      if @posted.is_empty() {
        <UnitFields unit={unit} note={note} has_focus={false}/>
      } else {
        <UnitFields key={@posted.size} unit="" note="" has_focus={true}/>
      }
      <p role="status" class="success">
        if not @posted.is_empty() { "Posted {@posted.join(", ")}." }
      </p>
      <footer>
        <button type="button" on.click={on.close()}>"Close"</button>
        <button class="primary">"Post"</button>
      </footer>
    </form>
  </dialog.Dialog>
}

// A new key empties these for the next unit.
view UnitFields(unit: Str, note: Str, has_focus: Bool) {
  <Field label="Unit" name="unit" value={unit} required autocomplete="off" autofocus={has_focus}/>
  <Field
    label="Note for the crew (optional)"
    name="note"
    value={note}
    autocomplete="off"
    placeholder="Disc lock, so bring the grinder"
  />
}
