// The forms that invite someone, and change their name or site.
import editing { Draft }
import widgets/dialog
import ../../src/people { Person }
import ../../src/sites { Site }
import ./layout { Field }

pub view InviteDialog(all_sites: [Site], on.close) {
  <dialog.Dialog aria-label="New invitation" on.close={on.close()}>
    <h2>"New invitation"</h2>
    <form
      on.submit={
        await Server.people.invite(form)
        on.close()
      }
    >
      <Field label="Their name" name="name" required autocomplete="off" autofocus/>
      <Field label="Their email" name="email" type="email" required autocomplete="off"/>
      <label>
        "Works at" <select name="site_id"><WorkplaceOptions all_sites={all_sites}/></select>
      </label>
      <label>
        "Their role"
        <select name="role">
          <option value="employee">"Staff"</option>
          <option value="manager">"Manager"</option>
        </select>
      </label>
      <p class="muted">"A manager can do all that you can, including disabling your account."</p>
      <footer>
        <button type="button" on.click={on.close()}>"Cancel"</button>
        <button class="primary">"Invite"</button>
      </footer>
    </form>
  </dialog.Dialog>
}

pub view PersonEditor(person: Person, all_sites: [Site], on.close) {
  var draft = Draft.of(person.profile)

  <dialog.Dialog aria-label="Edit a person" on.close={on.close()}>
    <h2>{person.profile.name}</h2>
    <form
      edits={edit @draft}
      key={person.id}
      on.submit={
        await Server.people.update(person.id, form)
        on.close()
      }
    >
      <Field label="Name" value={edit @draft.name} required autofocus/>
      <label>
        "Works at"
        <select value={edit @draft.site_id}><WorkplaceOptions all_sites={all_sites}/></select>
      </label>
      <p class="muted">
        "If they're down to witness at their new site, those places will open up."
      </p>
      <footer>
        <button type="button" on.click={on.close()}>"Cancel"</button>
        <button class="primary">"Save"</button>
      </footer>
    </form>
  </dialog.Dialog>
}

// "No site" comes first, so that someone whose site is overlooked can't witness at all.
view WorkplaceOptions(all_sites: [Site]) {
  <option value="">"No site (can't be a witness)"</option>
  for site in all_sites { <option value={site.id}>{site.details.name}</option> }
}
