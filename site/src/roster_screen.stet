// The first screen, which has every opening from today on.
import icons { Icon }
import ../../src/account
import ../../src/records
import ../../src/roster
import ../../src/sites
import ./clashes { Clashes }
import ./filters { Filters, Show }
import ./layout { Shell }
import ./ledger { Ledger }
import ./post_dialog { PostDialog }
import ./reminders { Reminders }
import ./warnings { UnconfirmedCrews }

view RosterScreen(edit show: Show = :everything, edit site: Text = "") at "/" in Shell {
  live me = await Server.account.me()
  live all_sites = await Server.sites.list()
  live trips = await Server.roster.upcoming()
  live my_reminders = await Server.records.my_reminders()
  live listed = @trips.flat_map(trip => trip.openings)
  live at_site = @trips.filter(trip => @site.is_empty() or trip.site_id == @site)
  live shown = @at_site.filter(trip => trip.openings.any(entry => @show.includes(entry)))
  live going_ahead = @listed.count(entry => entry.is_on)
  live ready = @listed.count(entry => entry.status is :ready)
  var is_posting = false

  <title>"Roster"</title>
  <header>
    <hgroup>
      <h1>"Roster"</h1>
      if @going_ahead > 0 {
        <p>"{@ready} of {@going_ahead.with_noun("opening", "openings")} ready"</p>
      }
    </hgroup>
    if @me.is_manager and not @all_sites.is_empty() {
      <button class="primary" on.click={@is_posting = true}>
        <Icon name={icons.plus}/>"Post an opening"
      </button>
    }
  </header>
  if @me.is_manager { <UnconfirmedCrews listed={@listed}/> }
  <Reminders waiting={@my_reminders}/>
  if @me.is_manager and @all_sites.is_empty() {
    <FirstSteps/>
  } else if @trips.is_empty() {
    <p class="empty">"No openings are coming up."</p>
  } else {
    <Clashes listed={@listed}/>
    <Filters
      listed={@at_site.flat_map(trip => trip.openings)}
      all_sites={@all_sites}
      show={edit @show}
      site_id={edit @site}
    />
    <Ledger trips={@shown} empty="No openings fit that filter."/>
  }
  if @is_posting {
    <PostDialog all_sites={@all_sites} on.close={@is_posting = false}/>
  }
}

view FirstSteps() {
  <div class="card stack short-form">
    <h2>"Set up your district"</h2>
    <ol>
      <li><a href="/sites">"Add your sites"</a>". A witness has to come from a second one."</li>
      <li><a href="/people">"Invite your staff"</a>", and say where each works."</li>
      <li>"Come back here to post the first opening."</li>
    </ol>
  </div>
}
