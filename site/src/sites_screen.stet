// The list of sites, which a manager keeps.
import extra/data_table
import ../../src/account
import ../../src/sites { Site }
import ./layout { Shell }
import ./site_forms { NewSiteDialog, SiteEditor, zone_label }

view SitesScreen() at "/sites" in Shell {
  live me = await Server.account.me()
  live all_sites = await Server.sites.list()
  live columns = [
    data_table.column("details.name", "Site"),
    data_table.column("details.address", "Street address", cell_class: "wrap"),
    data_table.column("details.time_zone", "Clock"),
    data_table.actions_column("Actions", width: 80),
  ]
  live table = data_table.table(@all_sites, site => site.id, @columns, is_paged: false)
  var is_adding = false
  var edited_id = ""

  <title>"Sites"</title>
  <header>
    <hgroup>
      <h1>"Sites"</h1>
      <p>"An opening's time is on its own site's clock."</p>
    </hgroup>
    if @me.is_manager {
      <button class="primary" on.click={@is_adding = true}>"Add a site"</button>
    }
  </header>
  <data_table.Table table={@table} label="The district's sites" empty="There are no sites yet.">
    view cell(site, field) {
      match field {
        "actions" => if @me.is_manager {
          <button
            class="small"
            aria-label="Edit {site.details.name}"
            on.click={@edited_id = site.id}
          >
            "Edit"
          </button>
        }
        "details.time_zone" => "{zone_label(site.details.time_zone else "")}"
        else => "{@table.cell_text(site, field)}"
      }
    }
  </data_table.Table>
  if @is_adding { <NewSiteDialog on.close={@is_adding = false}/> }
  if @all_sites.first_where(site => site.id == @edited_id) is some(edited) {
    <SiteEditor site={edited} on.close={@edited_id = ""}/>
  }
}
