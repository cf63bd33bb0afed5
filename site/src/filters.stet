// Narrowing the roster. A filter keeps or drops a whole trip, so the rest of a drive is never
// hidden.
import ../../src/entries { Entry }
import ../../src/sites { Site }

pub table Show | label: Str {
  everything   | "All"
  short        | "Need people"
  open_to_me   | "Open to me"
  mine         | "Mine"
}

pub fn Show.includes(self, entry: Entry) -> Bool {
  match self {
    :everything => true
    :short => entry.status is :needs_crew
    :open_to_me => entry.my_place is none and entry.slots.any(slot => slot.refusal is none)
    :mine => entry.my_place is not none
  }
}

// Each count is of the openings in `listed` that are still on.
pub view Filters(listed: [Entry], all_sites: [Site], edit show: Show, edit site_id: Text) {
  <div class="row filters">
    <div class="segmented" role="group" aria-label="Which trips to show">
      for choice in Show.all {
        count = listed.count(entry => entry.is_on and choice.includes(entry))
        <button aria-pressed={choice == @show} on.click={@show = choice}>
          "{choice.label} " <span class="muted number">{count}</span>
        </button>
      }
    </div>
    <select aria-label="Show one site" value={edit @site_id}>
      <option value="">"Every site"</option>
      for site in all_sites { <option value={site.id}>{site.details.name}</option> }
    </select>
  </div>
}
