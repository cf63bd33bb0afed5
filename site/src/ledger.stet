// The table of openings, with a heading for each trip.
import icons { Icon }
import locale
import extra/data_table
import ../../share/terms { Place }
import ../../src/entries { Entry }
import ../../src/places
import ../../src/roster { Trip }
import ./call_off_button { CallOffButton }
import ./open_button { OpenButton }
import ./place_cell { PlaceCell }
import ./wording { day_label }

pub view Ledger(trips: [Trip], empty: Str) {
  // Nothing is sortable, since another order would scatter a trip's openings.
  live columns = [
    data_table.column("unit", "Time and unit", sortable: false, cell_class: "wrap"),
    place_column(:cutter),
    place_column(:recorder),
    place_column(:witness),
    data_table.column("status", "Status", sortable: false, cell_class: "card-top"),
  ]
  live table = data_table.table(
    trips.flat_map(trip => trip.openings),
    entry => entry.id,
    @columns,
    is_paged: false,
  )

  <data_table.Table table={@table} label="Openings" empty={empty} class="ledger">
    view body() {
      for trip in trips key "{trip.day} {trip.site_id}" {
        <TripHeading trip={trip} span={@columns.size}/>
        for entry in trip.openings {
          <data_table.TableRow
            table={@table}
            index={@table.records.find_where(other => other.id == entry.id) else 0}
            row={data_table.Row { id: entry.id, label: entry.unit, record: entry }}
            cell={Cell}
            class="opening"
            data-status={entry.status.name}
          />
        }
      }
    }
  </data_table.Table>
}

fn place_column(place: Place) -> data_table.Column {
  data_table.column(place.name, place.title, cell_class: "place", has_data: false)
}

view TripHeading(trip: Trip, span: Int) {
  live going_ahead = trip.openings.count(entry => entry.status is not :called_off)
  live to_witness = trip.openings.filter(entry => could_witness(entry)).map(entry => entry.id)

  <tr class="trip">
    <td colspan={span}>
      <div class="row">
        <h2>"{day_label(trip.day)} · {trip.site_name}"</h2>
        if trip.days_away == 0 { <span class="badge primary">"Today"</span> }
        if trip.days_away == 1 { <span class="badge">"Tomorrow"</span> }
        <span class="trip-size">{@going_ahead.with_noun("opening", "openings")}</span>
        if not trip.address.is_blank() {
          <span class="trip-address"><Icon name={icons.map_pin}/>{trip.address}</span>
        }
        if @to_witness.size > 1 {
          <button class="small end" on.click={await Server.places.witness_all(@to_witness)}>
            <Icon name={icons.car}/>"Witness {@to_witness.size} in one trip"
          </button>
        }
      </div>
    </td>
  </tr>
}

fn could_witness(entry: Entry) -> Bool {
  entry.my_place is none
    and entry.slots.any(slot => slot.place is :witness and slot.refusal is none)
}

view Cell(entry: Entry, field: Text) {
  if entry.slots.first_where(it => it.place.name == field) is some(slot) {
    <PlaceCell entry={entry} slot={slot}/>
  } else if field == "status" {
    <div class="status-cell">
      <StatusBadge entry={entry}/>
      if entry.may_manage { <CallOffButton entry={entry} class="ghost small"/> }
    </div>
  } else {
    <div class="time-and-unit">
      <time>{locale.time(entry.time)}</time>
      <a class="unit" href="/openings/{entry.id}">{entry.unit}</a>
      if not entry.note.is_blank() { <small>{entry.note}</small> }
      if entry.is_mine_to_open { <div><OpenButton entry={entry} class="primary"/></div> }
    </div>
  }
}

pub view StatusBadge(entry: Entry) {
  match entry.status {
    :ready => <span class="badge standing success"><Icon name={icons.check}/>"Ready"</span>
    :needs_crew => <span class="badge standing warning">{shortfall(entry)}</span>
    :called_off => <span class="badge standing stop">
      <Icon name={icons.lock}/>"Leave the lock alone"
    </span>
    :opened => <span class="badge standing primary"><Icon name={icons.lock_open}/>"Opened"</span>
    :missed => <span class="badge standing warning">"Missed"</span>
    :past => <span class="badge standing">"Past"</span>
  }
  if entry.opened_at is some(opened_at) {
    <small class="muted opened-at">"at {locale.time(opened_at)}"</small>
  }
}

fn shortfall(entry: Entry) -> Text {
  empty = entry.slots.filter(slot => slot.holder is none)
  match empty {
    [] => "Needs another witness"
    [only] => "Needs a {only.place.noun}"
    else => "Needs {empty.size} people"
  }
}
