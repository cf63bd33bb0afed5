// The manager's list of openings to follow up. For anyone else the query is refused, and they get
// the error page.
import extra/data_table
import widgets/dialog
import ../../src/follow_ups { Line }
import ../../src/sites
import ./layout { Field, Shell }
import ./post_dialog { PostDialog }
import ./wording { unit_label, unit_label_phrase, when_label }

view FollowUpScreen() at "/follow-up" in Shell {
  live lines = await Server.follow_ups.list()
  live all_sites = await Server.sites.list()
  live columns = [
    data_table.column("unit", "Unit", sortable: false, cell_class: "wrap"),
    data_table.column("day", "Set for", sortable: false),
    data_table.column("cause", "Status", sortable: false, cell_class: "wrap"),
    data_table.column("next", "Next step", has_data: false),
  ]
  live table = data_table.table(@lines, line => line.id, @columns, is_paged: false)

  // These hold the lines themselves, so that a form stays when its line leaves the list.
  var reposted: Line? = none
  var dismissed: Line? = none

  <title>"Follow up"</title>
  <hgroup>
    <h1>"Follow up"</h1>
    <p>"Openings that didn't happen, and records that aren't signed yet."</p>
  </hgroup>
  <data_table.Table
    table={@table}
    label="Openings to follow up"
    empty="There's nothing to follow up."
  >
    view cell(line, field) {
      match field {
        "unit" => <a class="unit" href="/openings/{line.id}">{unit_label(line)}</a>
        "day" => "{when_label(line.day, line.time)}"
        "cause" => "{cause_label(line)}"
        else => <div class="row">
          if line.cause is :missed | :postponed {
            <button
              class="small"
              aria-label="Post again {unit_label(line)}"
              on.click={@reposted = line}
            >
              "Post again"
            </button>
          }
          <button
            class="small"
            aria-label="Dismiss {unit_label(line)}"
            on.click={@dismissed = line}
          >
            "Dismiss"
          </button>
        </div>
      }
    }
  </data_table.Table>
  if @reposted is some(line) {
    <PostDialog
      all_sites={@all_sites}
      site_id={line.site_id}
      unit={line.unit}
      note={line.note}
      on.close={@reposted = none}
    />
  }
  if @dismissed is some(line) {
    <DismissDialog line={line} on.close={@dismissed = none}/>
  }
}

view DismissDialog(line: Line, on.close) {
  <dialog.Dialog aria-label="Dismiss this line?" on.close={on.close()}>
    <h2>"Dismiss {unit_label_phrase(line)}?"</h2>
    <form
      on.submit={
        await Server.follow_ups.dismiss(line.id, form)
        on.close()
      }
    >
      <p>"It leaves this list for good. All staff can read your reason in its history."</p>
      <Field label="Reason" name="reason" required autocomplete="off" autofocus/>
      <footer>
        <button type="button" on.click={on.close()}>"Keep it listed"</button>
        <button class="primary">"Dismiss it"</button>
      </footer>
    </form>
  </dialog.Dialog>
}

fn cause_label(line: Line) -> Text {
  match line.cause {
    :missed => "Missed"
    :postponed => "Postponed"
    :corrected => "No longer postponed. {line.called_off?.sentence else ""}"
    :unwritten => "Waiting for {line.waiting_for else ""} to write the record"
    :unsigned => "Waiting for {line.waiting_for else ""} to sign the record"
  }
}
