import calls { Edit }
import tasks
import test_tabs { css }
import server/scenarios { becomes_true, kill, move_clock, start }
import ../share/terms { Reason }
import ./call_offs
import ./district {
  District, Morning, details, invited, listed, reminded_of, signed_in, signs, site_details,
  sole_winner, writes,
}
import ./history
import ./main { play, play_on_old_data }
import ./people
import ./postings { Details }
import ./roster
import ./sites
import ./unlocking

with scenarios

test "an opened unit is listed from its midnight until it's signed, with whom it's waiting for" {
  play(() => {
    Morning { area, ann, bo, cy, id } = Morning.opened()
    area.manager.send(Server.people.set_disabled(ann.id, true))
    area.set_profile(bo, "Robert", area.north)
    area.set_profile(cy, "cy", area.north)
    move_clock(13h + 59m)
    expect listed(area).is_empty()
    move_clock(1m)
    expect listed(area) == ["A1 1 unwritten Robert"]
    writes(bo, id)
    _ = area.post(area.north, "A1", "2027-03-03")
    expect listed(area) == ["A1 1 unsigned cy"]
    signs(cy, id)
    expect listed(area).is_empty()
  })
}

test "a postponed opening is listed at once, until its unit is posted again for any day" {
  play(() => {
    area = District()
    area.call_off(area.post(area.north, "B2", "2027-03-02", "14:00"), :postponed)
    expect listed(area) == ["B2 2 postponed"]
    _ = area.post(area.north, "b-02", each("2027-03-01", "2027-03-02", "2027-03-03"), "16:00")
    expect listed(area).is_empty()
  })
}

test "a posting that was made earlier doesn't count, even if it was for a later day" {
  play(() => {
    area = District()
    area.call_off(area.post(area.north, "B2", "2027-03-09"), :paid)
    area.call_off(area.post(area.north, "B2", "2027-03-02"), :postponed)
    expect listed(area) == ["B2 2 postponed"]
  })
}

test "a missed opening is listed until that very unit is posted again, and not by mistake" {
  play(() => {
    area = District()
    _ = area.post(area.north, "1-12", "2027-03-01", "11:00")
    _ = area.post(area.north, "A1", "2027-03-01")
    area.call_off(area.post(area.north, "C3", "2027-03-01"), :paid)
    area.call_off(area.post(area.north, "D4", "2027-03-01"), :mistake)
    move_clock(14h + 59m)
    expect listed(area).is_empty()
    move_clock(1m)
    expect listed(area) == ["A1 1 missed", "1-12 1 missed"]
    _ = area.post(area.north, "112", "2027-03-09")
    _ = area.post(area.river, "A1", "2027-03-09")
    expect listed(area) == ["A1 1 missed", "1-12 1 missed"]

    again = area.post(area.north, "A1", "2027-03-03")
    expect listed(area) == ["1-12 1 missed"]
    ending: Reason? = each(some(Reason.mistake), some(Reason.postponed), some(Reason.paid), none)
    if ending is some(reason) { area.call_off(again, reason) } else { move_clock(48h) }
    expect listed(area).join(", ") == match ending {
      some(:mistake) => "A1 1 missed, 1-12 1 missed"
      some(:postponed) => "1-12 1 missed, A1 3 postponed"
      some(:paid) => "1-12 1 missed"
      none => "1-12 1 missed, A1 3 missed"
    }
  })
}

test "a posting that's corrected to a mistake no longer counts as posting its unit again" {
  play(() => {
    area = Morning().area
    move_clock(24h)
    again = area.post(area.north, "A1", "2027-03-03")
    area.call_off(again, :paid)
    expect listed(area).is_empty()
    area.correct(again, :mistake)
    expect listed(area) == ["A1 1 missed"]
    area.correct(again, :postponed)
    expect listed(area) == ["A1 3 postponed"]
  })
}

test "an opening is missed at its own site's midnight" {
  play(() => {
    area = District()
    lake = area.manager.send(Server.sites.add(site_details("Lakeview", "America/Chicago")))
    _ = area.post(lake, "L1", "2027-03-01", "08:00")
    _ = area.post(area.north, "N1", "2027-03-01", "13:00")
    move_clock(20h)
    expect listed(area) == ["N1 1 missed"]
    move_clock(1h)
    expect listed(area) == ["N1 1 missed", "L1 1 missed"]
  })
}

fn dismisses(area: District, id: Str, reason: DismissalReason) {
  area.manager.send(Server.follow_ups.dismiss(id, reason))
}

test "a reason has 1 to 140 characters, and isn't just spaces" {
  expect DismissalReason.of("é".repeat(140)) is not none and DismissalReason.of("x") is not none
  expect DismissalReason.of("x".repeat(141)) is none
  expect DismissalReason.of("") is none and DismissalReason.of("  ") is none
}

test "a manager dismisses a line, which ends its reminder but leaves its record to be written" {
  play(() => {
    Morning { area, bo, cy, id, .. } = Morning.opened()
    missed = area.post(area.north, "E5", "2027-03-01", "11:00")
    expect dismisses(area, id, "Too soon") fails e
      and e.message == "Unit A1 isn't on the list now, so there's nothing to dismiss."
    move_clock(24h)
    expect listed(area) == ["A1 1 unwritten bo", "E5 1 missed"] and reminded_of(bo) == "A1"
    expect bo.client.send(Server.follow_ups.list()) fails e and e.kind is :forbidden
    expect bo.client.send(Server.follow_ups.count()) fails e and e.kind is :forbidden
    expect bo.client.send(Server.follow_ups.dismiss(id, "Not me")) fails e
      and e.message == "Only a manager can dismiss a line."

    dismisses(area, id, "Inventory is on paper")
    dismisses(area, missed, "Tenant paid")
    kill()
    start([])
    expect listed(area).is_empty() and reminded_of(bo) == ""
    sheets = [id, missed].map(it => bo.client.send(Server.history.of_opening(it)))
    expect sheets.map(sheet => copy sheet.lines[0].text) == [
      "District Manager dismissed it from Follow up: Inventory is on paper",
      "District Manager dismissed it from Follow up: Tenant paid",
    ]
    expect sheets[0].entry.status is :opened and sheets[1].entry.status is :missed

    writes(bo, id)
    expect listed(area).is_empty() and reminded_of(cy) == ""
    signs(cy, id)
  })
}

test "a dismissed line stays away, and doesn't bring back an earlier one" {
  play(() => {
    area = District()
    area.call_off(area.post(area.north, "A1"), :postponed)
    second = area.post(area.north, "A1")
    area.call_off(second, :postponed)
    dismisses(area, second, "Tenant paid")
    area.call_off(area.post(area.north, "A1"), :mistake)
    expect listed(area).is_empty()
  })
}

test "a postponed line whose reason is corrected stays until it's posted again or dismissed" {
  play(() => {
    area = District()
    id = area.post(area.north, "A1")
    area.call_off(id, :postponed)
    area.correct(id, each(:paid, :mistake))
    kill()
    start([])
    expect listed(area) == ["A1 2 corrected"]
    area.correct(id, :postponed)
    expect listed(area) == ["A1 2 postponed"]
    area.correct(id, :paid)
    if each(true, false) { dismisses(area, id, "Paid") } else { _ = area.post(area.north, "A1") }
    expect listed(area).is_empty()
    area.correct(id, :postponed)
    expect listed(area).is_empty()
  })
}

test "a postponement that wasn't listed when it was corrected is never listed" {
  play(() => {
    area = District()
    id = area.post(area.north, "A1")
    area.call_off(id, :postponed)
    again = area.post(area.north, "A1", "2027-03-03")
    area.call_off(again, :paid)
    area.correct(id, each(:paid, :mistake))
    area.correct(again, :mistake)
    expect listed(area).is_empty()
  })
}

test "of two managers who dismiss a line at the same time, one gives the reason" {
  set_time_limit(5m)
  play(() => {
    area = District()
    (managers, id) = ([copy area.manager, invited("mia", :manager).0], area.post(area.north, "A1"))
    area.call_off(id, :postponed)
    reasons: List<DismissalReason> = ["Tenant paid", "Tenant left"]
    replies = simulate(only: [], () => {
      tasks.map_index(2, i => managers[i].post_call(Server.follow_ups.dismiss(id, reasons[i])))
    })

    told = area.manager.send(Server.history.of_opening(id)).lines
    expect told.size == 3 and told[0].text.ends_with(reasons[sole_winner(replies)])
  })
}

// ## Through the page

// The last release that couldn't open a unit saved these, in a scene on February 22. They have G7
// on that day, `Morning`'s A1 and its crew, F6 today at 11:00, and H8 at 12:00, which is postponed.
const old_data = embed "old_data/"

test "an older release's openings can be opened, and are never listed otherwise" with test_tabs {
  set_time_limit(2m)
  play_on_old_data(old_data, () => {
    (manager, bo) = (signed_in("manager"), signed_in("bo"))
    (office, rows) = (manager.open_tab("/"), css(".unit, .standing"))
    expect office.texts(rows)
      == ["A1", "Ready", "F6", "Needs 3 people", "H8", "Leave the lock alone"]
    expect manager.send(Server.follow_ups.list()).is_empty()

    today = copy bo.send(Server.roster.upcoming())[0].openings
    move_clock(1h)
    bo.send(Server.unlocking.open(today[0].id))
    is_postponed = each(false, true)
    if is_postponed {
      manager.send(Server.call_offs.call_off(today[1].id, :postponed))
      for change in [
        Edit.of(Reason.postponed, Reason.paid),
        Edit.of(Reason.paid, Reason.postponed),
      ] {
        _ = manager.send(Server.call_offs.correct_reason(today[2].id, change))
        expect manager.send(Server.follow_ups.list()).is_empty()
      }
    }

    move_clock(24h)
    office.visit("/past")
    expect office.texts(rows)[..3] == ["A1", "Opened", "F6"]
    expect office.texts(rows)[3] == if is_postponed { "Leave the lock alone" } else { "Past" }
    office.click("February 2027")
    expect office.texts(rows) == ["G7", "Past"]
    office.visit("/follow-up")
    expect office.texts(css(".unit")) == ["A1 at Northgate"]
    expect office.is_visible("Waiting for bo to write the record")
  })
}

test "the menu counts the lines, and Post again fills in the usual form" with test_tabs {
  set_time_limit(2m)
  play(() => {
    Morning { area, bo, id, .. } = Morning.opened()
    wanted = Details { ..details(area.river, "1-12", "2027-03-01", "11:00"), note: "Disc lock" }
    _ = area.manager.send(Server.postings.post(wanted))
    (office, menu) = (area.manager.open_tab("/follow-up"), css("nav a"))
    expect office.is_visible("There's nothing to follow up.")
      and office.texts(menu)[2] == "Follow up"
    area.call_off(area.post(area.north, "B2", "2027-03-09"), :postponed)
    expect becomes_true(15s, () => office.is_visible("Follow up 1"))
    expect bo.client.open_tab("/").texts(menu) == ["Roster", "Past", "Sites"]

    move_clock(24h)
    office.visit("/sites")
    office.reload()
    office.click("Follow up 3")
    expect office.texts(css("tbody td:not(:last-child), tbody button")) == [
      "A1 at Northgate", "Mon, Mar 1 at 10:00 AM", "Waiting for bo to write the record", "Dismiss",
      "1-12 at Riverside", "Mon, Mar 1 at 11:00 AM", "Missed", "Post again", "Dismiss",
      "B2 at Northgate", "Tue, Mar 9 at 10:00 AM", "Postponed", "Post again", "Dismiss",
    ]
    writes(bo, id)
    expect becomes_true(15s, () => office.is_visible("Waiting for cy to sign the record"))

    office.click("Post again 1-12 at Riverside")
    labels = ["Site", "Unit", "Note for the crew (optional)", "Day"]
    expect labels.map(it => office.value(it)) == [area.river, "1-12", "Disc lock", ""]
    office.type("Day", "2027-03-03")
    office.type("Time at the site", "10:00")
    office.click("Post")
    expect labels.map(it => office.value(it)) == [area.river, "", "", "2027-03-03"]
    office.click("Close")
    expect office.texts(css(".unit")) == ["A1 at Northgate", "B2 at Northgate"]
    expect office.texts(menu) == ["Roster", "Past", "Follow up 2", "Sites", "People"]
    office.click("Roster")
    expect office.texts(css(".trip h2, .time-and-unit > *"))[..4]
      == ["Wed, Mar 3 · Riverside", "10:00 AM", "1-12", "Disc lock"]
  })
}

test "a line that's no longer postponed says why, and doesn't offer Post again" with test_tabs {
  set_time_limit(2m)
  play(() => {
    area = District()
    for (unit, reason) in [("A1", Reason.paid), ("B2", Reason.mistake)] {
      id = area.post(area.north, unit)
      area.call_off(id, :postponed)
      area.correct(id, reason)
    }

    expect area.manager.open_tab("/follow-up").texts(css("tbody td:not(:last-child), tbody button"))
      == [
        "A1 at Northgate",
        "Tue, Mar 2 at 10:00 AM",
        "No longer postponed. The tenant has paid.",
        "Dismiss",
        "B2 at Northgate",
        "Tue, Mar 2 at 10:00 AM",
        "No longer postponed. It was posted by mistake.",
        "Dismiss",
      ]
  })
}

test "a dismissal that's refused says why, and keeps the reason" with test_tabs {
  set_time_limit(2m)
  play(() => {
    area = District()
    for unit in ["A1", "E5"] { area.call_off(area.post(area.north, unit), :postponed) }
    office = area.manager.open_tab("/follow-up")
    office.click("Dismiss E5 at Northgate")
    office.type("Reason", "  ")
    office.click("Dismiss it")
    expect office.is_visible("Enter a reason of up to 140 characters.")
    office.type("Reason", "Tenant paid")
    office.click("Dismiss it")
    expect office.texts(css(".unit")) == ["A1 at Northgate"]

    office.click("Dismiss A1 at Northgate")
    office.type("Reason", "Tenant left")
    _ = area.post(area.north, "A1")
    expect becomes_true(15s, () => office.count(css(".unit")) == 0)
    office.click("Dismiss it")
    expect office.is_visible("Unit A1 isn't on the list now, so there's nothing to dismiss.")
    expect office.value("Reason") == "Tenant left"
  })
}

test "a manager who is demoted keeps the roster, and loses the link" with test_tabs {
  play(() => {
    (area, (mia, mia_id)) = (District(), invited("mia", :manager))
    tab = mia.open_tab("/")
    area.manager.send(Server.people.set_role(mia_id, :employee))
    expect becomes_true(15s, () => tab.texts(css("nav a")) == ["Roster", "Past", "Sites"])
    expect tab.is_visible("No openings are coming up.")
  })
}
