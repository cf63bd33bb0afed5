import tasks
import test_tabs { css }
import server/scenarios {
  Checkpoint, anonymous, becomes_true, checkpoint, kill, move_clock, start, wait,
}
import ./district { District, Morning, hired, invited, listed, sole_winner, warned_of }
import ./history
import ./main { play }

with scenarios

// An opening's history, newest first.
fn told(area: District, id: Str) -> List<Text> {
  area.manager.send(Server.history.of_opening(id)).lines.map(line => "{line.when}: {line.text}")
}

fn mail_counts(since: Checkpoint) -> List<Int> {
  ["ann", "bo", "cy"].map(name => since.outgoing_calls("MAIL {name}@example.com").size)
}

fn all_confirm(scene: Morning) {
  for worker in [scene.ann, scene.bo, scene.cy] { worker.confirm(scene.id) }
}

test "a corrected reason reaches the crew and Follow up, with no new mail or confirming"
    with test_tabs {
  set_time_limit(2m)
  play(() => {
    Morning { area, ann, bo, cy, id } = Morning()
    since = checkpoint()
    area.call_off(id, :paid)
    wait(30s)
    expect mail_counts(since) == [1, 1, 1]
    ann.confirm(id)
    expect listed(area).is_empty()

    move_clock(10m)
    area.correct(id, :postponed)
    if each(false, true) {
      kill()
      start([])
    }

    wait(2m)
    for worker in [ann, bo, cy] {
      tab = worker.client.open_tab("/")
      expect tab.texts(css(".stop-sign h2, .stop-sign p")) == [
        "Leave the lock alone: unit A1 at Northgate",
        "The opening on Mon, Mar 1 at 10:00 AM is called off. It has been postponed.",
      ]
      expect tab.is_visible("I won't open A1 at Northgate") == (worker.id != ann.id)
    }

    expect mail_counts(since) == [1, 1, 1]
    expect listed(area) == ["A1 1 postponed"]
    expect told(area, id)[..3] == [
      "Mar 1, 9:10 AM: District Manager corrected the reason. It has been postponed.",
      "Mar 1, 9:00 AM: ann will leave the lock alone.",
      "Mar 1, 9:00 AM: District Manager called it off. The tenant has paid.",
    ]
  })
}

test "only a manager corrects a reason, and each change of it is one line in the history" {
  play(() => {
    Morning { area, ann, id, .. } = Morning()
    area.call_off(id, :paid)
    earlier = told(area, id)
    correcting = Server.call_offs.correct_reason(id, Edit.of(:paid, each(:paid, :mistake)))
    expect ann.client.send(correcting) fails e
      and e.message == "Only a manager can correct the reason for a call-off."
    expect anonymous().send(correcting) fails e and e.kind is :signed_out

    for reason in [Reason.paid, Reason.mistake, Reason.paid] {
      area.correct(id, reason)
      expect area.entry(id).called_off == reason and area.entry(id).status is :called_off
      expect area.crew(id) == ["ann", "bo", "cy"]
    }

    expect told(area, id)[2..] == earlier
    expect told(area, id)[..2] == [
      "Mar 1, 9:00 AM: District Manager corrected the reason. The tenant has paid.",
      "Mar 1, 9:00 AM: District Manager corrected the reason. It was posted by mistake.",
    ]
  })
}

fn expect_no_correction(area: District, id: Str, unit: Str) {
  tab = area.manager.open_tab("/openings/{id}")
  expect tab.is_visible("Unit {unit} at Northgate") and not tab.is_visible("Correct the reason")
  earlier = told(area, id)
  expect area.manager.send(Server.call_offs.correct_reason(id, Edit.of(:paid, :postponed))) fails e
    and e.message == "This opening of unit {unit} isn't called off, so it has no reason to correct."
  expect told(area, id) == earlier
}

test "an opening that's on, opened or missed has no reason to correct" with test_tabs {
  set_time_limit(2m)
  play(() => {
    Morning { area, bo, id, .. } = Morning()
    missed = area.post(area.north, "B2", "2027-03-01", "11:00")
    move_clock(30m)
    expect_no_correction(area, id, "A1")
    move_clock(35m)
    bo.open(id)
    expect_no_correction(area, id, "A1")
    move_clock(24h)
    expect_no_correction(area, missed, "B2")
  })
}

test "the latest reason decides whether the unit's new crew are still warned" with test_tabs {
  set_time_limit(2m)
  play(() => {
    scene = Morning()
    Morning { area, ann, bo, cy, id } = scene
    area.call_off(id, :paid)
    all_confirm(scene)
    later = area.post(area.north, "A1", "2027-03-01", "16:00")
    ann.sign_up(later, :cutter)
    expect warned_of(ann) == ["A1"] and listed(area).is_empty()

    office = area.manager.open_tab("/openings/{id}")
    for reason in [Reason.postponed, Reason.mistake] {
      office.click("Correct the reason")
      expect office.texts(css(".still-on")) == [
        "Unit A1 has an opening today at 4:00 PM, which is still on. Correcting this reason won't call that one off.",
      ]
      office.type("Reason", reason.sentence)
      office.click("Save")
      expect warned_of(ann).is_empty()
      expect warned_of(bo) == ["A1"] and warned_of(cy) == ["A1"]
      expect area.entry(later).is_on and area.crew(later) == ["ann", "", ""]
      expect listed(area).is_empty()
    }

    bo.sign_up(later, :recorder)
    cy.sign_up(later, :witness)
    move_clock(7h)
    bo.open(later)
    expect warned_of(ann).is_empty()
    area.correct(id, :paid)
    expect warned_of(ann) == ["A1"] and listed(area).is_empty()
  })
}

test "of two managers who correct a reason at the same time, one is refused" {
  set_time_limit(5m)
  play(() => {
    area = District()
    (managers, id) = ([copy area.manager, invited("mia", :manager).0], area.post(area.north, "A1"))
    area.call_off(id, :paid)
    reasons = [Reason.postponed, Reason.mistake]
    replies = simulate(only: [], () => {
      tasks.map_index(
        2,
        i => managers[i].post_call(Server.call_offs.correct_reason(id, Edit.of(:paid, reasons[i]))),
      )
    })

    winner = sole_winner(replies)
    expect replies[1 - winner].contains("this has changed since you saw it")
    expect area.entry(id).called_off == reasons[winner] and told(area, id).size == 3
    expect told(area, id)[0].ends_with(
      "{["District Manager", "mia"][winner]} corrected the reason. {reasons[winner].sentence}"
    )
  })
}

test "the form is a manager's, starts on the present reason, and fits a phone" with test_tabs {
  set_time_limit(2m)
  play(() => {
    Morning { area, ann, id, .. } = Morning()
    area.call_off(id, :paid)
    yard = ann.client.open_tab("/openings/{id}")
    expect yard.is_visible("Unit A1 at Northgate") and not yard.is_visible("Correct the reason")

    (phone, earlier) = (area.manager.open_tab("/openings/{id}"), told(area, id))
    phone.resize(360, 700)
    button = phone.bounding_box("Correct the reason")
    expect 0.0 <= button.x and button.x + button.width <= 360.0
    var present = Reason.paid
    for reason in [Reason.paid, Reason.mistake, Reason.paid] {
      phone.click("Correct the reason")
      expect phone.value("Reason") == present.name and not phone.is_visible(css(".still-on"))
      expect phone.texts(css("dialog option"))
        == ["The tenant has paid.", "It has been postponed.", "It was posted by mistake."]
      phone.type("Reason", reason.sentence)
      phone.click("Save")
      expect not phone.is_visible("Save") and phone.has_text(css(".stop-sign p"), reason.sentence)
      expect becomes_true(15s, () => yard.has_text(css(".stop-sign p"), reason.sentence))
      present = reason
    }

    expect told(area, id)[2..] == earlier
    expect phone.texts(css(".history div"))[..3] == [
      "District Manager corrected the reason. The tenant has paid.",
      "District Manager corrected the reason. It was posted by mistake.",
      "District Manager called it off. The tenant has paid.",
    ]
  })
}

test "a choice that wasn't saved doesn't come back in place of the present reason" with test_tabs {
  set_time_limit(2m)
  play(() => {
    area = District()
    id = area.post(area.north, "A1")
    area.call_off(id, :postponed)
    office = area.manager.open_tab("/openings/{id}")
    office.click("Correct the reason")
    office.type("Reason", "It was posted by mistake.")
    match each(0..3) {
      0 => office.click("Cancel")
      1 => office.press("escape")
      else => office.reload()
    }

    office.click("Correct the reason")
    expect office.value("Reason") == "postponed" and told(area, id).size == 2
  })
}

test "days later, a reason is corrected from the past ledger, and the unit is posted again"
    with test_tabs {
  set_time_limit(2m)
  play(() => {
    scene = Morning()
    Morning { area, ann, bo, cy, id } = scene
    area.call_off(id, :mistake)
    all_confirm(scene)
    wait(30s)
    move_clock(72h)
    (since, office) = (checkpoint(), area.manager.open_tab("/past"))
    office.click("A1")
    office.click("Correct the reason")
    office.type("Reason", "It has been postponed.")
    office.click("Save")
    wait(2m)
    for worker in [ann, bo, cy] { expect warned_of(worker).is_empty() }
    expect mail_counts(since) == [0, 0, 0] and listed(area) == ["A1 1 postponed"]

    office.click("Follow up 1")
    office.click("Post again A1 at Northgate")
    office.type("Day", "2027-03-05")
    office.type("Time at the site", "10:00")
    office.click("Post")
    office.click("Close")
    expect office.is_visible("There's nothing to follow up.")
    office.visit("/openings/{id}")
    office.click("Correct the reason")
    expect office.has_text(css(".still-on"), "Unit A1 has an opening on Fri, Mar 5 at 10:00 AM")
  })
}

test "a form that was left open doesn't undo another manager's correction" with test_tabs {
  set_time_limit(2m)
  play(() => {
    area = District()
    id = area.post(area.north, "A1")
    area.call_off(id, :paid)
    office = invited("mia", :manager).0.open_tab("/openings/{id}")
    office.click("Correct the reason")
    area.correct(id, :postponed)
    if each(true, false) {
      expect becomes_true(15s, () => office.value("Reason") == "postponed")
    }

    office.click("Save")
    expect area.entry(id).called_off is some(:postponed) and told(area, id).size == 3
  })
}

const call_it_off_first =
  "Unit A1 has an opening on Mon, Mar 1 at 4:00 PM, which is still on. Call that one off first."

test "a reason isn't corrected to paid until the unit's new opening is called off" with test_tabs {
  set_time_limit(2m)
  play(() => {
    Morning { area, id, .. } = Morning()
    area.call_off(id, :postponed)
    later = area.post(area.north, "A1", "2027-03-01", "16:00")
    others = [hired("di", area.north), hired("ed", area.north), hired("fay", area.river)]
    for i, place in Place.all { others[i].sign_up(later, place) }

    (office, earlier) = (area.manager.open_tab("/openings/{id}"), told(area, id))
    office.click("Correct the reason")
    office.type("Reason", "The tenant has paid.")
    office.click("Save")
    expect area.entry(id).called_off is some(:postponed) and told(area, id) == earlier
    expect office.is_visible(call_it_off_first) and area.entry(later).status is :ready

    office.type("Reason", "It was posted by mistake.")
    office.click("Save")
    expect area.entry(id).called_off is some(:mistake)
    area.call_off(later, :paid)
    for worker in others { expect warned_of(worker) == ["A1"] }
    area.correct(id, :paid)
  })
}

test "a reason that's paid already can be saved, and can be paid again once the new opening ends" {
  play(() => {
    scene = Morning()
    Morning { area, bo, id, .. } = scene
    area.call_off(id, :paid)
    (later, earlier) = (scene.crewed("A1", "2027-03-01", "16:00"), told(area, id))
    area.correct(id, :paid)
    expect told(area, id) == earlier

    area.correct(id, :postponed)
    move_clock(14h + 59m)
    expect area.correct(id, :paid) fails e and e.message == call_it_off_first
    if each(false, true) { bo.open(later) } else { move_clock(1m) }
    area.correct(id, :paid)
  })
}
