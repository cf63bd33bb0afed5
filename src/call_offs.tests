import tasks
import test_tabs { css }
import server/scenarios {
  Checkpoint, anonymous, becomes_true, checkpoint, kill, move_clock, start, wait,
}
import ./district {
  District, Morning, Team, Worker, details, hired, invited, listed, site_details, sole_winner,
  warned_of,
}
import ./history
import ./main { play }
import ./places
import ./postings
import ./sites

with scenarios

test "only the manager calls off an opening, and only its crew confirm" {
  play(() => {
    area = District()
    (ann, bo, id) = (hired("ann", area.north), hired("bo", area.north), area.post(area.north, "A1"))
    ann.sign_up(id, :cutter)
    calling_off = Server.call_offs.call_off(id, :paid)
    expect ann.client.send(calling_off) fails e
      and e.message == "Only a manager can call off an opening."
    expect anonymous().send(calling_off) fails e and e.kind is :signed_out
    expect ann.confirm(id) fails e and e.kind is :forbidden
    area.manager.send(calling_off)
    expect bo.confirm(id) fails e and e.kind is :forbidden
    expect warned_of(ann) == ["A1"] and warned_of(bo).is_empty()
  })
}

test "a called-off opening accepts nobody, even after a restart, but its unit can be posted again" {
  play(() => {
    area = District()
    (ann, bo, id) = (hired("ann", area.north), hired("bo", area.river), area.post(area.north, "A1"))
    ann.sign_up(id, :cutter)
    area.call_off(id, :postponed)
    kill()
    start([])
    refusal = "Unit A1 has been called off. Leave the lock alone."
    expect bo.sign_up(id, :witness) fails e and e.message == refusal
    expect ann.sign_up(id, :recorder) fails e and e.message == refusal
    expect ann.client.send(Server.places.vacate(id, :cutter, ann.id)) fails e
      and e.message == refusal
    expect area.crew(id) == ["ann", "", ""]
    expect area.crew(area.post(area.north, "A1", "2027-03-09")) == ["", "", ""]
  })
}

test "someone who signs up just as it's called off is either refused or warned" {
  set_time_limit(5m)
  play(() => {
    area = District()
    (ann, id) = (hired("ann", area.north), area.post(area.north, "A1"))
    senders = [copy ann.client, copy area.manager]
    sent = [Server.places.sign_up(id, :cutter), Server.call_offs.call_off(id, :paid)]
    simulate(only: [], () => {
      replies = tasks.map_index(2, i => senders[i].post_call(sent[i]))
      expect replies[1].status() == 200
      expect (replies[0].status() == 200) == (warned_of(ann) == ["A1"])
    })
  })
}

test "a warning stays until it's confirmed, and comes back for the day itself" {
  play(() => {
    area = District()
    (ann, bo) = (hired("ann", area.north), hired("bo", area.river))
    id = area.post(area.north, "A1", "2027-03-03")
    ann.sign_up(id, :recorder)
    bo.sign_up(id, :witness)
    area.call_off(id, :paid)
    ann.confirm(id)
    move_clock(24h)
    expect warned_of(ann).is_empty()
    move_clock(1h)
    expect warned_of(ann) == ["A1"]
    move_clock(38h)
    expect warned_of(ann).is_empty() and warned_of(bo) == ["A1"]
  })
}

test "confirming twice is recorded once, and leaves another warning up" {
  play(() => {
    area = District()
    ann = hired("ann", area.north)
    ids = ["A1", "A2", "A3"].map(unit => area.post(area.north, unit, "2027-03-09"))
    for id in ids { ann.sign_up(id, :cutter) }
    for id in ids[..2] { area.call_off(id, :paid) }
    for _ in 0..2 { ann.confirm(ids[0]) }
    expect warned_of(ann) == ["A2"]
    lines = ann.client.send(Server.history.of_opening(ids[0])).lines
    expect lines.count(line => line.text == "ann will leave the lock alone.") == 1
  })
}

test "unconfirmed warnings come first, then confirmed ones, and last those whose day is over" {
  play(() => {
    scene = Morning()
    Morning { area, ann, id, .. } = scene
    tuesday = scene.crewed("B2", "2027-03-02", "08:00")
    friday = scene.crewed("C3", "2027-03-05", "10:00")
    wednesday = scene.crewed("D4", "2027-03-03", "10:00")
    for paid in [id, tuesday, friday, wednesday] { area.call_off(paid, :paid) }
    ann.confirm(tuesday)
    expect warned_of(ann) == ["A1", "D4", "C3", "B2"]
    move_clock(22h)
    expect warned_of(ann) == ["D4", "C3", "B2", "A1"]
  })
}

test "a warning is on each of the screens that staff have" with test_tabs {
  set_time_limit(2m)
  play(() => {
    area = District()
    (ann, paid, other) =
      (hired("ann", area.north), area.post(area.north, "A1"), area.post(area.north, "A2"))
    ann.sign_up(paid, :recorder)
    area.call_off(paid, :paid)
    tab = ann.client.open_tab("/")
    paths: List<Text> = ["/", "/past", "/sites", "/account", "/openings/{other}"]
    mistaken: List<Text> = [
      "/people", "/follow-up", "/openings/unknown", "/openings", "/rota", "/past/2027/03",
    ]
    for path in paths + mistaken {
      tab.visit(path)
      expect tab.texts(css(".stop-sign h2")) == ["Leave the lock alone: unit A1 at Northgate"]
    }
  })
}

type Segment = openings | past | people | sites | account | unknown

test "no address hides a warning" (segments: List<Segment>) with test_tabs {
  set_time_limit(2m)
  play(() => {
    area = District()
    (ann, id) = (hired("ann", area.north), area.post(area.north, "A1"))
    ann.sign_up(id, :cutter)
    tab = ann.client.open_tab("/" + segments.map(segment => segment.name).join("/"))
    area.call_off(id, :paid)
    expect becomes_true(15s, () => tab.is_visible("Leave the lock alone: unit A1 at Northgate"))
  })
}

test "the tenant pays that morning, the crew are told, and the manager sees who has confirmed"
    with test_tabs {
  set_time_limit(2m)
  play(() => {
    Team { area, ann, bo, cy } = Team()
    id = area.post(area.north, "A1", "2027-03-01")
    ann.sign_up(id, :cutter)
    bo.sign_up(id, :recorder)
    (office, yard) = (area.manager.open_tab("/"), ann.client.open_tab("/sites"))
    office.click("Call off A1 at Northgate")
    cy.sign_up(id, :witness)
    office.click("Call it off")
    expect office.texts(css(".standing, .trip-size")) == ["0 openings", "Leave the lock alone"]

    instruction: List<Text> = [
      "Leave the lock alone: unit A1 at Northgate",
      "The opening on Mon, Mar 1 at 10:00 AM is called off. The tenant has paid.",
    ]
    sign = css(".stop-sign h2, .stop-sign p")
    expect becomes_true(15s, () => yard.texts(sign) == instruction)
    expect yard.title() == "Leave the lock alone"
    expect office.has_text(css(".to-phone"), "no word yet from ann, bo, and cy.")

    yard.click("I won't open A1 at Northgate")
    expect becomes_true(15s, () => office.has_text(css(".to-phone"), "no word yet from bo and cy."))
    for tab in [yard, office] {
      tab.visit("/openings/{id}")
      expect tab.texts(sign) == instruction
    }

    expect yard.count(css("main button")) == 0
    expect office.texts(css("main button")) == ["Correct the reason"]
  })
}

test "a warning says if its unit has been posted again" with test_tabs {
  play(() => {
    area = District()
    (ann, id) = (hired("ann", area.north), area.post(area.north, "A1"))
    ann.sign_up(id, :cutter)
    area.call_off(id, :postponed)
    _ = area.post(area.north, "A1", at: "14:00")
    expect ann.client.open_tab("/").texts(css(".stop-sign p")) == [
      "The opening on Tue, Mar 2 at 10:00 AM is called off. It has been postponed.",
      "The unit has a new opening, with its own crew, on Tue, Mar 2 at 2:00 PM.",
    ]
  })
}

test "a phone with no signal says not to trust it, and then catches up" with test_tabs {
  set_time_limit(2m)
  play(() => {
    area = District()
    (ann, id) = (hired("ann", area.north), area.post(area.north, "A1"))
    ann.sign_up(id, :cutter)
    phone = ann.client.open_tab("/")
    phone.set_network(:offline)
    area.call_off(id, :paid)
    expect becomes_true(1m, () => phone.is_visible(css(".out-of-touch")))
    phone.set_network(:ok)
    expect becomes_true(
      1m,
      () => phone.is_visible(css(".stop-sign")) and not phone.is_visible(css(".out-of-touch")),
    )
  })
}

test "on a phone, a new call-off isn't hidden under those that are confirmed or past"
    with test_tabs {
  set_time_limit(2m)
  play(() => {
    area = District()
    (ann, id) = (hired("ann", area.north), area.post(area.north, "A1"))
    ann.sign_up(id, :cutter)
    are_past = each(false, true)
    for unit in ["B1", "B2", "B3", "B4"] {
      earlier = area.post(area.north, unit, "2027-03-01")
      ann.sign_up(earlier, :cutter)
      area.call_off(earlier, :paid)
      if not are_past { ann.confirm(earlier) }
    }

    if are_past { move_clock(24h) }
    phone = ann.client.open_tab("/")
    phone.resize(390, 700)
    area.call_off(id, :paid)
    expect becomes_true(15s, () => phone.count(css(".stop-sign")) == 5)

    // The warnings scroll inside a box of their own.
    box = phone.bounding_box(css(".warnings"))
    button = phone.bounding_box("I won't open A1 at Northgate")
    expect 0.0 <= box.y <= button.y and button.y + button.height <= box.y + box.height <= 700.0
  })
}

test "a manager whose screen is behind isn't told that a reposted unit is safe" {
  play(() => {
    area = District()
    (deputy, id) = (invited("mia", :manager).0, area.post(area.north, "A1"))
    deputy.send(Server.call_offs.call_off(id, :postponed))
    _ = deputy.send(Server.postings.post(details(area.north, "A1", at: "14:00")))
    expect area.call_off(id, :paid) fails e
      and e.message
        == "Unit A1 has been posted again, and is still on. Call off its new opening. It's set for Tue, Mar 2 at 2:00 PM."
  })
}

type Fate = on | called_off | past

test "a repeated call-off says truly whether its unit is still on" {
  set_time_limit(2m)
  play(() => {
    area = District()
    id = area.post(area.north, "A1")
    area.call_off(id, each(:paid, :postponed, :mistake))

    (site_id, unit) = (each(area.north, area.river), each("A1", "#a 1", "A2"))
    next_id = area.post(site_id, unit, "2027-03-04")
    fate = each(Fate.on, Fate.called_off, Fate.past)
    if fate is :called_off { area.call_off(next_id, :paid) }
    move_clock(if fate is :past { 96h } else { 48h })

    is_on = site_id == area.north and unit != "A2" and fate is :on
    expect area.call_off(id, :paid) fails e
      and e.message.contains("is still on") == is_on
      and e.message.contains("has been called off") != is_on
  })
}

test "a call-off isn't dropped when the last place is taken while the manager is being asked"
    with test_tabs {
  play(() => {
    Team { area, ann, bo, cy } = Team()
    id = area.post(area.north, "A1")
    ann.sign_up(id, :cutter)
    bo.sign_up(id, :recorder)
    office = area.manager.open_tab("/")
    office.click("Need people 1")
    office.click("Call off A1 at Northgate")
    cy.sign_up(id, :witness)
    expect becomes_true(15s, () => office.is_visible("No openings fit that filter."))
    office.click("Call it off")
    expect area.entry(id).status is :called_off and not office.is_visible("Call it off")
  })
}

// Bo and Cy were on B2 at 14:00 today, which is postponed. Bo has joined `later`, at 16:00.
data Postponement { area: District, bo: Worker, cy: Worker, first: Text, later: Text }

fn Postponement.new() -> Postponement {
  Team { area, bo, cy, .. } = Team()
  first = area.post(area.north, "B2", "2027-03-01", "14:00")
  bo.sign_up(first, :cutter)
  cy.sign_up(first, :witness)
  area.call_off(first, :postponed)
  later = area.post(area.north, "b-02", "2027-03-01", "16:00")
  bo.sign_up(later, :cutter)
  Postponement { area, bo, cy, first, later }
}

test "a confirmed warning is left out while they're on the unit's new crew" with test_tabs {
  set_time_limit(2m)
  play(() => {
    Postponement { bo, cy, first, .. } = Postponement()
    (tab, sign) = (bo.client.open_tab("/"), css(".stop-sign h2, .stop-sign button"))
    expect tab.texts(sign) == ["Leave the lock alone: unit B2 at Northgate", "I won't open it"]
    tab.click("I won't open B2 at Northgate")
    expect tab.texts(sign).is_empty()

    cy.confirm(first)
    expect warned_of(cy) == ["B2"]

    tab.click("Give up lock cutter for b-02 at Northgate")
    tab.click("Give it up")
    expect tab.texts(sign) == ["Leave the lock alone: unit B2 at Northgate"]
  })
}

test "if the new opening is called off too, its warning comes first, and the old one is back"
    with test_tabs {
  set_time_limit(2m)
  play(() => {
    Postponement { area, bo, first, later, .. } = Postponement()
    bo.confirm(first)
    tab = bo.client.open_tab("/")
    area.call_off(later, :paid)
    expect becomes_true(15s, () => tab.count(css(".stop-sign")) == 2)
    expect tab.texts(css(".stop-sign h2, .stop-sign button")) == [
      "Leave the lock alone: unit b-02 at Northgate",
      "I won't open it",
      "Leave the lock alone: unit B2 at Northgate",
    ]
  })
}

test "a warning stays if the tenant paid, or if the new opening only may be the same unit's" {
  play(() => {
    area = District()
    bo = hired("bo", area.north)
    for (unit, reason, again) in [("C3", Reason.paid, "C3"), ("1-12", Reason.postponed, "112")] {
      id = area.post(area.north, unit, "2027-03-01")
      bo.sign_up(id, :cutter)
      area.call_off(id, reason)
      bo.confirm(id)
      bo.sign_up(area.post(area.north, again, "2027-03-01", "16:00"), :cutter)
    }

    expect warned_of(bo) == ["C3", "1-12"]
  })
}

test "a warning is back once the new opening's day is over, or they're taken off it" {
  play(() => {
    area = District()
    (bo, first) = (hired("bo", area.river), area.post(area.north, "B2", at: "08:00"))
    bo.sign_up(first, :cutter)
    area.call_off(first, :mistake)
    bo.confirm(first)
    bo.sign_up(area.post(area.river, "B2"), :cutter)
    bo.sign_up(area.post(area.north, "B3"), :cutter)
    expect warned_of(bo) == ["B2"]

    today = area.post(area.north, "Unit B2", "2027-03-01")
    bo.sign_up(today, :witness)
    move_clock(14h)
    expect warned_of(bo).is_empty()
    if each(true, false) {
      move_clock(1h)
    } else {
      area.manager.send(Server.places.vacate(today, :witness, bo.id))
    }

    expect warned_of(bo) == ["B2"]
  })
}

test "an opened unit keeps its crew's confirmed warnings out until its midnight" {
  play(() => {
    scene = Morning()
    Morning { area, ann, bo, cy, .. } = scene
    day = each("2027-03-01", "2027-03-02")
    first = scene.crewed("B2", day, "14:00")
    area.call_off(first, :postponed)
    for worker in [ann, bo, cy] { worker.confirm(first) }
    later = scene.crewed("b-02", "2027-03-01", "16:00")
    move_clock(7h)
    bo.open(later)
    for worker in [ann, bo, cy] { expect warned_of(worker).is_empty() }
    move_clock(7h + 59m)
    for worker in [ann, bo, cy] { expect warned_of(worker).is_empty() }
    move_clock(1m)
    for worker in [ann, bo, cy] { expect warned_of(worker).is_empty() == (day == "2027-03-01") }
  })
}

test "a manager whose screen is behind is told that a reposted unit has been opened" {
  play(() => {
    scene = Morning()
    scene.area.call_off(scene.id, :postponed)
    later = scene.crewed("a-01", "2027-03-01", "11:00")
    move_clock(2h)
    scene.bo.open(later)
    expect scene.area.call_off(scene.id, :paid) fails e
      and e.message == "Unit A1 has been posted again. Unit a-01 was already opened at 11:00 AM."
  })
}

// ## Correcting the reason

// An opening's history, newest first.
fn told(area: District, id: Str) -> List<Text> {
  area.manager.send(Server.history.of_opening(id)).lines.map(line => "{line.when}: {line.text}")
}

fn mail_counts(since: Checkpoint) -> List<Int> {
  ["ann", "bo", "cy"].map(name => since.outgoing_calls("MAIL {name}@example.com").size)
}

fn all_confirm(scene: Morning) {
  for worker in [scene.ann, scene.bo, scene.cy] { worker.confirm(scene.id) }
}

test "a corrected reason reaches the crew and Follow up, with no new mail or confirming"
    with test_tabs {
  set_time_limit(2m)
  play(() => {
    Morning { area, ann, bo, cy, id } = Morning()
    since = checkpoint()
    area.call_off(id, :paid)
    wait(30s)
    expect mail_counts(since) == [1, 1, 1]
    ann.confirm(id)
    expect listed(area).is_empty()

    move_clock(10m)
    area.correct(id, :postponed)
    if each(false, true) {
      kill()
      start([])
    }

    wait(2m)
    for worker in [ann, bo, cy] {
      tab = worker.client.open_tab("/")
      expect tab.texts(css(".stop-sign h2, .stop-sign p")) == [
        "Leave the lock alone: unit A1 at Northgate",
        "The opening on Mon, Mar 1 at 10:00 AM is called off. It has been postponed.",
      ]
      expect tab.is_visible("I won't open A1 at Northgate") == (worker.id != ann.id)
    }

    expect mail_counts(since) == [1, 1, 1]
    expect listed(area) == ["A1 1 postponed"]
    expect told(area, id)[..3] == [
      "Mar 1, 9:10 AM: District Manager corrected the reason. It has been postponed.",
      "Mar 1, 9:00 AM: ann will leave the lock alone.",
      "Mar 1, 9:00 AM: District Manager called it off. The tenant has paid.",
    ]
  })
}

test "only a manager corrects a reason, and each change of it is one line in the history" {
  play(() => {
    Morning { area, ann, id, .. } = Morning()
    area.call_off(id, :paid)
    earlier = told(area, id)
    correcting = Server.call_offs.correct_reason(id, Edit.of(:paid, each(:paid, :mistake)))
    expect ann.client.send(correcting) fails e
      and e.message == "Only a manager can correct the reason for a call-off."
    expect anonymous().send(correcting) fails e and e.kind is :signed_out

    for reason in [Reason.paid, Reason.mistake, Reason.paid] {
      area.correct(id, reason)
      expect area.entry(id).called_off == reason and area.entry(id).status is :called_off
      expect area.crew(id) == ["ann", "bo", "cy"]
    }

    expect told(area, id)[2..] == earlier
    expect told(area, id)[..2] == [
      "Mar 1, 9:00 AM: District Manager corrected the reason. The tenant has paid.",
      "Mar 1, 9:00 AM: District Manager corrected the reason. It was posted by mistake.",
    ]
  })
}

fn expect_no_correction(area: District, id: Str, unit: Str) {
  tab = area.manager.open_tab("/openings/{id}")
  expect tab.is_visible("Unit {unit} at Northgate") and not tab.is_visible("Correct the reason")
  earlier = told(area, id)
  expect area.manager.send(Server.call_offs.correct_reason(id, Edit.of(:paid, :postponed))) fails e
    and e.message == "This opening of unit {unit} isn't called off, so it has no reason to correct."
  expect told(area, id) == earlier
}

test "an opening that's on, opened or missed has no reason to correct" with test_tabs {
  set_time_limit(2m)
  play(() => {
    Morning { area, bo, id, .. } = Morning()
    missed = area.post(area.north, "B2", "2027-03-01", "11:00")
    move_clock(30m)
    expect_no_correction(area, id, "A1")
    move_clock(35m)
    bo.open(id)
    expect_no_correction(area, id, "A1")
    move_clock(24h)
    expect_no_correction(area, missed, "B2")
  })
}

test "the latest reason decides whether the unit's new crew are still warned" with test_tabs {
  set_time_limit(2m)
  play(() => {
    scene = Morning()
    Morning { area, ann, bo, cy, id } = scene
    area.call_off(id, :paid)
    all_confirm(scene)
    later = area.post(area.north, "A1", "2027-03-01", "16:00")
    ann.sign_up(later, :cutter)
    expect warned_of(ann) == ["A1"] and listed(area).is_empty()

    office = area.manager.open_tab("/openings/{id}")
    for reason in [Reason.postponed, Reason.mistake] {
      office.click("Correct the reason")
      expect office.texts(css(".still-on")) == [
        "Unit A1 has an opening today at 4:00 PM, which is still on. Correcting this reason won't call that one off.",
      ]
      office.type("Reason", reason.sentence)
      office.click("Save")
      expect warned_of(ann).is_empty()
      expect warned_of(bo) == ["A1"] and warned_of(cy) == ["A1"]
      expect area.entry(later).is_on and area.crew(later) == ["ann", "", ""]
      expect listed(area).is_empty()
    }

    bo.sign_up(later, :recorder)
    cy.sign_up(later, :witness)
    move_clock(7h)
    bo.open(later)
    expect warned_of(ann).is_empty()
    area.correct(id, :paid)
    expect warned_of(ann) == ["A1"] and listed(area).is_empty()
  })
}

test "of two managers who correct a reason at the same time, one is refused" {
  set_time_limit(5m)
  play(() => {
    area = District()
    (managers, id) = ([copy area.manager, invited("mia", :manager).0], area.post(area.north, "A1"))
    area.call_off(id, :paid)
    reasons = [Reason.postponed, Reason.mistake]
    replies = simulate(only: [], () => {
      tasks.map_index(
        2,
        i => managers[i].post_call(Server.call_offs.correct_reason(id, Edit.of(:paid, reasons[i]))),
      )
    })

    winner = sole_winner(replies)
    expect replies[1 - winner].contains("this has changed since you saw it")
    expect area.entry(id).called_off == reasons[winner] and told(area, id).size == 3
    expect told(area, id)[0].ends_with(
      "{["District Manager", "mia"][winner]} corrected the reason. {reasons[winner].sentence}"
    )
  })
}

test "the form is a manager's, starts on the present reason, and fits a phone" with test_tabs {
  set_time_limit(2m)
  play(() => {
    Morning { area, ann, id, .. } = Morning()
    area.call_off(id, :paid)
    yard = ann.client.open_tab("/openings/{id}")
    expect yard.is_visible("Unit A1 at Northgate") and not yard.is_visible("Correct the reason")

    (phone, earlier) = (area.manager.open_tab("/openings/{id}"), told(area, id))
    phone.resize(360, 700)
    button = phone.bounding_box("Correct the reason")
    expect 0.0 <= button.x and button.x + button.width <= 360.0
    var present = Reason.paid
    for reason in [Reason.paid, Reason.mistake, Reason.paid] {
      phone.click("Correct the reason")
      expect phone.value("Reason") == present.name and not phone.is_visible(css(".still-on"))
      expect phone.texts(css("dialog option"))
        == ["The tenant has paid.", "It has been postponed.", "It was posted by mistake."]
      phone.type("Reason", reason.sentence)
      phone.click("Save")
      expect not phone.is_visible("Save") and phone.has_text(css(".stop-sign p"), reason.sentence)
      expect becomes_true(15s, () => yard.has_text(css(".stop-sign p"), reason.sentence))
      present = reason
    }

    expect told(area, id)[2..] == earlier
    expect phone.texts(css(".history div"))[..3] == [
      "District Manager corrected the reason. The tenant has paid.",
      "District Manager corrected the reason. It was posted by mistake.",
      "District Manager called it off. The tenant has paid.",
    ]
  })
}

test "a choice that wasn't saved doesn't come back in place of the present reason" with test_tabs {
  set_time_limit(2m)
  play(() => {
    area = District()
    id = area.post(area.north, "A1")
    area.call_off(id, :postponed)
    office = area.manager.open_tab("/openings/{id}")
    office.click("Correct the reason")
    office.type("Reason", "It was posted by mistake.")
    match each(0..3) {
      0 => office.click("Cancel")
      1 => office.press("escape")
      else => office.reload()
    }

    office.click("Correct the reason")
    expect office.value("Reason") == "postponed" and told(area, id).size == 2
  })
}

test "days later, a reason is corrected from the past ledger, and the unit is posted again"
    with test_tabs {
  set_time_limit(2m)
  play(() => {
    scene = Morning()
    Morning { area, ann, bo, cy, id } = scene
    area.call_off(id, :mistake)
    all_confirm(scene)
    wait(30s)
    move_clock(72h)
    (since, office) = (checkpoint(), area.manager.open_tab("/past"))
    office.click("A1")
    office.click("Correct the reason")
    office.type("Reason", "It has been postponed.")
    office.click("Save")
    wait(2m)
    for worker in [ann, bo, cy] { expect warned_of(worker).is_empty() }
    expect mail_counts(since) == [0, 0, 0] and listed(area) == ["A1 1 postponed"]

    office.click("Follow up 1")
    office.click("Post again A1 at Northgate")
    office.type("Day", "2027-03-05")
    office.type("Time at the site", "10:00")
    office.click("Post")
    office.click("Close")
    expect office.is_visible("There's nothing to follow up.")
    office.visit("/openings/{id}")
    office.click("Correct the reason")
    expect office.has_text(css(".still-on"), "Unit A1 has an opening on Fri, Mar 5 at 10:00 AM")
  })
}

test "the form says that a newer opening stays on, even one that's posted meanwhile"
    with test_tabs {
  set_time_limit(2m)
  play(() => {
    area = District()

    // It's still Sunday in Honolulu.
    (zone_name, day) = each(("UTC", "2027-03-01"), ("Pacific/Honolulu", "2027-02-28"))
    site_id = area.manager.send(Server.sites.add(site_details("Harbor", zone_name)))
    id = area.post(site_id, "A1", "2027-03-01")
    area.call_off(id, :postponed)
    office = area.manager.open_tab("/openings/{id}")
    office.click("Correct the reason")
    later = area.post(site_id, "A1", day, "23:30")
    expect becomes_true(15s, () => office.is_visible(css(".still-on")))
    expect office.has_text(css(".still-on"), "today at 11:30 PM")
    area.call_off(later, :mistake)
    expect becomes_true(15s, () => not office.is_visible(css(".still-on")))
  })
}

test "a form that was left open doesn't undo another manager's correction" with test_tabs {
  set_time_limit(2m)
  play(() => {
    area = District()
    id = area.post(area.north, "A1")
    area.call_off(id, :paid)
    office = invited("mia", :manager).0.open_tab("/openings/{id}")
    office.click("Correct the reason")
    area.correct(id, :postponed)
    if each(true, false) {
      expect becomes_true(15s, () => office.value("Reason") == "postponed")
    }

    office.click("Save")
    expect area.entry(id).called_off is some(:postponed) and told(area, id).size == 3
  })
}

const call_it_off_first =
  "Unit A1 has an opening on Mon, Mar 1 at 4:00 PM, which is still on. Call that one off first."

test "a reason isn't corrected to paid until the unit's new opening is called off" with test_tabs {
  set_time_limit(2m)
  play(() => {
    Morning { area, id, .. } = Morning()
    area.call_off(id, :postponed)
    later = area.post(area.north, "A1", "2027-03-01", "16:00")
    others = [hired("di", area.north), hired("ed", area.north), hired("fay", area.river)]
    for i, place in Place.all { others[i].sign_up(later, place) }

    (office, earlier) = (area.manager.open_tab("/openings/{id}"), told(area, id))
    office.click("Correct the reason")
    office.type("Reason", "The tenant has paid.")
    office.click("Save")
    expect area.entry(id).called_off is some(:postponed) and told(area, id) == earlier
    expect office.is_visible(call_it_off_first) and area.entry(later).status is :ready

    office.type("Reason", "It was posted by mistake.")
    office.click("Save")
    expect area.entry(id).called_off is some(:mistake)
    area.call_off(later, :paid)
    for worker in others { expect warned_of(worker) == ["A1"] }
    area.correct(id, :paid)
  })
}

test "a reason that's paid already can be saved, and can be paid again once the new opening ends" {
  play(() => {
    scene = Morning()
    Morning { area, bo, id, .. } = scene
    area.call_off(id, :paid)
    (later, earlier) = (scene.crewed("A1", "2027-03-01", "16:00"), told(area, id))
    area.correct(id, :paid)
    expect told(area, id) == earlier

    area.correct(id, :postponed)
    move_clock(14h + 59m)
    expect area.correct(id, :paid) fails e and e.message == call_it_off_first
    if each(false, true) { bo.open(later) } else { move_clock(1m) }
    area.correct(id, :paid)
  })
}
