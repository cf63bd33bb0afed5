import test_tabs { css }
import server/scenarios { becomes_true, move_clock }
import ./district { District, Morning, Team, Worker, hired, warned_of }
import ./history
import ./main { play }
import ./places

with scenarios

test "a warning stays until it's confirmed, and comes back for the day itself" {
  play(() => {
    area = District()
    (ann, bo) = (hired("ann", area.north), hired("bo", area.river))
    id = area.post(area.north, "A1", "2027-03-03")
    ann.sign_up(id, :recorder)
    bo.sign_up(id, :witness)
    area.call_off(id, :paid)
    ann.confirm(id)
    move_clock(24h)
    expect warned_of(ann).is_empty()
    move_clock(1h)
    expect warned_of(ann) == ["A1"]
    move_clock(38h)
    expect warned_of(ann).is_empty() and warned_of(bo) == ["A1"]
  })
}

test "confirming twice is recorded once, and leaves another warning up" {
  play(() => {
    area = District()
    ann = hired("ann", area.north)
    ids = ["A1", "A2", "A3"].map(unit => area.post(area.north, unit, "2027-03-09"))
    for id in ids { ann.sign_up(id, :cutter) }
    for id in ids[..2] { area.call_off(id, :paid) }
    for _ in 0..2 { ann.confirm(ids[0]) }
    expect warned_of(ann) == ["A2"]
    lines = ann.client.send(Server.history.of_opening(ids[0])).lines
    expect lines.count(line => line.text == "ann will leave the lock alone.") == 1
  })
}

// ## Their order

test "unconfirmed warnings come first, then confirmed ones, and last those whose day is over" {
  play(() => {
    scene = Morning()
    Morning { area, ann, id, .. } = scene
    tuesday = scene.crewed("B2", "2027-03-02", "08:00")
    friday = scene.crewed("C3", "2027-03-05", "10:00")
    wednesday = scene.crewed("D4", "2027-03-03", "10:00")
    for paid in [id, tuesday, friday, wednesday] { area.call_off(paid, :paid) }
    ann.confirm(tuesday)
    expect warned_of(ann) == ["A1", "D4", "C3", "B2"]
    move_clock(22h)
    expect warned_of(ann) == ["D4", "C3", "B2", "A1"]
  })
}

test "on a phone, a new call-off isn't hidden under those that are confirmed or past"
    with test_tabs {
  set_time_limit(2m)
  play(() => {
    area = District()
    (ann, id) = (hired("ann", area.north), area.post(area.north, "A1"))
    ann.sign_up(id, :cutter)
    are_past = each(false, true)
    for unit in ["B1", "B2", "B3", "B4"] {
      earlier = area.post(area.north, unit, "2027-03-01")
      ann.sign_up(earlier, :cutter)
      area.call_off(earlier, :paid)
      if not are_past { ann.confirm(earlier) }
    }

    if are_past { move_clock(24h) }
    phone = ann.client.open_tab("/")
    phone.resize(390, 700)
    area.call_off(id, :paid)
    expect becomes_true(15s, () => phone.count(css(".stop-sign")) == 5)

    // The warnings scroll inside a box of their own.
    box = phone.bounding_box(css(".warnings"))
    button = phone.bounding_box("I won't open A1 at Northgate")
    expect 0.0 <= box.y <= button.y and button.y + button.height <= box.y + box.height <= 700.0
  })
}

// ## On every screen

test "a warning is on each of the screens that staff have" with test_tabs {
  set_time_limit(2m)
  play(() => {
    area = District()
    (ann, paid, other) =
      (hired("ann", area.north), area.post(area.north, "A1"), area.post(area.north, "A2"))
    ann.sign_up(paid, :recorder)
    area.call_off(paid, :paid)
    tab = ann.client.open_tab("/")
    paths: List<Text> = ["/", "/past", "/sites", "/account", "/openings/{other}"]
    mistaken: List<Text> = [
      "/people", "/follow-up", "/openings/unknown", "/openings", "/rota", "/past/2027/03",
    ]
    for path in paths + mistaken {
      tab.visit(path)
      expect tab.texts(css(".stop-sign h2")) == ["Leave the lock alone: unit A1 at Northgate"]
    }
  })
}

type Segment = openings | past | people | sites | account | unknown

test "no address hides a warning" (segments: List<Segment>) with test_tabs {
  set_time_limit(2m)
  play(() => {
    area = District()
    (ann, id) = (hired("ann", area.north), area.post(area.north, "A1"))
    ann.sign_up(id, :cutter)
    tab = ann.client.open_tab("/" + segments.map(segment => segment.name).join("/"))
    area.call_off(id, :paid)
    expect becomes_true(15s, () => tab.is_visible("Leave the lock alone: unit A1 at Northgate"))
  })
}

// ## While they're on the unit's new crew

// Bo and Cy were on B2 at 14:00 today, which is postponed. Bo has joined `later`, at 16:00.
data Postponement { area: District, bo: Worker, cy: Worker, first: Text, later: Text }

fn Postponement.new() -> Postponement {
  Team { area, bo, cy, .. } = Team()
  first = area.post(area.north, "B2", "2027-03-01", "14:00")
  bo.sign_up(first, :cutter)
  cy.sign_up(first, :witness)
  area.call_off(first, :postponed)
  later = area.post(area.north, "b-02", "2027-03-01", "16:00")
  bo.sign_up(later, :cutter)
  Postponement { area, bo, cy, first, later }
}

test "a confirmed warning is left out while they're on the unit's new crew" with test_tabs {
  set_time_limit(2m)
  play(() => {
    Postponement { bo, cy, first, .. } = Postponement()
    (tab, sign) = (bo.client.open_tab("/"), css(".stop-sign h2, .stop-sign button"))
    expect tab.texts(sign) == ["Leave the lock alone: unit B2 at Northgate", "I won't open it"]
    tab.click("I won't open B2 at Northgate")
    expect tab.texts(sign).is_empty()

    cy.confirm(first)
    expect warned_of(cy) == ["B2"]

    tab.click("Give up lock cutter for b-02 at Northgate")
    tab.click("Give it up")
    expect tab.texts(sign) == ["Leave the lock alone: unit B2 at Northgate"]
  })
}

test "if the new opening is called off too, its warning comes first, and the old one is back"
    with test_tabs {
  set_time_limit(2m)
  play(() => {
    Postponement { area, bo, first, later, .. } = Postponement()
    bo.confirm(first)
    tab = bo.client.open_tab("/")
    area.call_off(later, :paid)
    expect becomes_true(15s, () => tab.count(css(".stop-sign")) == 2)
    expect tab.texts(css(".stop-sign h2, .stop-sign button")) == [
      "Leave the lock alone: unit b-02 at Northgate",
      "I won't open it",
      "Leave the lock alone: unit B2 at Northgate",
    ]
  })
}

test "a warning stays if the tenant paid, or if the new opening only may be the same unit's" {
  play(() => {
    area = District()
    bo = hired("bo", area.north)
    for (unit, reason, again) in [("C3", Reason.paid, "C3"), ("1-12", Reason.postponed, "112")] {
      id = area.post(area.north, unit, "2027-03-01")
      bo.sign_up(id, :cutter)
      area.call_off(id, reason)
      bo.confirm(id)
      bo.sign_up(area.post(area.north, again, "2027-03-01", "16:00"), :cutter)
    }

    expect warned_of(bo) == ["C3", "1-12"]
  })
}

test "a warning is back once the new opening's day is over, or they're taken off it" {
  play(() => {
    area = District()
    (bo, first) = (hired("bo", area.river), area.post(area.north, "B2", at: "08:00"))
    bo.sign_up(first, :cutter)
    area.call_off(first, :mistake)
    bo.confirm(first)
    bo.sign_up(area.post(area.river, "B2"), :cutter)
    bo.sign_up(area.post(area.north, "B3"), :cutter)
    expect warned_of(bo) == ["B2"]

    today = area.post(area.north, "Unit B2", "2027-03-01")
    bo.sign_up(today, :witness)
    move_clock(14h)
    expect warned_of(bo).is_empty()
    if each(true, false) {
      move_clock(1h)
    } else {
      area.manager.send(Server.places.vacate(today, :witness, bo.id))
    }

    expect warned_of(bo) == ["B2"]
  })
}

test "an opened unit keeps its crew's confirmed warnings out until its midnight" {
  play(() => {
    scene = Morning()
    Morning { area, ann, bo, cy, .. } = scene
    day = each("2027-03-01", "2027-03-02")
    first = scene.crewed("B2", day, "14:00")
    area.call_off(first, :postponed)
    for worker in [ann, bo, cy] { worker.confirm(first) }
    later = scene.crewed("b-02", "2027-03-01", "16:00")
    move_clock(7h)
    bo.open(later)
    for worker in [ann, bo, cy] { expect warned_of(worker).is_empty() }
    move_clock(7h + 59m)
    for worker in [ann, bo, cy] { expect warned_of(worker).is_empty() }
    move_clock(1m)
    for worker in [ann, bo, cy] { expect warned_of(worker).is_empty() == (day == "2027-03-01") }
  })
}
