import server/scenarios { kill, move_clock, start }
import ../share/terms { Reason }
import ./district { District, Morning }
import ./main { play }
import ./people
import ./records { signs, writes }
import ./sites { site_details }

with scenarios

// Each line's unit, day of the month and cause, and whom it's waiting for.
pub fn listed(area: District) -> List<Text> {
  found = area.manager.send(Server.follow_ups.list())
  expect area.manager.send(Server.follow_ups.count()) == found.size
  found.map(it => Text("{it.unit} {it.day.day} {it.cause.name} {it.waiting_for else ""}".trim()))
}

test "an opened unit is listed from its midnight until it's signed, with whom it's waiting for" {
  play(() => {
    Morning { area, ann, bo, cy, id } = Morning.opened()
    area.manager.send(Server.people.set_disabled(ann.id, true))
    area.set_profile(bo, "Robert", area.north)
    area.set_profile(cy, "cy", area.north)
    move_clock(13h + 59m)
    expect listed(area).is_empty()
    move_clock(1m)
    expect listed(area) == ["A1 1 unwritten Robert"]
    writes(bo, id)
    _ = area.post(area.north, "A1", "2027-03-03")
    expect listed(area) == ["A1 1 unsigned cy"]
    signs(cy, id)
    expect listed(area).is_empty()
  })
}

test "a postponed opening is listed at once, until its unit is posted again for any day" {
  play(() => {
    area = District()
    area.call_off(area.post(area.north, "B2", "2027-03-02", "14:00"), :postponed)
    expect listed(area) == ["B2 2 postponed"]
    _ = area.post(area.north, "b-02", each("2027-03-01", "2027-03-02", "2027-03-03"), "16:00")
    expect listed(area).is_empty()
  })
}

test "a posting that was made earlier doesn't count, even if it was for a later day" {
  play(() => {
    area = District()
    area.call_off(area.post(area.north, "B2", "2027-03-09"), :paid)
    area.call_off(area.post(area.north, "B2", "2027-03-02"), :postponed)
    expect listed(area) == ["B2 2 postponed"]
  })
}

test "a missed opening is listed until that very unit is posted again, and not by mistake" {
  play(() => {
    area = District()
    _ = area.post(area.north, "1-12", "2027-03-01", "11:00")
    _ = area.post(area.north, "A1", "2027-03-01")
    area.call_off(area.post(area.north, "C3", "2027-03-01"), :paid)
    area.call_off(area.post(area.north, "D4", "2027-03-01"), :mistake)
    move_clock(14h + 59m)
    expect listed(area).is_empty()
    move_clock(1m)
    expect listed(area) == ["A1 1 missed", "1-12 1 missed"]
    _ = area.post(area.north, "112", "2027-03-09")
    _ = area.post(area.river, "A1", "2027-03-09")
    expect listed(area) == ["A1 1 missed", "1-12 1 missed"]

    again = area.post(area.north, "A1", "2027-03-03")
    expect listed(area) == ["1-12 1 missed"]
    ending: Reason? = each(some(Reason.mistake), some(Reason.postponed), some(Reason.paid), none)
    if ending is some(reason) { area.call_off(again, reason) } else { move_clock(48h) }
    expect listed(area).join(", ") == match ending {
      some(:mistake) => "A1 1 missed, 1-12 1 missed"
      some(:postponed) => "1-12 1 missed, A1 3 postponed"
      some(:paid) => "1-12 1 missed"
      none => "1-12 1 missed, A1 3 missed"
    }
  })
}

test "an opening is missed at its own site's midnight" {
  play(() => {
    area = District()
    lake = area.manager.send(Server.sites.add(site_details("Lakeview", "America/Chicago")))
    _ = area.post(lake, "L1", "2027-03-01", "08:00")
    _ = area.post(area.north, "N1", "2027-03-01", "13:00")
    move_clock(20h)
    expect listed(area) == ["N1 1 missed"]
    move_clock(1h)
    expect listed(area) == ["N1 1 missed", "L1 1 missed"]
  })
}
