import test_tabs { css }
import server/scenarios { becomes_true, move_clock, wait }
import ./district { District, Morning, Team, hired, signed_in, site_details }
import ./main { play }
import ./places
import ./sites

with scenarios

test "the ledger groups openings by day and site, in order of time" with test_tabs {
  play(() => {
    area = District()
    tab = area.manager.open_tab("/")
    expect tab.is_visible("No openings are coming up.")

    _ = area.post(area.north, "N3", "2027-03-10", "08:00")
    _ = area.post(area.north, "N1", "2027-03-02", "14:00")
    _ = area.post(area.river, "R2", "2027-03-02", "11:00")
    _ = area.post(area.north, "N2", "2027-03-02", "09:30")
    _ = area.post(area.river, "R1", "2027-03-01", "16:00")
    tab.reload()
    expect tab.texts(css(".trip h2, .unit")) == [
      "Mon, Mar 1 · Riverside", "R1",
      "Tue, Mar 2 · Northgate", "N2", "N1",
      "Tue, Mar 2 · Riverside", "R2",
      "Wed, Mar 10 · Northgate", "N3",
    ]
    expect tab.texts(css(".opening time"))
      == ["4:00 PM", "9:30 AM", "2:00 PM", "11:00 AM", "8:00 AM"]
    expect tab.texts(css(".trip .badge")) == ["Today", "Tomorrow", "Tomorrow"]
    expect tab.texts(css(".trip-size")) == ["1 opening", "2 openings", "1 opening", "1 opening"]
  })
}

test "the counts leave out what's called off, and a filter keeps whole trips" with test_tabs {
  play(() => {
    team = Team()
    Team { area, ann, bo, cy } = team
    _ = team.crewed("N1")
    lacks_witness = area.post(area.north, "N2")
    bo.sign_up(lacks_witness, :cutter)
    cy.sign_up(lacks_witness, :recorder)
    for unit in ["R1", "R2"] { _ = area.post(area.river, unit) }
    area.call_off(area.post(area.river, "R3", "2027-03-05"), :paid)

    (tab, units) = (ann.client.open_tab("/"), css(".unit"))
    expect tab.is_visible("1 of 4 openings ready")
    tab.click("Need people 3")
    expect tab.texts(units) == ["N1", "N2", "R1", "R2"]
    tab.click("Open to me 2")
    expect tab.texts(units) == ["R1", "R2"]
    tab.click("Mine 1")
    expect tab.texts(units) == ["N1", "N2"]
    tab.click("All 4")
    tab.type("Show one site", "Riverside")
    expect tab.texts(units) == ["R1", "R2", "R3"] and tab.is_visible("All 2")
    expect not tab.is_visible("Post an opening") and not tab.is_visible("Call off R1 at Riverside")
  })
}

test "someone is warned only if they're down for two sites within an hour" with test_tabs {
  play(() => {
    area = District()
    ann = hired("ann", area.north)
    ann.sign_up(area.post(area.river, "R1", at: "09:01"), :witness)
    ann.sign_up(area.post(area.north, "N1", at: "10:00"), :cutter)
    ann.sign_up(area.post(area.north, "N2", at: "10:30"), :cutter)
    ann.sign_up(area.post(area.river, "R2", at: "11:30"), :witness)
    _ = area.post(area.north, "N3", at: "11:45")
    paid = area.post(area.north, "N4", at: "11:50")
    ann.sign_up(paid, :cutter)
    area.call_off(paid, :paid)
    expect ann.client.open_tab("/").texts(css(".clash")) == [
      "You're down for R1 at Riverside on Tue, Mar 2 at 9:01 AM, and for N1 at Northgate within the hour.",
    ]
  })
}

test "at midnight an opening moves from the roster to its month of the past" with test_tabs {
  set_time_limit(2m)
  play(() => {
    area = District()
    hired("ann", area.north).sign_up(area.post(area.north, "N1", "2027-03-20"), :cutter)
    _ = area.post(area.north, "N2", "2027-04-01")
    _ = area.post(area.north, "N3", "2027-04-02")
    move_clock(24h * 31 + 14h + 58m)
    (tab, units) = (signed_in("manager").open_tab("/"), css(".unit"))
    expect tab.texts(units) == ["N2", "N3"]
    wait(6m)
    expect tab.texts(units) == ["N3"]

    tab.click("Past")
    expect tab.texts(units) == ["N2"]
    tab.click("March 2027")
    expect tab.texts(css(".unit, .slot, .status-cell")) == ["N1", "ann", "—", "—", "Missed"]
    tab.click("April 2027")
    expect tab.texts(units) == ["N2"]
  })
}

test "until an opening's day is over, the past is this month, with no link to another"
    with test_tabs {
  play(() => {
    tab = Morning().area.manager.open_tab("/past")
    expect tab.is_visible("March 2027") and tab.is_visible("This month has no past openings.")
    expect tab.count(css("main a")) == 0
  })
}

test "today is the site's today" with test_tabs {
  play(() => {
    area = District()
    island = area.manager.send(Server.sites.add(site_details("Island", "Pacific/Honolulu")))
    _ = area.post(island, "H1", "2027-03-01")
    _ = area.post(area.north, "N1", "2027-03-01")
    expect area.manager.open_tab("/").texts(css(".trip .badge")) == ["Tomorrow", "Today"]
  })
}

test "no question goes without a word when a filter drops the row that asked it" with test_tabs {
  set_time_limit(2m)
  play(() => {
    area = District()
    (id, other) = (area.post(area.north, "A1"), area.post(area.north, "A2"))
    area.manager.send(Server.places.sign_up(id, :cutter))
    hired("ann", area.north).sign_up(id, :recorder)
    hired("bo", area.river).sign_up(id, :witness)

    tab = area.manager.open_tab("/")
    tab.click(each("Need people 1", "Open to me 1"))
    deed = each("Call off", "Give up lock cutter for")
    tab.click("{deed} A1 at Northgate")
    area.call_off(other, :paid)
    expect becomes_true(15s, () => tab.count(css(".unit")) == 0)
    if deed == "Call off" {
      expect tab.is_visible("Call off unit A1 at Northgate?")
      tab.click("Call it off")
      expect area.entry(id).status is :called_off
    } else {
      expect tab.screen().contains("This page changed before you could answer")
      expect area.entry(id).status is :ready
    }
  })
}
