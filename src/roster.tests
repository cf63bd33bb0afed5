import test_tabs { css }
import server/scenarios
import ./district { District }
import ./main { play }

with scenarios

test "the ledger groups openings by day and site, in order of time" with test_tabs {
  play(() => {
    area = District()
    tab = area.manager.open_tab("/")
    expect tab.is_visible("No openings are coming up.")

    _ = area.post(area.north, "N3", "2027-03-10", "08:00")
    _ = area.post(area.north, "N1", "2027-03-02", "14:00")
    _ = area.post(area.river, "R2", "2027-03-02", "11:00")
    _ = area.post(area.north, "N2", "2027-03-02", "09:30")
    _ = area.post(area.river, "R1", "2027-03-01", "16:00")
    tab.reload()
    expect tab.texts(css(".trip h2, .unit")) == [
      "Mon, Mar 1 · Riverside", "R1",
      "Tue, Mar 2 · Northgate", "N2", "N1",
      "Tue, Mar 2 · Riverside", "R2",
      "Wed, Mar 10 · Northgate", "N3",
    ]
    expect tab.texts(css(".opening time"))
      == ["4:00 PM", "9:30 AM", "2:00 PM", "11:00 AM", "8:00 AM"]
    expect tab.texts(css(".trip .badge")) == ["Today", "Tomorrow", "Tomorrow"]
    expect tab.texts(css(".trip-size")) == ["1 opening", "2 openings", "1 opening", "1 opening"]
  })
}
