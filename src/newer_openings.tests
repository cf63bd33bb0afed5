// What's said of a unit's newer opening, when another spelling only may be that unit.
import test_tabs { BrowserTab, css }
import server/scenarios { becomes_true }
import ./district { District, hired }
import ./follow_ups { listed }
import ./main { play }

with scenarios, test_tabs

// What a warning says after its reason.
fn news_in_warning(tab: BrowserTab) -> List<Text> { tab.texts(css(".stop-sign p"))[1..] }

const wont_call_off = "which is still on. Correcting this reason won't call that one off."

test "the unit's own opening is given before another's, which is only said to be possible" {
  set_time_limit(2m)
  play(() => {
    area = District()
    (ann, id) = (hired("ann", area.north), area.post(area.north, "1-02", "2027-03-01", "11:00"))
    ann.sign_up(id, :cutter)
    area.call_off(id, :postponed)
    var friday = "", tuesday = ""
    for is_own in each([true, false], [false, true]) {
      if is_own {
        friday = area.post(area.north, "1-2", "2027-03-05", "15:00")
      } else {
        tuesday = area.post(area.north, "102", "2027-03-02", "11:00")
      }
    }

    (yard, office) = (ann.client.open_tab("/"), area.manager.open_tab("/openings/{id}"))
    office.click("Correct the reason")
    expect news_in_warning(yard)
      == ["The unit has a new opening, with its own crew, on Fri, Mar 5 at 3:00 PM."]
    expect office.texts(css(".still-on"))
      == ["Unit 1-02 has an opening on Fri, Mar 5 at 3:00 PM, {wont_call_off}"]

    area.call_off(friday, :mistake)
    possibility = "Unit 102 may be the same unit, and has an opening on Tue, Mar 2 at 11:00 AM"
    expect becomes_true(15s, () => news_in_warning(yard) == ["{possibility}, with its own crew."])
    expect becomes_true(
      15s,
      () => office.texts(css(".still-on")) == ["{possibility}, {wont_call_off}"],
    )
    expect listed(area) == ["1-02 1 postponed"]

    office.type("Reason", "The tenant has paid.")
    office.click("Save")
    expect area.entry(id).called_off is some(:paid) and area.entry(tuesday).is_on
  })
}

test "a unit isn't said to be posted again when only a spelling that may be it is" {
  set_time_limit(2m)
  play(() => {
    area = District()
    id = area.post(area.north, "1-12", "2027-03-01", "11:00")
    area.call_off(id, :postponed)
    _ = area.post(area.north, "112")
    possibility = "Unit 112 may be the same unit, and has an opening on Tue, Mar 2 at 10:00 AM"
    expect area.call_off(id, :paid) fails e
      and e.message
        == "Unit 1-12 has been called off. Leave the lock alone. {possibility}, which is still on."
    expect news_in_warning(area.manager.open_tab("/openings/{id}"))
      == ["{possibility}, with its own crew."]
  })
}
