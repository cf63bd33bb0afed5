// What's said of a unit's newer opening.
import test_tabs { BrowserTab, css }
import server/scenarios { becomes_true, move_clock }
import ./call_offs
import ./district { District, Morning, details, hired, invited, listed, site_details }
import ./main { play }
import ./opening { Unit }
import ./postings
import ./sites

with scenarios, test_tabs

// ## When it's surely that unit

test "a warning says if its unit has been posted again" {
  play(() => {
    area = District()
    (ann, id) = (hired("ann", area.north), area.post(area.north, "A1"))
    ann.sign_up(id, :cutter)
    area.call_off(id, :postponed)
    _ = area.post(area.north, "A1", at: "14:00")
    expect ann.client.open_tab("/").texts(css(".stop-sign p")) == [
      "The opening on Tue, Mar 2 at 10:00 AM is called off. It has been postponed.",
      "The unit has a new opening, with its own crew, on Tue, Mar 2 at 2:00 PM.",
    ]
  })
}

test "the form says that a newer opening stays on, even one that's posted meanwhile" {
  set_time_limit(2m)
  play(() => {
    area = District()

    // It's still Sunday in Honolulu.
    (zone_name, day) = each(("UTC", "2027-03-01"), ("Pacific/Honolulu", "2027-02-28"))
    site_id = area.manager.send(Server.sites.add(site_details("Harbor", zone_name)))
    id = area.post(site_id, "A1", "2027-03-01")
    area.call_off(id, :postponed)
    office = area.manager.open_tab("/openings/{id}")
    office.click("Correct the reason")
    later = area.post(site_id, "A1", day, "23:30")
    expect becomes_true(15s, () => office.is_visible(css(".still-on")))
    expect office.has_text(css(".still-on"), "today at 11:30 PM")
    area.call_off(later, :mistake)
    expect becomes_true(15s, () => not office.is_visible(css(".still-on")))
  })
}

test "a manager whose screen is behind isn't told that a reposted unit is safe" {
  play(() => {
    area = District()
    (deputy, id) = (invited("mia", :manager).0, area.post(area.north, "A1"))
    deputy.send(Server.call_offs.call_off(id, :postponed))
    _ = deputy.send(Server.postings.post(details(area.north, "A1", at: "14:00")))
    expect area.call_off(id, :paid) fails e
      and e.message
        == "Unit A1 has been posted again, and is still on. Call off its new opening. It's set for Tue, Mar 2 at 2:00 PM."
  })
}

test "a manager whose screen is behind is told that a reposted unit has been opened" {
  play(() => {
    scene = Morning()
    scene.area.call_off(scene.id, :postponed)
    later = scene.crewed("a-01", "2027-03-01", "11:00")
    move_clock(2h)
    scene.bo.open(later)
    expect scene.area.call_off(scene.id, :paid) fails e
      and e.message == "Unit A1 has been posted again. Unit a-01 was already opened at 11:00 AM."
  })
}

type Ending = on | called_off | past

test "a repeated call-off says truly whether its unit is still on" {
  set_time_limit(2m)
  play(() => {
    area = District()
    id = area.post(area.north, "A1")
    area.call_off(id, each(:paid, :postponed, :mistake))

    (site_id, unit) = (each(area.north, area.river), each("A1", "#a 1", "A2"))
    next_id = area.post(site_id, unit, "2027-03-04")
    ending = each(Ending.on, Ending.called_off, Ending.past)
    if ending is :called_off { area.call_off(next_id, :paid) }
    move_clock(if ending is :past { 96h } else { 48h })

    is_on = site_id == area.north and unit != "A2" and ending is :on
    expect area.call_off(id, :paid) fails e
      and e.message.contains("is still on") == is_on
      and e.message.contains("has been called off") != is_on
  })
}

test "a second call-off is told of an opening that's still on before one that's opened" {
  play(() => {
    scene = Morning()
    Morning { area, bo, id, .. } = scene
    area.call_off(id, :postponed)
    eleven = scene.crewed("a-01", "2027-03-01", "11:00")
    move_clock(2h)
    bo.open(eleven)
    friday = area.post(area.north, "A1", "2027-03-05", "15:00")
    expect area.call_off(id, :paid) fails e
      and e.message
        == "Unit A1 has been posted again, and is still on. Call off its new opening. It's set for Fri, Mar 5 at 3:00 PM."
    area.call_off(friday, :mistake)
    expect area.call_off(id, :paid) fails e
      and e.message == "Unit A1 has been posted again. Unit a-01 was already opened at 11:00 AM."
  })
}

// ## When a spelling only may be that unit

// What a warning says after its reason.
fn news_in_warning(tab: BrowserTab) -> List<Text> { tab.texts(css(".stop-sign p"))[1..] }

const wont_call_off = "which is still on. Correcting this reason won't call that one off."

test "the unit's own opening is given before another's, which is only said to be possible" {
  set_time_limit(2m)
  play(() => {
    area = District()
    (ann, id) = (hired("ann", area.north), area.post(area.north, "1-02", "2027-03-01", "11:00"))
    ann.sign_up(id, :cutter)
    area.call_off(id, :postponed)
    var friday = "", tuesday = ""
    for is_own in each([true, false], [false, true]) {
      if is_own {
        friday = area.post(area.north, "1-2", "2027-03-05", "15:00")
      } else {
        tuesday = area.post(area.north, "102", "2027-03-02", "11:00")
      }
    }

    (yard, office) = (ann.client.open_tab("/"), area.manager.open_tab("/openings/{id}"))
    office.click("Correct the reason")
    expect news_in_warning(yard)
      == ["The unit has a new opening, with its own crew, on Fri, Mar 5 at 3:00 PM."]
    expect office.texts(css(".still-on"))
      == ["Unit 1-02 has an opening on Fri, Mar 5 at 3:00 PM, {wont_call_off}"]

    area.call_off(friday, :mistake)
    possibility = "Unit 102 may be the same unit, and has an opening on Tue, Mar 2 at 11:00 AM"
    expect becomes_true(15s, () => news_in_warning(yard) == ["{possibility}, with its own crew."])
    expect becomes_true(
      15s,
      () => office.texts(css(".still-on")) == ["{possibility}, {wont_call_off}"],
    )
    expect listed(area) == ["1-02 1 postponed"]

    office.type("Reason", "The tenant has paid.")
    office.click("Save")
    expect area.entry(id).called_off is some(:paid) and area.entry(tuesday).is_on
  })
}

test "a unit isn't said to be posted again when only a spelling that may be it is" {
  set_time_limit(2m)
  play(() => {
    area = District()
    id = area.post(area.north, "1-12", "2027-03-01", "11:00")
    area.call_off(id, :postponed)
    _ = area.post(area.north, "112")
    possibility = "Unit 112 may be the same unit, and has an opening on Tue, Mar 2 at 10:00 AM"
    expect area.call_off(id, :paid) fails e
      and e.message
        == "Unit 1-12 has been called off. Leave the lock alone. {possibility}, which is still on."
    expect news_in_warning(area.manager.open_tab("/openings/{id}"))
      == ["{possibility}, with its own crew."]
  })
}

// How each of these stands to 1-02.
table Spelling | unit: Unit | may_be_it: Bool | is_surely_it: Bool {
  short        | "1-2"      | true            | true
  padded       | "01.002"   | true            | true
  joined       | "102"      | true            | false
  short_joined | "12"       | true            | false
  next_door    | "1-03"     | false           | false
}

type Fate = on_today | on_friday | opened | called_off
type Hour = Int where 1 <= it <= 3
data Newer { spelling: Spelling, fate: Fate, hour: Hour }
type NewerOnes = List<Newer> where it.size <= 4

fn Newer.when(self) -> Text {
  if @fate is :opened { return "already opened at 4:00 PM" }
  "{if @fate is :on_friday { "Fri, Mar 5" } else { "Mon, Mar 1" }} at {@hour}:00 PM"
}

// The one that has to be spoken of. One that's still on matters more than one that's opened.
fn foremost(posted: [Newer]) -> Newer? {
  for is_sure in [true, false] {
    for fate in [Fate.on_today, Fate.on_friday, Fate.opened] {
      alike = posted.filter(it => {
        it.spelling.may_be_it and it.spelling.is_surely_it == is_sure and it.fate == fate
      })

      if alike.min_by(it => it.hour) is some(soonest) { return soonest }
    }
  }

  none
}

fn expect_gives(said: Str, wanted: Newer?) {
  is_sure = wanted?.spelling.is_surely_it
  expect (said.contains("new opening") or said.contains("posted again")) == (is_sure == true)
  expect said.contains("may be the same unit") == (is_sure == false)
  newer = wanted else return
  expect said.contains(newer.when())
  if is_sure == false { expect said.contains("Unit {newer.spelling.unit} may be") }
}

test "each warning and refusal gives the right opening, and says no more than is known" (
  tried: NewerOnes,
) {
  set_time_limit(5m)
  play(() => {
    scene = Morning()
    Morning { area, bo, .. } = scene
    id = area.post(area.north, "1-02")
    area.call_off(id, :postponed)
    var posted = List<Newer>(), to_open = List<Text>()
    for newer in tried {
      day = if newer.fate is :on_friday { "2027-03-05" } else { "2027-03-01" }
      newer_id = scene.crewed(newer.spelling.unit, day, "{12 + newer.hour}:00") catch e {
        expect e.message.contains("is already on the roster")
        continue
      }

      posted.push(newer)
      if newer.fate is :called_off { area.call_off(newer_id, :postponed) }
      if newer.fate is :opened { to_open.push(newer_id) }
    }

    move_clock(7h)
    for newer_id in to_open { bo.open(newer_id) }
    expect_gives(
      area.manager.post_call(Server.call_offs.call_off(id, :paid)).body,
      foremost(posted),
    )

    still_on = foremost(posted.filter(it => it.fate is not :opened))
    expect_gives(news_in_warning(area.manager.open_tab("/openings/{id}")).join(" "), still_on)
    if still_on is some(newer) {
      expect area.post(area.north, "1-02") fails e
        and e.message.starts_with("Unit {newer.spelling.unit} is already on the roster.")
    }
  })
}
