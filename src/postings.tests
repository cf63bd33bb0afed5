import tasks
import test_tabs { css }
import server/scenarios { anonymous }
import ./district { District, details, invited, site_details, sole_winner }
import ./main { play }
import ./roster
import ./sites

with scenarios

test "only the manager can post an opening" {
  play(() => {
    posting = Server.postings.post(details(District().north, "A1"))
    expect invited("ann").0.send(posting) fails e
      and e.message == "Only a manager can post an opening."
    expect anonymous().send(posting) fails e and e.kind is :signed_out
  })
}

test "an opening has to be in the coming year, by its own site's clock" {
  play(() => {
    area = District()
    expect area.post(area.north, "A1", "2027-02-28") fails e
      and e.message == "That day has already passed."
    expect area.post(area.north, "A1", "2027-03-01", "08:59") fails e and e.field == "time"
    for day in ["2028-03-02", "9999-12-31"] {
      expect area.post(area.north, "A1", day) fails e
        and e.message == "Choose a day within the next year."
    }

    _ = area.post(area.north, "A1", "2028-03-01")
    expect area.post("nowhere", "A1") fails e and e.message == "There's no such site."

    // It's three in the morning there, and its clocks go forward on March 14.
    lake = area.manager.send(Server.sites.add(site_details("Lakeview", "America/Chicago")))
    _ = area.post(lake, "A1", "2027-03-01", "08:00")
    expect area.post(lake, "A2", "2027-03-14", "02:30") fails e
      and e.message == "The clocks skip that time on that day."
  })
}

test "a time that comes twice, as the clocks go back, is the first of the two" {
  play(() => {
    area = District()
    lake = area.manager.send(Server.sites.add(site_details("Lakeview", "America/Chicago")))
    id = area.post(lake, "L1", "2027-11-07", "01:30")
    expect area.entry(id).starts == time.parse("2027-11-07T06:30:00Z")
  })
}

test "a unit can't be on the roster twice, however it's written" {
  play(() => {
    area = District()
    _ = area.post(area.north, "B-12")

    // The later ones are what pasting from a mail or a spreadsheet can give.
    spellings: List<Unit> = [
      "B-12",
      "#b 12",
      "B1.2",
      "B\u{2011}12",
      "B\u{2013}12",
      "B\u{2212}12",
      "B\u{a0}12",
      "\u{200b}B-12",
      "\u{ff22}12",
    ]
    for unit in spellings {
      expect area.post(area.north, unit, "2027-03-09") fails e
        and e.message == "Unit B-12 is already on the roster. Call that opening off first."
    }

    _ = area.post(area.river, "B-12")
    for unit in ["B-21", "B-120", "12"] { _ = area.post(area.north, unit) }
  })
}

test "unit 12 in building 1 doesn't keep out unit 2 in building 11" {
  play(() => {
    area = District()
    id = area.post(area.north, "1-12")
    _ = area.post(area.north, "11-2")
    area.call_off(id, :paid)
    expect area.entry(id).reposted is none
  })
}

// Posts each unit at Northgate while only `on` is on there, and returns those that are refused as
// repeats of it. All are called off again, and so is `on`.
fn repeats_of(area: District, on: Unit, tried: [Unit]) -> List<Unit> {
  on_id = area.post(area.north, on)
  var refused = List<Unit>()
  for unit in tried {
    id = area.post(area.north, unit) catch e {
      expect e.message == "Unit {on} is already on the roster. Call that opening off first."
      refused.push(unit)
      continue
    }

    area.call_off(id, :mistake)
  }

  area.call_off(on_id, :mistake)
  refused
}

test "punctuation, leading zeros and the word Unit don't make another unit" {
  play(() => {
    area = District()
    same: List<Unit> = ["B-012", "B.12", "B/12", "B_12", "(B12)", "Unit B-12", "unit #b012"]
    expect repeats_of(area, "B-12", same) == same
    expect repeats_of(area, "B-12", ["B-120", "B-102", "BB-12"]).is_empty()

    id = area.post(area.north, "B-12")
    _ = area.post(area.river, "B-012")
    area.call_off(id, :postponed)
    expect area.entry(area.post(area.north, "B-012")).unit == "B-012"
  })
}

test "a unit is a repeat with its leading zeros kept, or with them dropped" {
  play(() => {
    area = District()
    expect repeats_of(area, "1-02", ["1-2", "01.2", "102", "12", "10-2", "1-20"])
      == ["1-2", "01.2", "102", "12"]
    expect repeats_of(area, "102", ["0102", "12"]) == ["0102"]
    expect repeats_of(area, "1-12", ["01/12", "11.2"]) == ["01/12"]
  })
}

test "a new unit needs a letter or a digit, apart from the word Unit" {
  play(() => {
    area = District()
    for unit in ["#", "..", "Unit", "(UNIT #)", "+", "\u{3164}"] {
      expect area.post(area.north, unit) fails e
        and e.message == "Enter the unit's number or letter."
        and e.field == "unit"
    }

    for unit in ["0", "A", "Unit 7", "Ж"] {
      expect area.entry(area.post(area.north, unit)).unit == unit
    }
  })
}

test "of two managers who post one unit at the same time, one is refused" {
  set_time_limit(5m)
  play(() => {
    area = District()
    managers = [copy area.manager, invited("mia", :manager).0]
    wanted = [details(area.north, "B-12"), details(area.north, "b12", "2027-03-09")]
    replies = simulate(only: [], () => {
      tasks.map_index(2, i => managers[i].post_call(Server.postings.post(wanted[i])))
    })

    winner = sole_winner(replies)
    expect replies[1 - winner].contains("Unit {wanted[winner].unit} is already on the roster.")
    listed = area.manager.send(Server.roster.upcoming()).flat_map(trip => trip.openings)
    expect listed.map(entry => copy entry.unit) == [Text(wanted[winner].unit)]
  })
}

test "the manager posts a trip's units one after another, and is told of a mistake" with test_tabs {
  play(() => {
    tab = District().manager.open_tab("/")
    tab.click("Post an opening")
    tab.type("Site", "Riverside")
    tab.type("Day", "2027-02-03")
    tab.type("Time at the site", "09:15")
    tab.type("Unit", "A1")
    tab.type("Note for the crew (optional)", "Disc lock")
    tab.click("Post")
    expect tab.is_visible("That day has already passed.") and tab.value("Unit") == "A1"

    tab.type("Day", "2027-03-03")
    tab.click("Post")
    expect tab.value("Unit") == "" and tab.is_focused("Unit")
    tab.type("Unit", "A2")
    tab.click("Post")
    expect tab.is_visible("Posted A1, A2.")
    tab.click("Close")
    expect tab.texts(css(".trip h2, .time-and-unit > *"))
      == ["Wed, Mar 3 · Riverside", "9:15 AM", "A1", "Disc lock", "9:15 AM", "A2"]
  })
}

test "a unit or a note that's too long is refused, and stays in its field" with test_tabs {
  play(() => {
    (tab, note) = (District().manager.open_tab("/"), "Note for the crew (optional)")
    tab.click("Post an opening")
    tab.type("Site", "Northgate")
    tab.type("Day", "2027-03-01")
    tab.type("Time at the site", "10:00")
    tab.type("Unit", "ABCDEFGHIJKLM")
    tab.click("Post")
    expect tab.texts(css(".field-error")) == ["Enter a unit number of up to 12 characters."]
    expect tab.value("Unit") == "ABCDEFGHIJKLM"

    tab.type("Unit", "ABCDEFGHIJKL")
    tab.type(note, "x".repeat(141))
    tab.click("Post")
    expect tab.texts(css(".field-error")) == ["Keep the note to 140 characters."]
    expect tab.value(note) == "x".repeat(141)

    tab.type(note, "x".repeat(140))
    tab.click("Post")
    expect tab.is_visible("Posted ABCDEFGHIJKL.")
  })
}
