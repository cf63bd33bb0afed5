import test_tabs { css }
import server/scenarios { move_clock }
import ./district { District, hired, invited, rezone_north, signed_in, site_details, warned_of }
import ./main { play }
import ./roster

test "the manager adds a site and corrects it" with scenarios, test_tabs {
  play(() => {
    tab = signed_in("manager").open_tab("/")
    tab.click("Add your sites")
    tab.click("Add a site")
    tab.type("Name", "Nortgate")
    tab.type("Address", "12 Mill Road")
    tab.type("Time zone", "new york")
    tab.click("America/New York")
    tab.click("Save")
    tab.click("Edit Nortgate")
    tab.type("Name", "Northgate")
    tab.click("Save")
    expect tab.texts(css("tbody td")) == ["Northgate", "12 Mill Road", "America/New York", "Edit"]
  })
}

test "a site needs a name of its own and a real time zone" with scenarios {
  play(() => {
    manager = signed_in("manager")
    _ = manager.send(Server.sites.add(site_details("Northgate")))
    expect manager.send(Server.sites.add(site_details(" NORTHGATE"))) fails e
      and e.message == "There's already a site with that name."
    expect manager.send(Server.sites.add(site_details("Riverside", "Mars/Olympus"))) fails e
      and e.message == "Choose a time zone from the list."
  })
}

test "a site's name is taken even if it's pasted with another kind of space or dash"
    with scenarios {
  play(() => {
    manager = signed_in("manager")
    _ = manager.send(Server.sites.add(site_details("I-35 North")))
    spellings: List<SiteName> = [
      "I-35\u{a0}North",
      "I\u{2011}35 North",
      "I-35 North\u{200b}",
      "I-35  North",
      "I\u{2212}35 North",
    ]
    for name in spellings {
      expect manager.send(Server.sites.add(site_details(name))) fails e
        and e.message == "There's already a site with that name."
    }

    _ = manager.send(Server.sites.add(site_details("I-35 South")))
  })
}

test "a site is known by its words, whatever spaces and dashes come between them" {
  gaps: [Str] = [
    " ",
    "\u{a0}",
    "\u{1680}",
    "\u{2028}",
    "\u{3000}",
    "-",
    "\u{2011}",
    "\u{2014}",
    "\u{2212}",
  ]
  first = gaps[each(0..gaps.size)]
  for second in gaps + ["", "\u{200b}", "\u{ad}", " - "] {
    key = plain_spelling("{second}mill{first}{second}ROAD 1{first}12")
    expect key == plain_spelling("Mill Road 1-12")
    expect key != plain_spelling("Mill Road 11-2") and key != plain_spelling("Hill Road 1-12")
  }
}

test "staff can't add or change a site" with scenarios {
  play(() => {
    (ann, details) = (invited("ann").0, site_details("Northgate"))
    id = signed_in("manager").send(Server.sites.add(details))
    expect ann.send(Server.sites.add(site_details("Riverside"))) fails e
      and e.message == "Only a manager can add a site."
    expect ann.send(Server.sites.update(id, Edit.of(details, site_details("Mine")))) fails e
      and e.message == "Only a manager can change a site."
  })
}

test "once a site's zone is corrected, an opening can still be called off before its time"
    with scenarios {
  play(() => {
    area = District()
    id = area.post(area.north, "A1", "2027-03-01", "17:00")
    rezone_north(area, "America/Los_Angeles")
    move_clock(15h + 10m)  // It's 16:10 there.
    area.call_off(id, :paid)
    expect area.entry(id).status is :called_off
  })
}

test "a site's upcoming openings close at its new zone's midnight, and no others move"
    with scenarios {
  play(() => {
    area = District()
    ann = hired("ann", area.river)
    _ = area.post(area.north, "gone", "2027-03-01")
    _ = area.post(area.river, "R1")
    (on, off) = (area.post(area.north, "A1"), area.post(area.north, "A2", at: "11:00"))
    for id in [on, off] { ann.sign_up(id, :witness) }
    area.call_off(off, :paid)
    ann.confirm(off)
    in_utc = area.entry(on).starts

    move_clock(16h)  // It's 01:00 on the openings' day in UTC.
    (time_zone, behind) = each(("America/Chicago", 6h), ("Asia/Tokyo", -9h))
    rezone_north(area, time_zone)
    expect area.entry(on).starts == in_utc + behind and area.crew(on) == ["", "", "ann"]
    expect listed_units(area) == ["A1", "A2", "R1"]

    move_clock(23h + behind - 1m)
    expect area.entry(on).is_on and warned_of(ann).size == 1
    move_clock(1m)
    expect listed_units(area).join(" ") == if behind < 0h { "R1" } else { "" }
  })
}

fn listed_units(area: District) -> List<Text> {
  trips = area.manager.send(Server.roster.upcoming())
  trips.flat_map(trip => trip.openings).map(entry => copy entry.unit)
}

test "a zone is refused if it would end an opening, but not if its clocks skip one's time"
    with scenarios {
  play(() => {
    area = District()
    (today, skipped) = (
      area.post(area.north, "A1", "2027-03-01", "17:00"),
      area.post(area.north, "A2", "2027-03-14", "02:30"),
    )
    in_utc = area.entry(skipped).starts
    move_clock(6h)
    expect rezone_north(area, "Asia/Tokyo") fails e
      and e.message.starts_with("Unit A1's day is already over in that zone.")
    rezone_north(area, "America/Chicago")
    expect area.entry(today).is_on and area.entry(skipped).starts == in_utc + 6h
  })
}
