import calls { Edit }
import tasks
import test_tabs { css }
import server/scenarios { becomes_true, checkpoint, kill, move_clock, start, wait }
import ./call_offs
import ./district { Morning, rezone_north, site_details, sole_winner, warned_of }
import ./history
import ./main { play }
import ./people
import ./places
import ./sites

with scenarios

test "only the recorder opens a unit, from its time onward, and only once" {
  play(() => {
    Morning { area, ann, bo, cy, id } = Morning()
    move_clock(59m)
    expect bo.open(id) fails e and e.message == "Unit A1 can't be opened before its time, 10:00 AM."
    move_clock(1m)
    for other in [ann.client, cy.client, copy area.manager] {
      expect other.send(Server.unlocking.open(id)) fails e
        and e.message == "Only the recorder for unit A1 can open it."
    }

    expect area.entry(id).status is :ready
    bo.open(id)
    expect area.entry(id).status is :opened and not area.entry(id).is_on
    move_clock(5m)
    expect bo.open(id) fails e and e.message == "Unit A1 was already opened at 10:00 AM."
  })
}

test "an opened unit keeps its crew and can't be called off, but can be posted again" {
  play(() => {
    Morning { area, ann, bo, cy, id } = Morning.opened()
    (refusal, since) = ("Unit A1 was already opened at 10:00 AM.", checkpoint())
    expect cy.client.send(Server.places.vacate(id, :witness, cy.id)) fails e
      and e.message == refusal
    expect area.manager.send(Server.places.vacate(id, :cutter, ann.id)) fails e
      and e.message == refusal
    expect cy.sign_up(id, :cutter) fails e and e.message == refusal
    move_clock(4h)
    expect area.call_off(id, :paid) fails e and e.message == refusal
    wait(30s)
    expect since.outgoing_calls("MAIL").is_empty()
    for worker in [ann, bo, cy] { expect warned_of(worker).is_empty() }

    expect area.entry(area.post(area.north, "A1", "2027-03-01", "16:00")).is_on
    expect area.crew(id) == ["ann", "bo", "cy"]
    expect area.call_off(id, :paid) fails e
      and e.message
        == "{refusal} Unit A1 has been posted again, and is still on. Call off its new opening. It's set for Mon, Mar 1 at 4:00 PM."
  })
}

test "a refused call-off gives the time of opening on the site's clock, even on a later day" {
  play(() => {
    Morning { area, bo, id, .. } = Morning()
    rezone_north(area, "America/Chicago")
    move_clock(10h + 25m)
    bo.open(id)
    move_clock(each(1h, 48h))
    expect area.call_off(id, :paid) fails e
      and e.message == "Unit A1 was already opened at 1:25 PM."
  })
}

type Setback = gives_up | is_disabled | moves

test "an opening that's no longer ready can't be opened" {
  play(() => {
    Morning { area, ann, bo, cy, id } = Morning()
    move_clock(1h + 4m)
    setback = each(Setback.gives_up, Setback.is_disabled, Setback.moves)
    match setback {
      :gives_up => ann.client.send(Server.places.vacate(id, :cutter, ann.id))
      :is_disabled => area.manager.send(Server.people.set_disabled(ann.id, true))
      :moves => area.set_profile(cy, "cy", area.north)
    }

    move_clock(1m)
    lacking = if setback is :moves {
      "it has a witness who works at another site"
    } else {
      "all three places are taken"
    }

    expect bo.open(id) fails e and e.message == "Unit A1 can't be opened until {lacking}."
    expect area.entry(id).status is :needs_crew
  })
}

test "a unit can be opened until midnight, when it's missed" {
  play(() => {
    Morning { bo, id, .. } = Morning()
    if each(true, false) {
      move_clock(14h + 59m)
      bo.open(id)
      expect bo.client.send(Server.history.of_opening(id)).lines[0].when == "Mar 1, 11:59 PM"
    } else {
      move_clock(15h)
      expect bo.open(id) fails e
        and e.message == "That opening's day has passed, so it can't be changed."
      expect bo.client.send(Server.history.of_opening(id)).entry.status is :missed
    }
  })
}

test "of opening a unit and calling it off or leaving its crew at once, just one happens" {
  set_time_limit(5m)
  play(() => {
    Morning { area, ann, bo, id, .. } = Morning()
    move_clock(1h)
    is_call_off = each(true, false)
    rival = if is_call_off {
      Server.call_offs.call_off(id, :paid)
    } else {
      Server.places.vacate(id, :cutter, ann.id)
    }

    (senders, sent) = ([copy bo.client, copy area.manager], [Server.unlocking.open(id), rival])
    replies = simulate(only: [], () => tasks.map_index(2, i => senders[i].post_call(sent[i])))
    if sole_winner(replies) == 0 {
      expect replies[1].contains("Unit A1 was already opened at 10:00 AM.")
      expect area.entry(id).status is :opened and area.crew(id) == ["ann", "bo", "cy"]
      expect warned_of(bo).is_empty()
    } else {
      expect replies[0].contains(if is_call_off { "Leave the lock alone." } else { "three places" })
      expect area.entry(id).status == if is_call_off { :called_off } else { :needs_crew }
    }
  })
}

test "opening is saved with its line of history or not at all, even if the server crashes" {
  set_time_limit(5m)
  play(() => {
    Morning { bo, id, .. } = Morning()
    move_clock(1h)
    reply = simulate(() => bo.client.post_call(Server.unlocking.open(id)))
    sheet = bo.client.send(Server.history.of_opening(id))
    is_opened = sheet.entry.status is :opened
    expect is_opened == (sheet.lines[0].text == "bo opened the unit.")
    expect is_opened or reply.end is not :status(200)
  })
}

// ## Through the page

test "the recorder opens a unit from a phone, and the filters stop counting it" with test_tabs {
  set_time_limit(2m)
  play(() => {
    Morning { area, ann, bo, cy, id } = Morning()
    _ = area.post(area.north, "A2", "2027-03-01")
    (phone, button) = (bo.client.open_tab("/"), "Open the unit A1 at Northgate")
    expect not phone.is_visible(button)
    move_clock(59m)
    for other in [ann.client, cy.client, copy area.manager] {
      expect not other.send(Server.history.of_opening(id)).entry.is_mine_to_open
    }

    phone.visit(each("/", "/openings/{id}"))
    phone.click(button)
    expect phone.is_visible("Open unit A1 at Northgate?")
    phone.click("Open it")
    expect phone.is_visible("Unit A1 can't be opened before its time, 10:00 AM.")
    move_clock(6m)
    phone.click("Not now")
    expect area.entry(id).status is :ready

    phone.click(button)
    phone.click("Open it")
    expect phone.is_visible("Opened") and phone.is_visible("at 10:05 AM")
    phone.visit("/")
    expect phone.texts(css(".filters button"))
      == ["All 1", "Need people 1", "Open to me 1", "Mine 0"]
    expect phone.texts(css(".unit, .standing")) == ["A1", "Opened", "A2", "Needs 3 people"]
    for tab in [phone, area.manager.open_tab("/")] {
      expect tab.count(css("[data-status=opened] button")) == 0
    }
  })
}

test "a recorder whose question is up at a call-off is told to leave the lock alone"
    with test_tabs {
  set_time_limit(2m)
  play(() => {
    Morning { area, bo, id, .. } = Morning()
    move_clock(1h + 5m)
    phone = bo.client.open_tab("/")
    phone.click("Open the unit A1 at Northgate")
    area.call_off(id, :paid)
    expect becomes_true(15s, () => phone.title() == "Leave the lock alone")
    phone.click("Open it")
    expect phone.texts(css("dialog .form-error"))
      == ["Unit A1 has been called off. Leave the lock alone."]
    expect area.entry(id).status is :called_off
  })
}

test "an opened unit shows its crew as they were, whoever is renamed, moved or disabled"
    with test_tabs {
  set_time_limit(2m)
  play(() => {
    Morning { area, ann, bo, cy, id } = Morning.opened()
    move_clock(4h)
    area.manager.send(Server.people.set_disabled(ann.id, true))
    area.set_profile(bo, "Robert", area.north)
    area.set_profile(cy, "cy", area.north)
    renaming = Edit.of(site_details("Riverside"), site_details("Quayside"))
    _ = area.manager.send(Server.sites.update(area.river, renaming))

    as_it_was: List<Text> = ["ann Northgate", "bo Northgate", "cy Riverside"]
    tab = bo.client.open_tab("/")
    expect tab.texts(css(".slot, .standing, .opened-at")) == as_it_was + ["Opened", "at 10:00 AM"]
    move_clock(24h)
    kill()
    start([])
    for path in ["/past", "/openings/{id}"] {
      tab.visit(path)
      expect tab.texts(css(".slot")) == as_it_was
      expect tab.texts(css(".standing, .opened-at")) == ["Opened", "at 10:00 AM"]
    }

    expect tab.texts(css(".history li > *"))[..2] == ["bo opened the unit.", "Mar 1, 10:00 AM"]
  })
}
