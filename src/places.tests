import tasks
import test_tabs { css }
import server/scenarios { anonymous, becomes_true, kill, move_clock, start, wait }
import ./district { District, Team, hired, site_details, sole_winner }
import ./history
import ./main { play }
import ./sites

with scenarios

test "an opening is ready once its third place is taken, until someone leaves" {
  play(() => {
    Team { area, ann, bo, cy } = Team()
    id = area.post(area.north, "A1")
    ann.sign_up(id, :cutter)
    cy.sign_up(id, :recorder)
    cy.sign_up(id, :witness)
    expect area.crew(id) == ["ann", "", "cy"] and area.entry(id).status is :needs_crew
    bo.sign_up(id, :recorder)
    expect area.entry(id).status is :ready
    ann.client.send(Server.places.vacate(id, :cutter, ann.id))
    expect area.crew(id) == ["", "bo", "cy"] and area.entry(id).status is :needs_crew
  })
}

test "only someone from another site can be the witness" {
  play(() => {
    area = District()
    (ann, id) = (hired("ann", area.north), area.post(area.north, "A1"))
    ann.sign_up(id, :cutter)
    witnessing = Server.places.sign_up(id, :witness)
    expect ann.client.send(witnessing) fails e
      and e.message.ends_with("you work at this one. You're still the lock cutter.")
    expect area.manager.send(witnessing) fails e and e.message.ends_with("you have no site yet.")
    expect anonymous().send(witnessing) fails e and e.kind is :signed_out
    expect area.crew(id) == ["ann", "", ""]
  })
}

test "two people race for the last place, and the loser keeps what they held" {
  set_time_limit(5m)
  play(() => {
    area = District()
    racers = [hired("ann", area.river), hired("bo", area.river)]
    id = area.post(area.north, "A1")
    racers[0].sign_up(id, :cutter)
    racers[1].sign_up(id, :recorder)
    simulate(only: [], () => {
      replies =
        tasks.map_index(2, i => racers[i].client.post_call(Server.places.sign_up(id, :witness)))
      expect replies.count(reply => reply.status() == 200) == 1
      if replies[0].status() == 200 {
        expect area.crew(id) == ["", "bo", "ann"]
      } else {
        expect area.crew(id) == ["ann", "", "bo"]
      }
    })
  })
}

test "two newcomers race for the place that makes an opening ready" {
  set_time_limit(5m)
  play(() => {
    area = District()
    racers = [hired("ann", area.river), hired("bo", area.river)]
    (id, elsewhere) = (area.post(area.north, "A1"), area.post(area.north, "A2"))
    racers[0].sign_up(elsewhere, :cutter)
    racers[1].sign_up(elsewhere, :witness)
    (last, filled) = each((Place.witness, Place.cutter), (Place.cutter, Place.witness))
    hired("cy", area.river).sign_up(id, filled)
    area.manager.send(Server.places.sign_up(id, :recorder))
    expect area.entry(id).status is :needs_crew

    replies = simulate(only: [], () => {
      tasks.map_index(2, i => racers[i].client.post_call(Server.places.sign_up(id, last)))
    })

    winner = sole_winner(replies)
    name = ["ann", "bo"][winner]
    expect replies[1 - winner].contains("{name} got there first")
    names = area.crew(id)
    expect names[Int(last)] == name
      and names[Int(filled)] == "cy"
      and names[1] == "District Manager"
    expect area.entry(id).status is :ready
    expect area.crew(elsewhere) == ["ann", "", "bo"]
  })
}

test "two people race for a whole trip from its two ends, and one gets all of it" {
  set_time_limit(5m)
  play(() => {
    area = District()
    racers = [hired("ann", area.river), hired("bo", area.river)]
    (ids, elsewhere) =
      (["A1", "A2", "A3"].map(unit => area.post(area.north, unit)), area.post(area.north, "A4"))
    racers[0].sign_up(elsewhere, :cutter)
    racers[1].sign_up(elsewhere, :witness)
    sent = [Server.places.witness_all(ids), Server.places.witness_all(ids.reversed())]
    replies = simulate(only: [], () => tasks.map_index(2, i => racers[i].client.post_call(sent[i])))

    winner = sole_winner(replies)
    expect replies[1 - winner].contains("None of your places have changed.")
    for id in ids { expect area.crew(id).join("/") == ["//ann", "//bo"][winner] }
    expect area.crew(elsewhere) == ["ann", "", "bo"]
  })
}

test "a whole trip races a move on its last opening, and the loser keeps what they held" {
  set_time_limit(5m)
  play(() => {
    area = District()
    racers = [hired("ann", area.river), hired("bo", area.river)]
    ids = ["A1", "A2"].map(unit => area.post(area.north, unit))
    racers[1].sign_up(ids[1], :recorder)
    sent = [Server.places.witness_all(ids), Server.places.sign_up(ids[1], :witness)]
    replies = simulate(only: [], () => tasks.map_index(2, i => racers[i].client.post_call(sent[i])))

    crews = ids.map(id => area.crew(id).join("/"))
    if sole_winner(replies) == 0 {
      expect crews == ["//ann", "/bo/ann"]
    } else {
      expect crews == ["//", "//bo"]
    }
  })
}

test "a trip may repeat an opening, but one that can't be witnessed refuses all of it" {
  play(() => {
    area = District()
    (bo, id, paid) =
      (hired("bo", area.river), area.post(area.north, "A1"), area.post(area.north, "A2"))
    area.call_off(paid, :paid)
    for (other, why) in [
      (paid, "Unit A2 has been called off. Leave the lock alone."),
      (
        area.post(area.river, "R1"),
        "The witness has to work at another site, and you work at this one.",
      ),
    ] {
      expect bo.client.send(Server.places.witness_all([id, other])) fails e
        and e.message == "{why} None of your places have changed."
    }

    expect bo.client.send(Server.places.witness_all([id, "unknown"])) fails e
      and e.kind is :not_found
    bo.client.send(Server.places.witness_all([]))
    expect area.crew(id) == ["", "", ""]
    bo.client.send(Server.places.witness_all([id, id]))
    expect bo.client.send(Server.history.of_opening(id)).lines.map(line => copy line.text)
      == ["bo signed up as witness.", "District Manager posted the opening."]
  })
}

test "only the manager takes someone else off, and only the person whom she saw" {
  play(() => {
    area = District()
    (ann, bo, id) = (hired("ann", area.north), hired("bo", area.north), area.post(area.north, "A1"))
    ann.sign_up(id, :cutter)
    removing_ann = Server.places.vacate(id, :cutter, ann.id)
    expect bo.client.send(removing_ann) fails e
      and e.message == "Only a manager can take someone else off a crew."
    area.manager.send(removing_ann)
    bo.sign_up(id, :cutter)
    expect area.manager.send(removing_ann) fails e
      and e.message.contains("changed since you saw it")
    expect area.crew(id) == ["bo", "", ""]
  })
}

test "a crew can change until midnight at the site" {
  play(() => {
    area = District()
    lake = area.manager.send(Server.sites.add(site_details("Lakeview", "America/Chicago")))
    (ann, id) = (hired("ann", lake), area.post(lake, "A1", "2027-03-01"))
    move_clock(20h)  // It's 23:00 in Chicago, and already tomorrow in UTC.
    ann.sign_up(id, :cutter)
    move_clock(1h)
    for call in [Server.places.sign_up(id, :recorder), Server.places.vacate(id, :cutter, ann.id)] {
      expect ann.client.send(call) fails e and e.message.contains("day has passed")
    }
  })
}

test "a move is saved whole or not at all, even if the server crashes or its disk fails" {
  set_time_limit(5m)
  play(() => {
    area = District()
    (ann, id) = (hired("ann", area.river), area.post(area.north, "A1"))
    ann.sign_up(id, :cutter)
    _ = simulate(() => ann.client.post_call(Server.places.sign_up(id, :witness)))
    expect area.crew(id) == ["ann", "", ""] or area.crew(id) == ["", "", "ann"]
    ann.sign_up(id, :witness)
    kill()
    start([])
    expect area.crew(id) == ["", "", "ann"]
  })
}

test "a trip is saved whole or not at all, even if the server crashes or its disk fails" {
  set_time_limit(5m)
  play(() => {
    area = District()
    (bo, ids) = (hired("bo", area.river), ["A1", "A2"].map(unit => area.post(area.north, unit)))
    reply = simulate(() => bo.client.post_call(Server.places.witness_all(ids)))
    witnesses = ids.map(id => copy area.crew(id)[2])
    expect witnesses == ["bo", "bo"] or (witnesses == ["", ""] and reply.end is not :status(200))
  })
}

// ## Through the page

test "a row shows its crew, what's missing and what this person can take" with test_tabs {
  play(() => {
    Team { area, ann, bo, cy } = Team()
    id = area.post(area.north, "A1")
    (tab, row) = (ann.client.open_tab("/"), css(".slot, .standing"))
    expect tab.texts(row) == ["Sign up", "Sign up", "Open to other sites", "Needs 3 people"]
    tab.click("Sign up as recorder for A1 at Northgate")
    expect tab.texts(row) == ["Move here", "You", "Open to other sites", "Needs 2 people"]

    bo.sign_up(id, :cutter)
    expect becomes_true(15s, () => tab.is_visible("Needs a witness"))
    cy.sign_up(id, :witness)
    expect becomes_true(15s, () => tab.texts(row) == ["bo", "You", "cy Riverside", "Ready"])

    tab.click("Give up recorder for A1 at Northgate")
    tab.click("Give it up")
    expect tab.texts(row) == ["bo", "Sign up", "cy Riverside", "Needs a recorder"]
  })
}

test "whoever is beaten to the last place is told who got it, and what they still hold"
    with test_tabs {
  play(() => {
    area = District()
    (ann, bo, cy) = (hired("ann", area.north), hired("bo", area.river), hired("cy", area.river))
    id = area.post(area.north, "A1")
    ann.sign_up(id, :cutter)
    bo.sign_up(id, :recorder)
    tab = bo.client.open_tab("/")
    tab.set_network(:late_request(2s))
    tab.click("Move here as witness for A1 at Northgate")
    cy.sign_up(id, :witness)
    told = "cy got there first, and is the witness for unit A1. You're still the recorder."
    expect becomes_true(10s, () => tab.is_visible(told))
    expect area.crew(id) == ["ann", "bo", "cy"]
  })
}

test "a sign-up gets through when its request or its reply is lost" with test_tabs {
  play(() => {
    area = District()
    id = area.post(area.north, "A1")
    tab = hired("ann", area.north).client.open_tab("/")
    tab.set_network(each(:lost_request(1), :lost_reply(1)))
    tab.click("Sign up as lock cutter for A1 at Northgate")
    wait(45s)
    expect area.crew(id) == ["ann", "", ""] and tab.is_visible("You")
  })
}

test "one press witnesses all that a trip still needs, or else nothing" with test_tabs {
  play(() => {
    area = District()
    (bo, cy) = (hired("bo", area.river), hired("cy", area.river))
    ids = ["A1", "A2", "A3", "A4"].map(unit => area.post(area.north, unit))
    next_day = area.post(area.north, "A5", "2027-03-03")
    bo.sign_up(ids[0], :cutter)
    expect bo.client.send(Server.places.witness_all(ids)) fails e
      and e.message.starts_with("You're already the lock cutter for unit A1.")

    tab = bo.client.open_tab("/")
    tab.set_network(:late_request(2s))
    tab.click("Witness 3 in one trip")
    cy.sign_up(ids[3], :witness)
    told = "cy got there first, and is the witness for unit A4. None of your places have changed."
    expect becomes_true(10s, () => tab.is_visible(told))
    expect ids.map(id => area.crew(id).join("/")) == ["bo//", "//", "//", "//cy"]

    tab.set_network(:ok)
    tab.click("Witness 2 in one trip")
    expect ids.map(id => area.crew(id).join("/")) == ["bo//", "//bo", "//bo", "//cy"]
    expect area.crew(next_day) == ["", "", ""]
  })
}
