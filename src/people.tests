import tasks
import test_tabs { css }
import server/scenarios { anonymous, checkpoint, kill, move_clock, start, wait }
import ./account
import ./district {
  District, Morning, Team, hired, id_of, invited, mailed, mailed_code, sign_in_by_form, signed_in,
  site_details,
}
import ./history
import ./main { play }
import ./people
import ./places
import ./reset
import ./sites

test "the manager invites a deputy, demotes them, and disables them" with scenarios, test_tabs {
  play(() => {
    (office, since) = (signed_in("manager").open_tab("/account"), checkpoint())
    office.click("People")
    office.click("Invite someone")
    office.type("Their name", "ann")
    office.type("Their email", "ann@example.com")
    office.type("Their role", "Manager")
    office.click("Invite")
    anonymous().send(Server.reset.set_password(mailed_code("ann", since), "a-password"))

    ann = signed_in("ann")
    expect ann.send(Server.people.list()).size == 2
    office.click("Change ann")
    office.click("Remove as manager")
    expect ann.send(Server.people.list()) fails e and e.kind is :forbidden
    office.click("Change ann")
    office.click("Disable")
    expect office.is_visible("They'll be signed out, and taken off every opening that's still on.")
    office.click("Disable them")
    expect ann.send(Server.people.list()) fails e and e.kind is :signed_out
  })
}

test "staff can't invite, promote, disable or edit anyone" with scenarios {
  play(() => {
    ((ann, ann_id), (_, bo_id)) = (invited("ann"), invited("bo"))
    for call in [
      Server.people.invite("cy", "cy@example.com", :employee, none),
      Server.people.set_role(ann_id, :manager),
      Server.people.set_disabled(bo_id, true),
      Server.people.withdraw(bo_id),
    ] {
      expect ann.send(call) fails e and e.kind is :forbidden
    }

    change =
      Edit.of(Profile { name: "ann", site_id: none }, Profile { name: "Boss", site_id: none })
    expect ann.send(Server.people.update(ann_id, change)) fails e and e.kind is :forbidden
  })
}

test "a manager can disable another, even the first, but not themselves" with scenarios {
  play(() => {
    ((ann, ann_id), first) = (invited("ann", :manager), signed_in("manager"))
    ann.send(Server.people.set_disabled(id_of(ann, "manager"), true))
    expect first.send(Server.people.list()) fails e and e.kind is :signed_out
    expect ann.send(Server.people.set_disabled(ann_id, true)) fails e and e.kind is :forbidden
  })
}

test "of two managers who remove each other at the same time, one is left" with scenarios {
  set_time_limit(5m)
  play(() => {
    ((mia, mia_id), first) = (invited("mia", :manager), signed_in("manager"))
    (rivals, managers) = ([mia_id, id_of(first, "manager")], [copy first, mia])
    sent = if each(true, false) {
      rivals.map(id => Server.people.set_disabled(id, true))
    } else {
      rivals.map(id => Server.people.set_role(id, :employee))
    }

    replies = simulate(only: [], () => tasks.map_index(2, i => managers[i].post_call(sent[i])))
    expect replies.count(reply => reply.status() == 200) == 1
    for i, manager in managers {
      is_left = manager.post_call(Server.people.list()).status() == 200
      expect is_left == (replies[i].status() == 200)
    }
  })
}

test "an invitation can be withdrawn until it's accepted, so no place is left to a missing person"
    with scenarios {
  play(() => {
    area = District()
    (ann, id) = (hired("ann", area.river), area.post(area.north, "A1"))
    ann.sign_up(id, :witness)
    expect area.manager.send(Server.people.withdraw(ann.id)) fails e and e.kind is :invalid
    expect area.crew(id) == ["", "", "ann"]

    area.manager.send(Server.people.invite("bo", "bo@example.com", :employee, area.north))
    area.manager.send(Server.people.withdraw(id_of(area.manager, "bo")))
    expect area.manager.send(Server.people.list()).size == 2
  })
}

test "the menu of someone who hasn't accepted offers to withdraw their invitation"
    with scenarios, test_tabs {
  play(() => {
    manager = signed_in("manager")
    manager.send(Server.people.invite("eve", "eve@example.com", :employee, none))
    office = manager.open_tab("/people")
    expect office.is_visible("eve@example.com")
    office.click("Change eve")
    expect office.texts(css("[role=menuitem]"))
      == ["Edit name or site", "Make a manager", "Withdraw the invitation"]
    office.click("Withdraw the invitation")
    expect office.texts(css("tbody td:nth-child(3)")) == ["manager@example.com"]
  })
}

test "a new ADMIN_EMAIL adds a manager, but an employee's address changes nothing" with scenarios {
  play(() => {
    ann = hired("ann", District().north)
    for name in ["ann", "mia"] {
      kill()
      start(["ADMIN_EMAIL={name}@example.com"])
    }

    (employee, added) =
      (ann.client.send(Server.account.me()), signed_in("mia").send(Server.account.me()))
    expect not employee.is_manager and employee.workplace == "Northgate"
    expect added.is_manager and added.workplace == "No site"
  })
}

test "the manager says where someone works, which has to be a real site" with scenarios, test_tabs {
  play(() => {
    (manager, (ann, _)) = (signed_in("manager"), invited("ann"))
    _ = manager.send(Server.sites.add(site_details("Northgate")))
    office = manager.open_tab("/people")
    office.click("Change ann")
    office.click("Edit name or site")
    office.type("Works at", "Northgate")
    office.click("Save")
    expect office.texts(css("tbody td:nth-child(2)")) == ["Northgate", "No site"]
    expect ann.send(Server.account.me()).workplace == "Northgate"
    expect manager.send(Server.people.invite("bo", "bo@example.com", :employee, "nowhere")) fails e
      and e.message == "There's no such site."
  })
}

test "someone who moves to a site stops being its witness, and someone who leaves stops everything"
    with scenarios {
  play(() => {
    area = District()
    cy = hired("cy", area.river)
    (witnessed, cut, paid) =
      (area.post(area.north, "A1"), area.post(area.north, "A2"), area.post(area.north, "A3"))
    cy.sign_up(witnessed, :witness)
    cy.sign_up(cut, :cutter)
    cy.sign_up(paid, :witness)
    area.call_off(paid, :paid)

    area.set_profile(cy, "cy", area.river)
    expect area.crew(witnessed) == ["", "", "cy"]
    area.set_profile(cy, "cy", area.north)
    expect area.crew(witnessed) == ["", "", ""] and area.crew(cut) == ["cy", "", ""]
    area.manager.send(Server.people.set_disabled(cy.id, true))
    expect area.crew(cut) == ["", "", ""] and area.crew(paid) == ["", "", "cy"]
  })
}

test "an opening that has begun keeps a witness who moves to its site, but isn't ready"
    with scenarios, test_tabs {
  play(() => {
    area = District()
    (cy, id) = (hired("cy", area.river), area.post(area.north, "A1", "2027-03-01"))
    hired("ann", area.north).sign_up(id, :cutter)
    hired("bo", area.river).sign_up(id, :recorder)
    cy.sign_up(id, :witness)
    move_clock(1h + 5m)
    area.set_profile(cy, "cy", area.north)
    expect area.crew(id) == ["ann", "bo", "cy"] and area.entry(id).status is :needs_crew
    expect area.manager.open_tab("/").texts(css(".standing")) == ["Needs another witness"]
  })
}

test "a cutter who is disabled after the opening's time loses the place, and it isn't ready"
    with scenarios, test_tabs {
  set_time_limit(2m)
  play(() => {
    Team { area, ann, bo, cy } = Team()
    di = hired("di", area.north)
    (begun, past, paid) = (
      area.post(area.north, "A1"),
      area.post(area.north, "A2", "2027-03-01"),
      area.post(area.north, "A3"),
    )
    for id in [begun, past, paid] { ann.sign_up(id, :cutter) }
    bo.sign_up(begun, :recorder)
    cy.sign_up(begun, :witness)
    area.call_off(paid, :paid)
    move_clock(25h + 5m)
    expect area.entry(begun).status is :ready

    area.manager.send(Server.people.set_disabled(ann.id, true))
    expect area.crew(begun) == ["", "bo", "cy"]
    office = area.manager.open_tab("/openings/{begun}")
    expect office.texts(css(".standing")) == ["Needs a lock cutter"]
    expect office.texts(css(".history div")).filter(line => line.contains("ann"))
      == ["District Manager took ann off as lock cutter.", "ann signed up as lock cutter."]
    for id in [past, paid] {
      expect area.manager.send(Server.history.of_opening(id)).entry.slots[0].holder?.name == "ann"
    }

    area.manager.send(Server.people.set_disabled(ann.id, false))
    expect area.crew(begun) == ["", "bo", "cy"]
    di.sign_up(begun, :cutter)
    expect area.entry(begun).status is :ready
  })
}

test "a disabled cutter's open tab hides the roster, and once she's enabled her place is gone"
    with scenarios, test_tabs {
  set_time_limit(5m)
  play(() => {
    Morning { area, ann, .. } = Morning()
    (yard, office, since) =
      (ann.client.open_tab("/"), area.manager.open_tab("/people"), checkpoint())
    expect yard.is_visible("A1")
    office.click("Change ann")
    office.click("Disable")
    office.click("Disable them")
    wait(6m)
    expect yard.title() == "Sign in again" and yard.is_visible("Your session has ended.")
    expect not yard.screen().contains("A1") and mailed("ann", since).is_empty()

    office.click("Change ann")
    office.click("Enable")
    sign_in_by_form(yard, "ann", "a-password")
    expect yard.texts(css(".unit, .standing")) == ["A1", "Needs a lock cutter"]
  })
}

test "someone who is disabled just as they sign up is left with no place" with scenarios {
  set_time_limit(5m)
  play(() => {
    area = District()
    cy = hired("cy", area.river)
    ids = ["A1", "A2", "A3"].map(unit => area.post(area.north, unit, "2027-03-01"))
    cy.sign_up(ids[0], :cutter)
    move_clock(2h)
    senders = [copy area.manager, copy cy.client, copy cy.client]
    sent = [
      Server.people.set_disabled(cy.id, true),
      Server.places.sign_up(ids[1], :recorder),
      Server.places.witness_all([ids[2]]),
    ]
    simulate(only: [], () => {
      replies = tasks.map_index(3, i => senders[i].post_call(sent[i]))
      expect replies[0].status() == 200
      expect replies.all(reply => reply.status() is 200 | 401)
      for id in ids { expect area.crew(id) == ["", "", ""] }
    })
  })
}
