import calls { Edit }
import time
import server/access_test { Customer }
import server/scenarios { Reply, anonymous, checkpoint }
import server/two_worlds
import ../share/terms { Place }
import ./account
import ./call_offs
import ./district { District, details, hired, invited, mailed_code, signed_in, site_details }
import ./follow_ups
import ./main { play }
import ./people
import ./places
import ./postings
import ./reset
import ./roster
import ./sites

// The staff all work on one roster, so its routes are shared. This tries every export, including
// any that's added later, as an employee, as someone who has signed out and as someone who has
// left.
test "each route refuses those who may not use it" with scenarios {
  set_time_limit(5m)
  access_test.run(play, set_up_users, [:shared("/*")])
}

// The test above lets a `:shared` route send anything. This one plays a scene twice, changing only
// a secret, and fails if any route then sends an outsider something different.
test "only a manager can tell what someone's email address is" with scenarios {
  set_time_limit(5m)
  two_worlds.run(play, worlds => {
    (manager, (bo, _)) = (signed_in("manager"), invited("bo"))
    _ = worlds.secretly_either(
      owner: manager,
      outsiders: [bo, anonymous()],
      () => manager.post_call(Server.people.invite("Ann", "ann@example.com", :employee, none)),
      () => manager.post_call(Server.people.invite("Ann", "amy@example.com", :employee, none)),
    )

    // The test can't think of arguments for these by itself.
    _ = bo.post_call(Server.sites.add(site_details("Northgate")))
    _ = bo.post_call(Server.postings.post(details("nowhere", "A1")))
  })
}

test "a crew, a history, a warning or a refusal doesn't give away an address" with scenarios {
  set_time_limit(5m)

  // The search would sign in with Ann's own password, so the scene tries a wrong one instead.
  with_her_password = "POST /_calls/account/sign_in"
  two_worlds.run(
    play,
    worlds => {
      area = District()
      (bo, id, paid) =
        (hired("bo", area.river), area.post(area.north, "A1"), area.post(area.north, "A2"))
      bo.sign_up(paid, :cutter)
      _ = worlds.secretly_either(
        owner: area.manager,
        outsiders: [copy bo.client, anonymous()],
        () => ann_witnesses(area, "ann", [id, paid]),
        () => ann_witnesses(area, "amy", [id, paid]),
      )

      area.call_off(paid, :paid)
      for call in [Server.places.sign_up(id, :witness), Server.places.witness_all([id])] {
        expect bo.client.post_call(call).contains("Ann got there first")
      }

      for outsider in [copy bo.client, anonymous()] {
        expect outsider.post_call(Server.follow_ups.dismiss(paid, "Paid")).status() is 401 | 403
      }

      guess = Server.account.sign_in("ann@example.com", "a-wrong-one")
      expect anonymous().post_call(guess).status() == 400
    },
    except: [with_her_password],
  )
}

// She has the same name in both worlds, and only her `mailbox` differs.
fn ann_witnesses(area: District, mailbox: Str, ids: List<Text>) -> Reply {
  since = checkpoint()
  area.manager.send(Server.people.invite("Ann", "{mailbox}@example.com", :employee, area.river))
  anonymous().send(Server.reset.set_password(mailed_code(mailbox, since), "a-password"))
  signed_in(mailbox).post_call(Server.places.witness_all(ids))
}

// These list what's allowed, so that a route that's added later has to be refused or listed.
const only_for_managers = """
  /_calls/* except /_calls/account/* /_calls/reset/* /_calls/session /_calls/sign_out
  /_calls/call_offs/confirm /_calls/call_offs/my_warnings
  /_calls/history/* /_calls/places/* /_calls/roster/* /_calls/sites/list /_calls/sites/time_zones
  /_calls/records/* /_calls/unlocking/open
  """

const only_when_signed_in = """
  /_calls/* except /_calls/account/sign_in /_calls/reset/* /_calls/session /_calls/sign_out
  """

// This is called for each of two users, on one server.
fn set_up_users(name: Str) -> Customer {
  manager = signed_in("manager")
  home_id = manager.send(Server.sites.add(site_details("Home {name}")))
  ((employee, employee_id), (signed_out, _)) =
    (invited(name, site_id: home_id), invited("old-{name}"))
  expect signed_out.post("/_calls/sign_out", "").status() == 204
  (leaver, leaver_id) = invited("left-{name}")
  manager.send(Server.people.set_disabled(leaver_id, true))
  site_id = manager.send(Server.sites.add(site_details("Site {name}")))
  id = manager.send(Server.postings.post(details(site_id, "A1")))
  for place in Place.all {
    employee.send(Server.places.sign_up(id, place))
    employee.send(Server.places.vacate(id, place, employee_id))
  }

  employee.send(Server.places.witness_all([id]))
  employee.send(Server.places.sign_up(id, :cutter))
  paid_id = manager.send(Server.postings.post(details(site_id, "A2")))
  employee.send(Server.places.sign_up(paid_id, :cutter))
  manager.send(Server.call_offs.call_off(paid_id, :paid))
  employee.send(Server.call_offs.confirm(paid_id))
  _ = manager.send(Server.call_offs.correct_reason(paid_id, Edit.of(:paid, :mistake)))
  postponed_id = manager.send(Server.postings.post(details(site_id, "A3")))
  manager.send(Server.call_offs.call_off(postponed_id, :postponed))
  manager.send(Server.follow_ups.dismiss(postponed_id, "The tenant has moved out"))
  _ = employee.send(Server.roster.past(time.YearMonth.parse("2027-02")))
  Customer {
    people: [copy employee],
    staff: [manager],
    staff_only: [
      "/_calls/call_offs/call_off", "/_calls/people/*", "/_calls/postings/*", "/_calls/sites/add",
      "/_calls/sites/update", "/_calls/follow_ups/*", "/_calls/call_offs/correct_reason",
    ],
    refused: [
      (employee, only_for_managers),
      (signed_out, only_when_signed_in),
      (leaver, only_when_signed_in),
    ],
  }
}
