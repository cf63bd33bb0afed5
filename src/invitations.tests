// What becomes of an invitation when its sender stops being a manager.
import tasks
import test_tabs
import server/scenarios { TestClient, anonymous, checkpoint, kill, move_clock, start }
import ./account
import ./district { id_of, invited, mailed_code, signed_in }
import ./main { play, play_on_old_data }
import ./people
import ./reset
import ./roles { Role }

with scenarios

// Returns the code in the link that they're mailed.
fn invite(sender: TestClient, name: Str, role: Role = :employee) -> Text {
  since = checkpoint()
  sender.send(Server.people.invite(name, "{name}@example.com", role, none))
  mailed_code(name, since)
}

fn sets_password(code: Str) -> Bool {
  anonymous().send(Server.reset.set_password(code, "a-password")) catch e {
    expect e.code == "bad-link"
    return false
  }

  true
}

fn names_listed(manager: TestClient) -> List<Text> {
  manager.send(Server.people.list()).map(person => Text(person.profile.name)).sorted()
}

type Removal = disabling | demotion

fn remove(manager: TestClient, id: Str, removal: Removal) {
  match removal {
    :disabling => manager.send(Server.people.set_disabled(id, true))
    :demotion => manager.send(Server.people.set_role(id, :employee))
  }
}

fn restore(manager: TestClient, id: Str, removal: Removal) {
  match removal {
    :disabling => manager.send(Server.people.set_disabled(id, false))
    :demotion => manager.send(Server.people.set_role(id, :manager))
  }
}

test "a manager who is disabled or demoted can't get back in by an invitation of their own" {
  set_time_limit(2m)
  play(() => {
    (manager, (dee, dee_id)) = (signed_in("manager"), invited("dee", :manager))
    expect sets_password(invite(dee, "gus"))
    withdrawn = [invite(dee, "dee2", :manager), invite(dee, "eve")]
    _ = invite(dee, "flo")
    flos_code = invite(manager, "flo")
    kill()
    start([])

    removal = each(Removal.disabling, Removal.demotion)
    remove(manager, dee_id, removal)
    for code in withdrawn { expect not sets_password(code) }
    expect names_listed(manager) == ["District Manager", "dee", "flo", "gus"]
    expect sets_password(flos_code)
    for name in ["flo", "gus"] {
      expect signed_in(name).send(Server.account.me()).name == name
    }

    restore(manager, dee_id, removal)
    for code in withdrawn { expect not sets_password(code) }
    expect sets_password(invite(manager, "eve"))
  })
}

type Deputy = dee | mia
type Guest = eve | flo

// An invitation with no deputy is sent by the District Manager.
type Step =
  | invite(Guest, Role, Deputy?)
  | accept(Guest)
  | withdraw(Guest)
  | remove(Deputy, Removal)
  | restore(Deputy, Removal)
  | restart

type Steps = List<Step> where it.size <= 12

data Pending { code: Text, sender: Deputy? }

test "a link works just while its last sender has been a manager ever since" (steps: Steps) {
  set_time_limit(5m)
  play(() => {
    manager = signed_in("manager")
    deputy_ids = Deputy.all.map(deputy => invited(deputy.name, :manager).1)
    var pending = Map<Guest, Pending>(), joined = Set<Guest>(), removals = Set<(Deputy, Removal)>()
    var codes = List<Text>()

    // Random steps seldom have a deputy invite anyone before they're removed.
    opening: List<Step> = [:invite(:eve, :manager, :dee), :invite(:flo, :employee, :mia)]
    for step in opening + steps {
      match step {
        :invite(guest, role, sender) => {
          if joined.has(guest) or removals.any(it => it.0 == sender) { continue }
          code = invite(signed_in(sender?.name else "manager"), guest.name, role)
          codes.push(code)
          pending[guest] = Pending { code, sender }
        }
        :accept(guest) => if pending.swap_remove(guest) is some(sent) {
          expect sets_password(sent.code)
          codes.retain(code => code != sent.code)
          joined.add(guest)
        }
        :withdraw(guest) => if pending.swap_remove(guest) is not none {
          manager.send(Server.people.withdraw(id_of(manager, guest.name)))
        }
        :remove(deputy, removal) => {
          remove(manager, deputy_ids[Int(deputy)], removal)
          removals.add((deputy, removal))
          pending.retain((_, sent) => sent.sender != deputy)
        }
        :restore(deputy, removal) => {
          restore(manager, deputy_ids[Int(deputy)], removal)
          removals.swap_remove((deputy, removal))
        }
        :restart => {
          kill()
          start([])
        }
      }

      listed = names_listed(manager)
      for guest in Guest.all {
        expect listed.has(guest.name) == (pending.has(guest) or joined.has(guest))
      }
    }

    for code in codes {
      expect sets_password(code) == pending.any((_, sent) => sent.code == code)
    }
  })
}

test "an invitation that's sent just as its sender is removed is refused or withdrawn" {
  set_time_limit(5m)
  play(() => {
    (manager, (dee, dee_id)) = (signed_in("manager"), invited("dee", :manager))
    senders = [copy manager, dee]
    sent = [
      each(Server.people.set_disabled(dee_id, true), Server.people.set_role(dee_id, :employee)),
      Server.people.invite("dee2", "dee2@example.com", :manager, none),
    ]
    simulate(only: [], () => {
      replies = tasks.map_index(2, i => senders[i].post_call(sent[i]))
      expect replies[0].status() == 200 and replies[1].status() is 200 | 401 | 403
      expect names_listed(manager) == ["District Manager", "dee"]
    })
  })
}

test "a link that's used just as its sender is disabled either makes an account or is withdrawn" {
  set_time_limit(5m)
  play(() => {
    (manager, (dee, dee_id)) = (signed_in("manager"), invited("dee", :manager))
    senders = [copy manager, anonymous()]
    sent = [
      Server.people.set_disabled(dee_id, true),
      Server.reset.set_password(invite(dee, "eve"), "a-password"),
    ]
    simulate(only: [], () => {
      replies = tasks.map_index(2, i => senders[i].post_call(sent[i]))
      expect replies[0].status() == 200
      expect names_listed(manager).has("eve") == (replies[1].status() == 200)
    })
  })
}

test "the question before disabling a manager says that their invitations go too" with test_tabs {
  set_time_limit(2m)
  play(() => {
    _ = invite(invited("dee", :manager).0, "eve")
    office = signed_in("manager").open_tab("/people")
    expect office.is_visible("eve@example.com")
    office.click("Change dee")
    office.click("Disable")
    expect office.is_visible(
      "They'll be signed out, and taken off every opening that's still on. Any invitation that they were the last to send is withdrawn, unless it's been accepted."
    )
    office.click("Disable them")
    expect not office.is_visible("eve@example.com")
  })
}

// The last release that didn't keep senders saved these, in a scene. Dee is a manager, and has just
// invited Eve and Flo.
const old_invitations = embed "old_invitations/"
const eves_old_code = "1d14f298811f907c5f6dcef0fd164d9n"

test "an invitation that an older release sent stays, unless it's been sent again" {
  play_on_old_data(old_invitations, () => {
    // Each scene numbers its requests alike, so until then these would be taken for repeats.
    move_clock(48h)
    manager = signed_in("manager")
    flos_code = invite(signed_in("dee"), "flo")
    remove(manager, id_of(manager, "dee"), each(Removal.disabling, Removal.demotion))
    expect names_listed(manager) == ["District Manager", "dee", "eve"]
    expect sets_password(eves_old_code) and not sets_password(flos_code)
  })
}
