// What becomes of an invitation when its sender stops being a manager.
import server/scenarios { TestClient, anonymous, checkpoint, kill, start }
import ./account { mailed_code, signed_in }
import ./main { play }
import ./people { invited }
import ./reset
import ./roles { Role }

with scenarios

// Returns the code in the link that they're mailed.
fn invite(sender: TestClient, name: Str, role: Role = :employee) -> Text {
  since = checkpoint()
  sender.send(Server.people.invite(name, "{name}@example.com", role, none))
  mailed_code(name, since)
}

fn sets_password(code: Str) -> Bool {
  anonymous().send(Server.reset.set_password(code, "a-password")) catch e {
    expect e.code == "bad-link"
    return false
  }

  true
}

fn names_listed(manager: TestClient) -> List<Text> {
  manager.send(Server.people.list()).map(person => Text(person.profile.name)).sorted()
}

type Removal = disabling | demotion

fn remove(manager: TestClient, id: Str, removal: Removal) {
  match removal {
    :disabling => manager.send(Server.people.set_disabled(id, true))
    :demotion => manager.send(Server.people.set_role(id, :employee))
  }
}

fn restore(manager: TestClient, id: Str, removal: Removal) {
  match removal {
    :disabling => manager.send(Server.people.set_disabled(id, false))
    :demotion => manager.send(Server.people.set_role(id, :manager))
  }
}

test "a manager who is disabled or demoted can't get back in by an invitation of their own" {
  set_time_limit(2m)
  play(() => {
    (manager, (dee, dee_id)) = (signed_in("manager"), invited("dee", :manager))
    expect sets_password(invite(dee, "gus"))
    withdrawn = [invite(dee, "dee2", :manager), invite(dee, "eve")]
    _ = invite(dee, "flo")
    flos_code = invite(manager, "flo")
    kill()
    start([])

    removal = each(Removal.disabling, Removal.demotion)
    remove(manager, dee_id, removal)
    for code in withdrawn { expect not sets_password(code) }
    expect names_listed(manager) == ["District Manager", "dee", "flo", "gus"]
    expect sets_password(flos_code)
    for name in ["flo", "gus"] {
      expect signed_in(name).send(Server.account.me()).name == name
    }

    restore(manager, dee_id, removal)
    for code in withdrawn { expect not sets_password(code) }
    expect sets_password(invite(manager, "eve"))
  })
}
