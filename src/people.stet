// What managers do to other people's accounts. An export that takes Stet's `Staff` refuses everyone
// but a manager. Managers can demote or disable each other but not themselves, so one is always
// left.
//
// Nothing here sets a password or an address, since whoever can do that can sign in as anyone, and
// read what's private to them. People choose their own passwords, by a link that's mailed to them.
import calls { Edit }
import fields
import server/backend { After, Staff, Tx }
import server/members
import server/password_reset
import ./account_mail
import ./places
import ./roles
import ./roles { Role }
import ./sites
import ./state { database, State, UserName }

// If the role went to whoever joined first, a stranger could take over a new server. If no manager
// can sign in, a new ADMIN_EMAIL adds another, who can then disable the old ones.
pub fn add_first_manager() {
  members.add_admin_from_env_with(
    "ADMIN_EMAIL",
    "ADMIN_PASSWORD",
    database,
    Role.manager.rank(),
    (draft, manager) => {
      // Stet makes this change as the new manager, but the proof of `State.rules` can't see that.
      if not roles.is_manager(draft.tx.role) { panic("the first manager has a manager's rank") }
      draft.state.people.insert(manager.id, state.Person {
        name: "District Manager",
        site_id: none,
      })
    },
  )
}

pub data Profile { name: UserName, site_id: Text? }
pub Profile is fields.Fields

pub data Person {
  key id: Text,
  profile: Profile,
  workplace: Text,
  email: Text,
  role: Role,
  is_invited: Bool,
  is_disabled: Bool,
  is_me: Bool,
}

pub Person is fields.Fields

fn profile_of(db: State, id: Str) -> Profile {
  saved = db.people.get(id) else fail calls.not_found("They're no longer on the staff list.")
  Profile { name: saved.name, site_id: saved.site_id }
}

fn save_profile(edit db: State, edit tx: Tx, id: Str, profile: Profile) {
  if profile.site_id is some(site_id) { _ = sites.find(db, site_id) }
  db.people.put(id, state.Person { name: profile.name, site_id: profile.site_id })
  places.release_unfit(edit db, edit tx, id, has_left: false)
}

export query list(manager: Staff) -> List<Person> {
  database.members().list().items.map(member => Person {
    id: member.id,
    profile: profile_of(database.state(), member.id),
    workplace: database.state().workplace_name(member.id),
    email: member.name,
    role: roles.with_rank(member.role),
    is_invited: member.invited,
    is_disabled: member.disabled,
    is_me: member.id == manager.id,
  })
}

export mutation update(
  _: Staff,
  edit db: State,
  edit tx: Tx,
  id: Text,
  change: Edit<Profile>,
) -> Profile {
  profile = change.over(profile_of(db, id))
  save_profile(edit db, edit tx, id, profile)
  profile
}

// Adds a member, and mails them a link. Until they've used it, inviting them again sends a new one.
// Checking the mail settings needs a port, which a transaction can't use. So this returns `After`,
// and Invitation's `save` is the transaction.
export mutation invite(
  _: Staff,
  name: UserName,
  email: Text,
  role: Role,
  site_id: Text?,
) -> After<Invitation, ()> {
  account_mail.check_can_send()
  After(Invitation { name, email, role, site_id })
}

data Invitation { name: UserName, email: Text, role: Role, site_id: Text? }

Invitation is backend.Change {
  fn save(self, manager: Staff, edit db: State, edit tx: Tx) {
    member = password_reset.invite(edit tx, @email, members.as_staff(manager), database)
    members.set_role(edit tx, member.id, @role.rank(), members.as_staff(manager), database)
    save_profile(edit db, edit tx, member.id, Profile { name: @name, site_id: @site_id })
    db.inviters.put(member.id, tx.user_id)
  }
}

export mutation withdraw(manager: Staff, edit db: State, edit tx: Tx, id: Text) {
  remove_invited(manager, edit db, edit tx, id)
}

// Removes someone who hasn't accepted, which ends their link and frees their address.
fn remove_invited(manager: Staff, edit db: State, edit tx: Tx, id: Str) {
  members.withdraw_invitation(edit tx, id, members.as_staff(manager), database)
  db.people.remove(id)
  db.inviters.remove(id)
}

// Otherwise a manager who is removed could come back by a second address of their own.
fn withdraw_sent_by(manager: Staff, edit db: State, edit tx: Tx, sender_id: Text) {
  everyone = tx.members.list().items
  for member in everyone {
    if member.invited and db.inviters.get(member.id) == sender_id {
      remove_invited(manager, edit db, edit tx, member.id)
    }
  }
}

export mutation set_role(manager: Staff, edit db: State, edit tx: Tx, id: Text, role: Role) {
  members.set_role(edit tx, id, role.rank(), members.as_staff(manager), database)
  if role is not :manager { withdraw_sent_by(manager, edit db, edit tx, id) }
}

// For someone who has left. They're signed out and can't sign in, but their past work stays.
export mutation set_disabled(
  manager: Staff,
  edit db: State,
  edit tx: Tx,
  id: Text,
  is_disabled: Bool,
) {
  // No call-off could reach them, so they hold no place on any opening that's still on.
  claim if succeeds and is_disabled {
    every opening_id: Text {
      if db.openings.row(opening_id) is some(saved)
          and saved.called_off is none
          and saved.opened is none
          and old tx.now < saved.posting.closes {
        saved.crew.cutter != id and saved.crew.recorder != id and saved.crew.witness != id
      }
    }
  }

  if is_disabled {
    members.disable(edit tx, id, members.as_staff(manager), database)
    withdraw_sent_by(manager, edit db, edit tx, id)
    places.release_unfit(edit db, edit tx, id, has_left: true)
  } else {
    members.enable(edit tx, id, members.as_staff(manager), database)
  }
}
