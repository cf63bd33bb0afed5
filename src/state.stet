// What the server saves, and the rules that it follows. Rows are held in memory, and each change is
// synced to a log on disk before the reply is sent.
import server/members
import server/saved_state
import server/store
import ./roles { Role }

// A form shows the message that follows each `where`.
pub type UserName = Text
  where not it.is_blank() and it.char_count() <= 100, "Enter a name of up to 100 characters."

pub type SiteName = Text
  where not it.is_blank() and it.char_count() <= 40, "Enter a name of up to 40 characters."

pub type Address = Text where it.char_count() <= 120, "Keep the address to 120 characters."

// `time_zone` is a name such as America/Chicago.
pub data Site { name: SiteName, address: Address, time_zone: Text }

// `site_id` is where they work. A district manager may have no site.
pub data Person { name: UserName, site_id: Text? }

// Everyone who is signed in may see all of these rows, so none of the tables is private.
pub type State {
  pub people: store.Table<Text, Person> = store.Table(),  // by account id
  pub sites: store.Table<Text, Site> = store.Table(),     // by id
}

pub State is store.Tables

pub fn State.name_of(self, person_id: Str) -> Text { @people.get(person_id)?.name else "" }
pub fn State.site_name(self, site_id: Str) -> Text { @sites.get(site_id)?.name else "" }

// Returns the id of the site where someone works.
pub fn State.workplace(self, person_id: Str) -> Text? { copy (try @people.get(person_id)).site_id }

pub fn State.workplace_name(self, person_id: Str) -> Text {
  if @workplace(person_id) is some(site_id) { @site_name(site_id) } else { "No site" }
}

pub const database = saved_state.Database<State>.new()

// Users sign in with an email address that they've shown is theirs. Their session is in a cookie.
pub const store_options: saved_state.Options = saved_state.Options {
  members: members.Options {
    token_transport: :cookie,
    names: :confirmed_emails,
    // This lets one manager remove another who has left.
    top_role: Role.manager.rank(),
  },
}

pub State is saved_state.Stored {
  keeps_members = true
  keeps_jobs = true
  staff_role = Role.manager.rank()  // The lowest rank for an export that takes `Staff`.

  // This runs after every change, whichever mutation, job or sign-up made it. If a rule is broken,
  // nothing is saved. To add a rule, copy one of these, and test it in state.tests.
  fn rules(before: State, after: State, edit tx: saved_state.Tx) {
    // A new table won't compile until it's listed here. Give it a rule, or write `name: _`.
    State { people, sites } = after

    is_manager = roles.is_manager(tx.role)
    same_people = people.all_changes(before.people, (_, _, _) => false)
    is_first_account = before.people.size() == 0
    tx.guard_rule(
      "only a manager changes the staff list",
      same_people or is_manager or is_first_account,
    )

    same_sites = sites.all_changes(before.sites, (_, _, _) => false)
    tx.guard_rule("only a manager changes the sites", same_sites or is_manager)
  }
}
