// Mail for someone who shouldn't go to an opening after all, and may not have the roster open.
import error
import json { Json }
import smtp
import server/backend { Tx }
import server/jobs
import server/mail
import ../share/labels { unit_phrase }
import ./mail_settings { Mailer }
import ./opening { Opening }
import ./state { database, State }

pub type News = called_off | taken_off
pub News is Json { is_saved = true }

data Letter { opening_id: Text, person_id: Text, news: News }
Letter is Json { is_saved = true }

data Outbox {}

Outbox is jobs.Queue {
  name = "crew_mail"
  Value = Letter
}

// The mail is saved with the change that causes it, so a crash or a relay that's down can't lose
// it.
pub fn tell(edit tx: Tx, person_id: Str, opening_id: Str, news: News) {
  Outbox {}.add(edit tx, person_id, Letter { opening_id, person_id, news })
}

// Sends until the server stops. account_mail logs what's wrong with the settings, if anything is.
pub fn send_queued() {
  mailer = mail_settings.mailer() catch _ { return }

  // A relay may word a full mailbox as it does a bad address, so `is_wanted` says when to stop.
  options = jobs.Options { give_up: :not_ever }
  Outbox {}.run_calls(database, :one_peer, job => send(mailer, job.value), options: options)
}

fn send(mailer: Mailer, letter: Letter) {
  member = database.members().get(letter.person_id) else return
  if member.disabled or not is_wanted(database.state(), letter, Clock.now()) { return }
  address =
    smtp.Address.parse_international(member.name) else fail jobs.give_up(error.other("bad address"))
  (subject, text) = written(database.state(), letter)
  message = smtp.Mail {
    sender: smtp.Mailbox { name: "Unit Opening Roster", address: mailer.sender },
    to: [smtp.Mailbox { name: "", address }],
    subject,
    text,
  }

  jobs.require_sent(mail.try_send_smtp(mailer.relay, "", message))
}

// A letter may have waited a long time for the relay.
fn is_wanted(db: State, letter: Letter, now: Moment) -> Bool {
  saved = opening_of(db, letter)
  has_rejoined = letter.news is :taken_off and saved.crew.place_of(letter.person_id) is not none
  not has_rejoined and now < saved.posting.closes + 72h
}

fn opening_of(db: State, letter: Letter) -> Opening {
  db.openings.get(letter.opening_id) else panic("no opening is ever deleted")
}

// Returns the subject and the text.
fn written(db: State, letter: Letter) -> (Text, Text) {
  Opening { posting, called_off, .. } = opening_of(db, letter)
  unit = "{unit_phrase(posting.unit)} at {db.site_name(posting.site_id)}"
  when = posting.when()
  match letter.news {
    :called_off => (
      "Leave the lock alone: {unit}",
      "Leave the lock alone on {unit}.\nThe opening on {when} is called off.\n{called_off?.sentence else ""}\n",
    )
    :taken_off =>
      ("You're off the crew for {unit}", "You're no longer on the crew for {unit},\non {when}.\n")
  }
}
