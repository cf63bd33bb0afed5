// What the page says when an opening has been called off.
import icons { Icon }
import locale
import notices { Notice, Notices }
import ../../share/labels { possibly_same }
import ../../src/call_offs
import ../../src/entries { Entry }
import ./wording { unit_label, unit_label_phrase, unit_label_title, when_label }

// The instructions to this person, which follow them down the page until they've confirmed.
pub view MyWarnings(warnings: [Entry]) {
  if not warnings.is_empty() {
    <div class="stack warnings" class.unconfirmed={warnings.any(entry => needs_my_word(entry))}>
      for entry in warnings { <Warning entry={entry}/> }
    </div>
  }
}

pub view Warning(entry: Entry) {
  <div class="stop-sign" role="alert">
    <Icon name={icons.lock}/>
    <div>
      <h2>"Leave the lock alone: {unit_label_phrase(entry)}"</h2>
      <p>
        "The opening on {when_label(entry.day, entry.time)} is called off. {entry.called_off?.sentence else ""}"
      </p>
      if entry.reposted is some(next) {
        when = when_label(next.day, next.time)
        if next.possible_unit is some(unit) {
          <p>"{possibly_same(unit)}, and has an opening on {when}, with its own crew."</p>
        } else {
          <p>"The unit has a new opening, with its own crew, on {when}."</p>
        }
      }
    </div>
    if needs_my_word(entry) {
      <button
        aria-label="I won't open {unit_label(entry)}"
        on.click={await Server.call_offs.confirm(entry.id)}
      >
        "I won't open it"
      </button>
    }
  </div>
}

pub fn needs_my_word(entry: Entry) -> Bool {
  entry.slots.any(slot => slot.holder is some(holder) and holder.is_me and not holder.has_confirmed)
}

// A phone often has no signal inside a storage building, and would go on showing "Ready".
pub view OutOfTouch() {
  if notices.all.any(notice => says_page_is_behind(notice)) {
    <p class="alert danger out-of-touch" role="alert">
      <Icon name={icons.wifi_off}/>
      "This page may have missed a call-off. Check with the manager before you cut a lock."
    </p>
  }

  // That lasts only as long as Stet's notice, so this draws the notice with no "Dismiss". Stet
  // shows any other kind in its usual way.
  <Notices status class="muted retrying">
    view show(notice) {
      if says_page_is_behind(notice) {
        {notice.text}
        for answer in notice.choices if answer.choice is not :dismiss key answer.label {
          " " <notices.Button notice={notice} choice={answer.choice}>{answer.label}</notices.Button>
        }
      }
    }
  </Notices>
}

fn says_page_is_behind(notice: Notice) -> Bool {
  notice.kind is :out_of_date | :saved_but_out_of_date
}

// Tells the manager whom she may still have to phone.
pub view UnconfirmedCrews(listed: [Entry]) {
  for entry in listed if entry.status is :called_off {
    names = unconfirmed_names(entry)
    if not names.is_empty() {
      <p class="alert warning to-phone">
        <Icon name={icons.phone}/>
        "{unit_label_title(entry)} is called off, but there's no word yet from {locale.list(names)}."
      </p>
    }
  }
}

fn unconfirmed_names(entry: Entry) -> List<Text> {
  holders = entry.slots.filter_map(slot => slot.holder)
  holders.filter(holder => not holder.has_confirmed).map(holder => holder.name)
}
