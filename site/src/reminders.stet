// Reminds someone of the records that are waiting for them.
import icons { Icon }
import ../../src/entries { Entry }
import ./wording { day_label, unit_label_phrase }

pub view Reminders(waiting: [Entry]) {
  for entry in waiting {
    verb = if entry.my_place is some(:witness) { "Read and sign" } else { "Write" }
    <p class="alert primary reminder">
      <Icon name={icons.pen_line}/>
      <a href="/openings/{entry.id}">
        "{verb} the record for {unit_label_phrase(entry)}, opened on {day_label(entry.day)}."
      </a>
    </p>
  }
}
