// Warns someone who has signed up to be at two sites at about the same time.
import ../../src/entries { Entry }
import ./wording { unit_label, when_label }

pub view Clashes(listed: [Entry]) {
  live mine = listed
    .filter(entry => entry.is_on and entry.my_place is not none)
    .sorted_by(entry => entry.starts)

  for i, first in @mine {
    if @mine.get(i + 1) is some(second)
        and second.site_id != first.site_id
        and second.starts - first.starts < 1h {
      <p class="alert warning clash">
        "You're down for {unit_label(first)} on {when_label(first.day, first.time)}, and for {unit_label(second)} within the hour."
      </p>
    }
  }
}
