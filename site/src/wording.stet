// How the page words days and openings.
import locale
import time
import ../../src/entries { Entry }

// As in "Tue, Mar 2".
pub fn day_label(day: time.Date) -> Text {
  "{locale.date(day, :short_weekday)}, {locale.date(day, :month_and_day)}"
}

// As in "A1 at Northgate".
pub fn unit_label(entry: Entry) -> Text { "{entry.unit} at {entry.site_name}" }

// As in "Tue, Mar 2 at 10:00 AM".
pub fn when_label(entry: Entry) -> Text { "{day_label(entry.day)} at {locale.time(entry.time)}" }
