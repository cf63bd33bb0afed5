// How the page words days and openings.
import locale
import time
import ../../src/entries { Entry }

// As in "Tue, Mar 2".
pub fn day_label(day: time.Date) -> Text {
  "{locale.date(day, :short_weekday)}, {locale.date(day, :month_and_day)}"
}

// As in "A1 at Northgate".
pub fn unit_label(entry: Entry) -> Text { "{entry.unit} at {entry.site_name}" }
