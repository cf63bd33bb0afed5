// How the page words days and openings.
import locale
import time
import ../../share/labels { unit_phrase, unit_title }
import ../../src/entries { Entry }
import ../../src/follow_ups { Line }

// Something that's about one unit at one site.
pub trait OfUnit { unit_and_site(self) -> (Text, Text) }

Entry is OfUnit {
  fn unit_and_site(self) -> (Text, Text) { (@unit, @site_name) }
}

Line is OfUnit {
  fn unit_and_site(self) -> (Text, Text) { (@unit, @site_name) }
}

// As in "A1 at Northgate".
pub fn unit_label(subject: any OfUnit) -> Text { at_site(subject, unit => unit) }

// As in "unit A1 at Northgate".
pub fn unit_label_phrase(subject: any OfUnit) -> Text { at_site(subject, unit_phrase) }

// The same, to begin a sentence or a heading.
pub fn unit_label_title(subject: any OfUnit) -> Text { at_site(subject, unit_title) }

fn at_site(subject: any OfUnit, worded: fn(Str) -> Text) -> Text {
  (unit, site_name) = subject.unit_and_site()
  "{worded(unit)} at {site_name}"
}

// As in "Tue, Mar 2".
pub fn day_label(day: time.Date) -> Text {
  "{locale.date(day, :short_weekday)}, {locale.date(day, :month_and_day)}"
}

// As in "Tue, Mar 2 at 10:00 AM".
pub fn when_label(day: time.Date, at: time.TimeOfDay) -> Text {
  "{day_label(day)} at {locale.time(at)}"
}
