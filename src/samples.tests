// Sample rows, for any test that needs a plain value.
import time
import ./crew { Crew }
import ./opening { Opening, Posting }
import ./unit_record { Inventory }

pub const morning = Moment.from_ms(1_800_000_000_000)  // 2027-01-15 at 08:00 UTC
pub const midnight = morning + 16h

// An opening at the site "north", at ten that morning.
pub fn sample_opening(crew: Crew) -> Opening {
  starts = morning + 2h
  posting = Posting {
    site_id: "north",
    unit: "A1",
    note: "",
    day: time.date(starts),
    time: time.time_of_day(starts),
    starts,
    closes: midnight,
    is_tracked: true,
  }

  Opening { posting, crew }
}

pub const twelve = Inventory { seal: "004417", contents: "Sofa\n12 boxes" }
pub const fourteen = Inventory { seal: "004417", contents: "Sofa\n14 boxes" }
