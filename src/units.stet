// Telling storage units apart, and the proof that none of them has two crews.
import unicode
import ./opening { Opening }
import ./spelling { plain_spelling }
import ./state { State }

// People write one unit as B-12, b12 or #B 12, which all have the same key.
pub type UnitKey { characters: Text, numbers: List<Text> }

pub fn unit_key(unit: Str) -> UnitKey {
  plain = plain_spelling(unit)
  runs = unicode.split_where(plain, character => not unicode.is_digit(character))
  UnitKey {
    characters: plain.replace("-", "").replace("#", ""),
    numbers: runs.filter(run => not run.is_empty()).map(run => Text(run)),
  }
}

// 1-12 and 11-2 are two units, though 112 could mean either.
pub fn UnitKey.may_be(self, other: UnitKey) -> Bool {
  @characters == other.characters
    and (@numbers == other.numbers or @numbers.size != other.numbers.size)
}

// Whether this opening's crew may yet cut that unit's lock.
pub spec fn would_open(saved: Opening, site_id: Str, unit: Str, now: Moment) -> Bool {
  saved.called_off is none
    and now < saved.posting.closes
    and saved.posting.site_id == site_id
    and unit_key(saved.posting.unit).may_be(unit_key(unit))
}

// Whether no other opening for this one's unit is still on.
spec fn is_alone(db: State, id: Text, saved: Opening, now: Moment) -> Bool {
  every other_id: Text {
    if db.openings.row(other_id) is some(other)
        and would_open(other, saved.posting.site_id, saved.posting.unit, now) {
      other_id == id
    }
  }
}

spec fn has_one_crew_per_unit(db: State, now: Moment) -> Bool {
  every id: Text {
    if db.openings.row(id) is some(saved)
        and saved.called_off is none
        and now < saved.posting.closes {
      is_alone(db, id, saved, now)
    }
  }
}

// No opening is revived or moved to another unit, and a new one is alone. `State.rules` requires
// this of every change.
pub spec fn adds_no_second_crew(before: State, after: State, now: Moment) -> Bool {
  every id: Text {
    if after.openings.row(id) is some(later) and later.called_off is none {
      if before.openings.row(id) is some(earlier) {
        earlier.called_off is none
          and (now < earlier.posting.closes) == (now < later.posting.closes)
          and earlier.posting.site_id == later.posting.site_id
          and earlier.posting.unit == later.posting.unit
      } else {
        is_alone(after, id, later, now)
      }
    }
  }
}

// It's true of a new server, and neither time nor a change can undo it.
pub proof fn no_unit_has_two_crews(before: State, after: State, now: Moment, later: Moment) {
  claim has_one_crew_per_unit(State {}, now)
  claim if has_one_crew_per_unit(before, now) and now <= later {
    has_one_crew_per_unit(before, later)
  }

  claim if has_one_crew_per_unit(before, now) and adds_no_second_crew(before, after, now) {
    has_one_crew_per_unit(after, now)
  }
}
