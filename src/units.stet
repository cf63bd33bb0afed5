// Telling storage units apart, and the proof that none of them has two crews.
import unicode
import ./opening { Opening }
import ./spelling { plain_spelling }
import ./state { State }

// People write one unit as B-12, b.012 or "Unit #B 12". It's read both with its numbers' leading
// zeros and without them, since 1-02 may be written as 102 or as 1-2.
pub type UnitKey { with_zeros: Reading, without_zeros: Reading }

pub fn unit_key(unit: Str) -> UnitKey {
  plain = plain_spelling(unit)
  UnitKey {
    with_zeros: Reading(plain, keeps_zeros: true),
    without_zeros: Reading(plain, keeps_zeros: false),
  }
}

pub fn UnitKey.may_be(self, other: UnitKey) -> Bool {
  @with_zeros.may_be(other.with_zeros) or @without_zeros.may_be(other.without_zeros)
}

// B2 is surely b-02, but 112 only may be 1-12.
pub fn UnitKey.is_surely(self, other: UnitKey) -> Bool { @sure_reading() == other.sure_reading() }

pub fn are_surely_one(unit: Str, other: Str) -> Bool { unit_key(unit).is_surely(unit_key(other)) }

// What all the spellings that are surely one unit have in common.
pub fn UnitKey.sure_reading(self) -> read Reading { @without_zeros }

pub fn UnitKey.has_letter_or_digit(self) -> Bool {
  @with_zeros.characters.chars.any(it => unicode.is_letter(it) or unicode.is_digit(it))
}

// `characters` leaves out the punctuation, and any "unit" at the start.
pub type Reading { characters: Text, numbers: List<Text> }

fn Reading.new(plain: Str, keeps_zeros: Bool) -> Reading {
  var characters = "", numbers = List<Text>(), rest = plain
  while not rest.is_empty() {
    (before, from_number) = unicode.split_prefix_where(rest, it => not unicode.is_digit(it))
    for character in before.chars {
      if not is_punctuation(character) { characters.push_char(character) }
    }

    (digits, after) = unicode.split_prefix_where(from_number, unicode.is_digit)
    if digits.is_empty() { break }
    number = if keeps_zeros { digits } else { drop_leading_zeros(digits) }
    characters.add(number)
    numbers.push(number)
    rest = after
  }

  if characters.strip_prefix("unit") is some(name) { return Reading { characters: name, numbers } }
  Reading { characters, numbers }
}

// 1-12 and 11-2 are two units, though 112 could mean either.
fn Reading.may_be(self, other: Reading) -> Bool {
  @characters == other.characters
    and (@numbers == other.numbers or @numbers.size != other.numbers.size)
}

fn is_punctuation(character: Char) -> Bool { unicode.category(character).label.starts_with("P") }

fn drop_leading_zeros(digits: Str) -> Str {
  (_, rest) = unicode.split_prefix_where(digits, digit => unicode.digit_value(digit) == 0)
  if rest.is_empty() { "0" } else { rest }
}

// Whether this opening's crew may yet cut that unit's lock.
pub spec fn would_open(saved: Opening, site_id: Str, unit: Str, now: Moment) -> Bool {
  saved.called_off is none
    and saved.opened is none
    and now < saved.posting.closes
    and saved.posting.site_id == site_id
    and unit_key(saved.posting.unit).may_be(unit_key(unit))
}

// Whether no other opening for this one's unit is still on.
spec fn is_alone(db: State, id: Text, saved: Opening, now: Moment) -> Bool {
  every other_id: Text {
    if db.openings.row(other_id) is some(other)
        and would_open(other, saved.posting.site_id, saved.posting.unit, now) {
      other_id == id
    }
  }
}

spec fn has_one_crew_per_unit(db: State, now: Moment) -> Bool {
  every id: Text {
    if db.openings.row(id) is some(saved)
        and saved.called_off is none
        and saved.opened is none
        and now < saved.posting.closes {
      is_alone(db, id, saved, now)
    }
  }
}

// No opening is revived or moved to another unit, and a new one is alone. `State.rules` requires
// this of every change.
pub spec fn adds_no_second_crew(before: State, after: State, now: Moment) -> Bool {
  every id: Text {
    if after.openings.row(id) is some(later) and later.called_off is none and later.opened is none {
      if before.openings.row(id) is some(earlier) {
        earlier.called_off is none
          and earlier.opened is none
          and (now < earlier.posting.closes) == (now < later.posting.closes)
          and earlier.posting.site_id == later.posting.site_id
          and earlier.posting.unit == later.posting.unit
      } else {
        is_alone(after, id, later, now)
      }
    }
  }
}

// It's true of a new server, and neither time nor a change can undo it.
pub proof fn no_unit_has_two_crews(before: State, after: State, now: Moment, later: Moment) {
  claim has_one_crew_per_unit(State {}, now)
  claim if has_one_crew_per_unit(before, now) and now <= later {
    has_one_crew_per_unit(before, later)
  }

  claim if has_one_crew_per_unit(before, now) and adds_no_second_crew(before, after, now) {
    has_one_crew_per_unit(after, now)
  }
}
