import unicode

// A label goes in a mail's subject, so it has to be one line.
pub fn is_label(text: Str, max_characters: Int) -> Bool {
  not text.is_blank()
    and text.char_count() <= max_characters
    and text.bytes.all(byte => byte >= ' ' and byte != 127)
}

// As in "unit A1". A unit that was typed as "Unit 7" has the word already.
pub fn unit_phrase(unit: Str) -> Text { with_word("unit", unit) }

// The same, to begin a sentence or a heading.
pub fn unit_title(unit: Str) -> Text { with_word("Unit", unit) }

// As in "Unit 112 may be the same unit", for a spelling that isn't surely another's.
pub fn possibly_same(unit: Str) -> Text { "{unit_title(unit)} may be the same unit" }

fn with_word(word: Str, unit: Str) -> Text {
  if unicode.trim(unit).lower_ascii().starts_with("unit") { unit } else { "{word} {unit}" }
}
