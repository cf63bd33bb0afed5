// A label goes in a mail's subject, so it has to be one line.
pub fn is_label(text: Str, max_characters: Int) -> Bool {
  not text.is_blank()
    and text.char_count() <= max_characters
    and text.bytes.all(byte => byte >= ' ' and byte != 127)
}
