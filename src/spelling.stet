// Comparing the names of sites and of units, which people type and paste in many ways.
import unicode

// The words of a name in lower case, with one hyphen for each run of spaces and dashes. Characters
// that don't show are left out.
pub fn plain_spelling(name: Str) -> Text {
  visible = unicode.split_where(unicode.nfkc(name), unicode.is_default_ignorable).join("")
  spaced = unicode.split_where(visible, is_dash).join(" ")
  unicode.name_key(unicode.words(spaced).join("-"))
}

fn is_dash(character: Char) -> Bool {
  minus_sign = '\u{2212}'
  character == minus_sign or unicode.category(character) is :dash_punctuation
}
