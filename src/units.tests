// The claims take from the code which spellings are one unit. These tests build each spelling from
// its parts, so they know the answer without reading it.

type Zeros = Int where 0 <= it <= 2
type Letter = a | b | u
type Part = letter(Letter) | number(zeros: Zeros, value: u8)

fn written(part: Part, has_zeros: Bool = true) -> Text {
  match part {
    :letter(letter) => letter.name
    :number(zeros, value) => "{"0".repeat(if has_zeros { zeros } else { 0 })}{value}"
  }
}

fn key_of(parts: List<Part>) -> UnitKey { unit_key(parts.map(part => written(part)).join("-")) }

const prefixes: List<Text> = [
  "",
  "#",
  "Unit ",
  "unit",
  "UNIT: #",
  " (uNit) ",
  "\u{200b}\u{ff35}nit\u{a0}",
]

// All of ASCII's punctuation, and some of each other kind.
const marks = " !\"#%&'()*,-./:;?@[\\]_\{}‿–−「」«»’·…。\u{ff0f}"

data Styled { part: Part, zeros: Zeros, is_upper: Bool, mark: u8, is_doubled: Bool }

fn restyled(styled: Styled) -> Text {
  plain = written(styled.part, has_zeros: false)
  padding = if styled.part is :number(_, _) { "0".repeat(styled.zeros) } else { "" }
  all_marks = marks.chars.list()
  gap = "{all_marks[styled.mark % all_marks.size]}".repeat(if styled.is_doubled { 2 } else { 1 })
  padding + (if styled.is_upper { plain.upper_ascii() } else { plain }) + gap
}

test "a unit is itself with any prefix, case, zeros and punctuation" (
  parts: List<Styled>,
  prefix: u8,
) {
  plain = key_of(parts.map(it => it.part))
  styled = unit_key(prefixes[prefix % prefixes.size] + parts.map(restyled).join(""))
  expect plain.may_be(styled) and styled.may_be(plain)
  expect plain.is_surely(styled)
}

test "each mark parts two numbers as a dash does" {
  for mark in marks.chars {
    key = unit_key("1{mark}12")
    expect key.may_be(unit_key("1-12")) and not key.may_be(unit_key("11-2"))
  }
}

// Every unit of one or two parts, whose digits often run together in the same way.
fn small_units() -> List<List<Part>> {
  var parts: List<Part> = [:letter(:b)]
  values: [u8] = [0, 1, 2, 10, 11, 12, 102, 112]
  for value in values {
    for zeros in 0..2 { parts.push(:number(zeros, value)) }
  }

  var all_units = List<List<Part>>()
  for first in parts {
    all_units.push([first])
    for second in parts { all_units.push([first, second]) }
  }

  all_units
}

// A unit's parts run together, and its numbers.
fn read_out(parts: [Part], has_zeros: Bool) -> (Text, List<Text>) {
  numbers = parts.filter(part => part is :number(_, _))
  (
    parts.map(part => written(part, has_zeros)).join(""),
    numbers.map(part => written(part, has_zeros)),
  )
}

fn read_alike(one: (Text, List<Text>), other: (Text, List<Text>)) -> Bool {
  is_split_elsewhere = one.1.size == other.1.size and one.1 != other.1
  one.0 == other.0 and not is_split_elsewhere
}

test "two units are a repeat just if they read alike with their zeros, or without" {
  all_units = small_units()
  keys = all_units.map(key_of)
  kept = all_units.map(parts => read_out(parts, true))
  dropped = all_units.map(parts => read_out(parts, false))
  for i, key in keys {
    for j, other in keys {
      expect key.may_be(other)
        == (read_alike(kept[i], kept[j]) or read_alike(dropped[i], dropped[j]))
    }
  }
}

test "two units are surely one just if their parts are the same, apart from zeros" {
  all_units = small_units()
  keys = all_units.map(key_of)
  bare = all_units.map(parts => parts.map(part => written(part, has_zeros: false)))
  for i, key in keys {
    for j, other in keys { expect key.is_surely(other) == (bare[i] == bare[j]) }
  }
}

test "nothing else is guessed at" {
  for unit in ["No. 7", "Units 7", "7 Unit", "Unit Unit 7", "Seven", "O7", "70", "7+", "7-0"] {
    expect not unit_key(unit).may_be(unit_key("7"))
  }
}
