// Reads a number of pixels that a person has typed.
import unicode

// It's a whole number, which may have "px" after it. One that's too large for an Int is read as the
// nearest Int, since it's still a number that's out of range.
pub fn read(typed: Str) -> Int? {
  text = unicode.trim(typed).lower_ascii()
  number = plain_spelling(unicode.trim(text.strip_suffix("px") else text))
  digits = try without_commas(number)
  digits.parse_int() catch error {
    if error == :malformed { return none }
    if digits.starts_with("-") { Int.min_value() } else { Int.max_value() }
  }
}

// A keyboard for another script has digits of its own.
fn plain_spelling(number: Str) -> Text {
  var plain = ""
  for c in number.replace("−", "-").chars {
    if unicode.digit_value(c) is some(digit) { plain.add("{digit}") } else { plain.push_char(c) }
  }

  plain
}

// A comma may only set off thousands, since "48,5" is a fraction in much of the world.
fn without_commas(number: Str) -> Text? {
  groups = number.split(',').list()
  is_grouped =
    groups[0].to_int() is some(-999..=-1 | 1..=999) and groups[1..].all(it => it.size == 3)
  if groups.size == 1 or is_grouped { groups.join("") } else { none }
}

test "any whole number is read as itself, with or without px" (number: Int) {
  for spelled in ["{number}", number.with_commas()] {
    for unit in ["", "px", " PX "] { expect read("{spelled}{unit}") == number }
  }
}

test "a fraction, or a number in another unit, is refused" (number: Int, tenths: u8) {
  for ending in [
    ".{tenths}",
    ",{tenths % 100}",
    ".{tenths}px",
    "em",
    "%",
    "p",
    "pxpx",
    "px1",
    " 1",
  ] {
    expect read("{number}{ending}") is none
  }
}

expect ["", " ", "px", "-", "abc", "1e2", ",100", "0,500", "1,+00"].all(it => read(it) is none)
expect ["３６", "٣٦px", "+36", "036"].all(it => read(it) == 36) and read("−5") == -5
expect read("9".repeat(30)) == Int.max_value() and read("-{"9".repeat(30)}px") == Int.min_value()
