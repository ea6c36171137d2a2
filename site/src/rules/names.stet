// What a breakpoint may be called. The inspector names a value's source, as in "From Tablet", so a
// name has to show, and has to be told from the others.
must not panic

import unicode
import ./cascade { Edge }

pub const longest = 20

// A browser draws any run of spaces as one, so two names mustn't differ in their spacing alone.
pub type Name = Text where 1 <= it.char_count() <= longest and is_tidy(it)

// Plain ASCII is spelled out, so that the prover can tell that a name in the source is tidy.
fn is_tidy(name: Str) -> Bool {
  if name.bytes.any(byte => byte is not ' '..='~') { return name == tidy(name) }
  not (name.starts_with(" ") or name.ends_with(" ") or name.contains("  "))
}

// Leaves one plain space between words, and none at either end.
pub fn tidy(typed: Str) -> Text { unicode.words(unicode.trim(typed)).join(" ") }

// What can be seen of a name. The name keeps its unseen characters, since some of them join letters
// or emoji.
fn look(name: Str) -> Text {
  unicode.nfc(tidy(unicode.split_where(name, unicode.is_default_ignorable).join("")))
}

pub fn look_alike(a: Str, b: Str) -> Bool { look(a) == look(b) }

pub fn looks_blank(typed: Str) -> Bool { look(typed).is_empty() }

// This is none if what was typed is blank or too long.
pub fn read(typed: Str) -> Name? { Name.of(tidy(typed)) }

// A new name also has to show. A saved one needn't, since refusing it would lose someone's work.
pub fn read_new(typed: Str) -> Name? {
  if looks_blank(typed) { none } else { read(typed) }
}

// What a breakpoint is called if it isn't given a name.
pub fn after_edge(edge: Edge) -> Name { "{edge}px" }

type Piece = letter | accent | space | tab | no_break_space | byte_order_mark

test "a name is tidy just when tidying leaves it alone" (pieces: List<Piece>) {
  typed = pieces.map(it => ["a", "é", " ", "\t", "\u{a0}", "\u{feff}"][Int(it)]).join("")
  expect is_tidy(typed) == (typed == tidy(typed))
  expect is_tidy(tidy(typed))
}

test "a name is tidied, and has 1 to 20 characters" {
  expect read(" Big \t\u{a0}phone\u{feff}") == "Big phone"
  expect read("é".repeat(20)) is not none
  expect read("e".repeat(21)) is none
  expect read(each("", " \u{a0}\u{feff}")) is none
}
