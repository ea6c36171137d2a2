import ./kinds { Slot }

const gap = Slot { block: 1, kind: :features, setting: :gap }

fn three_widths() -> Cascade {
  var cascade = Cascade { breakpoints: [Breakpoint { name: "Desktop", max_width: none }] }
  _ = cascade.add("Phone", 639)
  _ = cascade.add("Tablet", 1023)
  cascade
}

test "breakpoints are kept widest first, and an edge belongs to the narrower one" {
  cascade = three_widths()
  expect cascade.breakpoints.map(it => it.name) == ["Desktop", "Tablet", "Phone"]
  expect [0, 639, 640, 1023, 1024, 99_999].map(it => cascade.at_width(it)) == [2, 2, 1, 1, 0, 0]
  expect [0, 1, 2].map(at => cascade.min_width(at)) == [1024, 640, 0]
}

test "a breakpoint is refused on another's edge, or when there are six" {
  var cascade = three_widths()
  expect cascade.add("Again", 639) fails Refusal.edge_taken
  _ = cascade.add("Small", 302)
  _ = cascade.add("Smaller", 301)
  _ = cascade.add("Tiny", 300)
  expect cascade.add("Seventh", 800) fails Refusal.too_many
}

test "a name that another breakpoint has is refused" {
  var cascade = three_widths()
  expect cascade.add("Phone", 400) fails Refusal.name_taken
  expect cascade.rename(1, "Desktop") fails Refusal.name_taken
  expect cascade.rename(1, "Phone") fails Refusal.name_taken
  expect cascade.rename(1, "Tablet") succeeds
}

table Glyph   | typed: Str | drawn: Str {
  letter      | "a"        | "a"
  capital     | "A"        | "A"
  accented    | "é"        | "é"
  with_accent | "e\u{301}" | "é"
  space       | " "        | " "
  no_break    | "\u{a0}"   | " "
  zero_width  | "\u{200b}" | ""
  soft_hyphen | "\u{ad}"   | ""
  word_joiner | "\u{2060}" | ""
}

fn as_typed(glyphs: [Glyph]) -> Text { glyphs.map(it => it.typed).join("") }

fn as_drawn(glyphs: [Glyph]) -> Text {
  glyphs.map(it => it.drawn).join("").words().list().join(" ")
}

test "a name is accepted just when it shows, and isn't drawn as another is" (
  first: [Glyph; 3],
  second: [Glyph; 3],
) {
  expect (names.read_new(as_typed(first)) is none) == as_drawn(first).is_empty()
  var cascade = three_widths()
  cascade.rename(0, names.read_new(as_typed(first)) else return)
  name = names.read_new(as_typed(second)) else return
  if as_drawn(first) == as_drawn(second) {
    expect cascade.add(name, 400) fails Refusal.name_taken
    expect cascade.rename(1, name) fails Refusal.name_taken
  } else if each(true, false) {
    expect cascade.add(name, 400) succeeds
  } else {
    expect cascade.rename(1, name) succeeds
  }
}

test "an edge stops one pixel short of its neighbors" {
  var cascade = three_widths()
  cascade.move_edge(1, 100)
  expect [639, 640, 641].map(it => cascade.at_width(it)) == [2, 1, 0]
  cascade.move_edge(2, 5000)
  expect cascade.breakpoints[2].max_width == 639
  cascade.move_edge(1, 5000)
  cascade.move_edge(2, -1)
  expect cascade.breakpoints.map(it => it.max_width) == [none, 2559, 240]
}

test "a removed breakpoint's widths go to the next wider one" {
  var cascade = three_widths()
  cascade.remove(1)
  expect [639, 640].map(it => cascade.at_width(it)) == [1, 0]
}

fn gaps(cascade: Cascade) -> List<Int> {
  List.filled_by(cascade.count(), at => cascade.value(gap, at))
}

test "a value flows to narrower breakpoints until one overrides it" {
  var cascade = three_widths()
  expect gaps(cascade) == [28, 28, 28]
  cascade.set(gap, 1, 20)
  expect gaps(cascade) == [28, 20, 20]
  expect [0, 1, 2].map(at => cascade.source(gap, at)) == [0, 1, 1]
  cascade.set(gap, 2, 8)
  cascade.set(gap, 0, 40)
  expect gaps(cascade) == [40, 20, 8]
  cascade.clear(gap, 1)
  expect gaps(cascade) == [40, 40, 8]
}

test "a new breakpoint inherits, and a removed one takes its overrides with it" {
  var cascade = three_widths()
  cascade.set(gap, 1, 20)
  expect cascade.add("Small tablet", 800) == 2
  expect gaps(cascade) == [28, 20, 20, 20]
  cascade.remove(1)
  expect gaps(cascade) == [28, 28, 28]
}
