// How a breakpoint's widths are presented.
import ./cascade { Cascade, least_width, most_width }

const common_screens: List<Int> = [1280, 390, 820, 1440, 1920]

// The width to preview a breakpoint at, which is a common screen's if it covers one.
pub fn typical(cascade: Cascade, at: Size) -> Size {
  require at < cascade.count()
  claim cascade.covers(at, result) and least_width <= result <= most_width

  if common_screens.first_where(width => cascade.covers(at, width)) is some(common) {
    return common
  }

  cascade.breakpoints[at].max_width else cascade.min_width(at)
}

// Of the widths that a breakpoint can be previewed at, the one that's nearest to `width`.
pub fn nearest(cascade: Cascade, at: Size, width: Size) -> Size {
  require at < cascade.count()
  claim cascade.covers(at, result) and least_width <= result <= most_width
  claim every other in least_width..=most_width {
    if cascade.covers(at, other) { (result - width).abs() <= (other - width).abs() }
  }

  least = max(cascade.min_width(at), least_width)
  width.clamp(least, cascade.breakpoints[at].max_width else most_width)
}

pub fn describe(cascade: Cascade, at: Size) -> Text {
  match (cascade.min_width(at), cascade.breakpoints[at].max_width) {
    (0, none) => "every width"
    (0, some(most)) => "up to {most}"
    (least, none) => "{least} and up"
    (least, some(most)) => "{least}–{most}"
  }
}

// Such as "Desktop, Tablet and Phone".
pub fn names_of(cascade: Cascade, breakpoints: [Size]) -> Text {
  in_words(breakpoints.map(at => "{cascade.breakpoints[at].name}"))
}

fn in_words(names: [Text]) -> Text {
  if names.size <= 2 { names.join(" and ") } else { "{names[0]}, {in_words(names[1..])}" }
}

test "each breakpoint is described, and previewed at a width of its own" {
  var cascade = Cascade.usual()
  _ = cascade.add("Large phone", 700)
  expect [0, 1, 2, 3].map(at => typical(cascade, at)) == [1280, 820, 700, 390]
  expect [0, 1, 3].map(at => describe(cascade, at)) == ["1024 and up", "701–1023", "up to 639"]
  for _ in 0..3 { cascade.remove(1) }
  expect describe(cascade, 0) == "every width"
}
