fn three_widths() -> Cascade {
  var cascade = Cascade("Desktop")
  _ = cascade.add("Phone", 639)
  _ = cascade.add("Tablet", 1023)
  cascade
}

test "breakpoints are kept widest first, and an edge belongs to the narrower one" {
  cascade = three_widths()
  expect cascade.breakpoints.map(it => it.name) == ["Desktop", "Tablet", "Phone"]
  expect [0, 639, 640, 1023, 1024, 99_999].map(it => cascade.at_width(it)) == [2, 2, 1, 1, 0, 0]
  expect [0, 1, 2].map(at => cascade.min_width(at)) == [1024, 640, 0]
}

test "a breakpoint is refused on another's edge, or when there are six" {
  var cascade = three_widths()
  expect cascade.add("Again", 639) fails Refusal.edge_taken
  for edge in 300..303 { _ = cascade.add("Tiny", edge) }
  expect cascade.add("Seventh", 800) fails Refusal.too_many
}

test "an edge stops one pixel short of its neighbors" {
  var cascade = three_widths()
  cascade.move_edge(1, 100)
  expect [639, 640, 641].map(it => cascade.at_width(it)) == [2, 1, 0]
  cascade.move_edge(2, 5000)
  expect cascade.breakpoints[2].max_width == 639
  cascade.move_edge(1, 5000)
  cascade.move_edge(2, -1)
  expect cascade.breakpoints.map(it => it.max_width) == [none, 2559, 240]
}

test "a removed breakpoint's widths go to the next wider one" {
  var cascade = three_widths()
  cascade.remove(1)
  expect [639, 640].map(it => cascade.at_width(it)) == [1, 0]
}
