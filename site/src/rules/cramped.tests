import ../helpers/designs { new_page, warnings }
import ./blocks { Content }
import ./names
import ./sample

test "the sample isn't cramped until Numbers is shown on Phone" {
  var design = sample.page()
  expect warnings(design).is_empty()
  design.cascade.set(design.blocks[3].slot(:visibility), 2, settings.shown)
  expect warnings(design) == ["Numbers on Phone: Columns 1, Heading size 33"]
}

test "a new banner is cramped on Tablet and Phone" {
  expect warnings(new_page([:banner])) == [
    "Banner on Tablet: Heading size 38",
    "Banner on Phone: Sides 24, Columns 1, Heading size 16",
  ]
}

test "a hidden block isn't judged, and a banner without its picture has the whole room" {
  var design = new_page([:banner, :features])
  design.cascade.set(design.blocks[0].slot(:picture), 1, settings.hidden)
  design.cascade.set(design.blocks[1].slot(:visibility), 1, settings.hidden)
  design.cascade.set(design.blocks[1].slot(:visibility), 2, settings.shown)
  expect warnings(design) == [
    "Banner on Phone: Sides 24, Heading size 34",
    "Feature row on Phone: Sides 24, Columns 1, Heading size 24",
  ]
}

test "a column of just ten times the text's size is enough" {
  var design = new_page([:features])
  design.cascade.move_edge(2, 676)
  expect warnings(design)[0] == "Feature row on Tablet: Columns 2"
  design.cascade.move_edge(2, 677)
  expect find(design) == [Spot { position: 0, at: 2 }]
}

test "the test width is the narrowest from 320 up, or else the edge" {
  var cascade = Cascade.usual()
  expect [0, 1, 2].map(at => test_width(cascade, at)) == [1024, 640, 320]
  for edge in [320, 300, 240] { _ = cascade.add(names.after_edge(edge), edge) }
  expect [2, 3, 4, 5].map(at => test_width(cascade, at)) == [321, 320, 300, 240]
  for _ in 0..5 { cascade.remove(1) }
  expect test_width(cascade, 0) == 320
}

test "the room stops at 1160, and may run out altogether" {
  var design = new_page([:banner])
  design.set_content(1, Content { heading: "Internationalization" })
  design.cascade.move_edge(1, 2559)
  expect warnings(design)[0] == "Banner on Desktop: Heading size 45"
  design.cascade.move_edge(2, 240)
  design.cascade.set(design.blocks[0].slot(:gutter), 2, 120)
  expect warnings(design).last() == "Banner on Phone: Sides 16, Columns 1, Heading size 16"
}

test "white space ends a word, and letters are counted as they're seen" {
  expect longest_word(each("", " \n")) == 0
  for space in [" ", "\n", "\r\n", "\t", "\u{a0}", "\u{3000}"] {
    expect longest_word("ab{space}c-de!{space}f") == 5
  }

  for letter in ["é", "e\u{301}", "🇳🇴", "👩\u{200d}👩\u{200d}👧", "❤\u{fe0f}", "朝"] {
    expect longest_word(letter.repeat(12)) == 12
  }

  expect longest_word("sun\u{ad}ri\u{200b}s\u{feff}e") == 7
}

test "a heading counts for 10 to 20 letters in a banner, and 14 to 20 elsewhere" {
  headings = [9, 11, 15, 21].map(size => Content { heading: "a".repeat(size) })
  expect headings.map(content => letters(Block { id: 1, kind: :banner, content }))
    == [10, 11, 15, 20]
  expect headings.map(content => letters(Block { id: 1, kind: :footer, content }))
    == [14, 14, 15, 20]
}

expect find(Design()).is_empty()
