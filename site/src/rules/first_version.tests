import json
import ./design { Design }

// A design as the first version wrote it, with a banner that has four columns on its tablet.
const old_design = `
  {
    "cascade": {"breakpoints": [
      {"name": ?, "overrides": []},
      {"name": ?, "max_width": 1023, "overrides": [
        [{"block": 1, "kind": "banner", "setting": "columns"}, 4],
        [{"block": 2, "kind": "features", "setting": "columns"}, 4]
      ]},
      {"name": ?, "max_width": 639, "overrides": [
        [{"block": 1, "kind": "banner", "setting": "columns"}, 1]
      ]}
    ]},
    "blocks": [
      {"id": 1, "kind": "banner", "content": {}},
      {"id": 2, "kind": "features", "content": {}}
    ],
    "next_id": 3
  }
  `

fn saved_with(widest: Str, middle: Str, narrowest: Str) -> Text {
  json.fill(old_design, widest, middle, narrowest)
}

fn mended_names(widest: Str, middle: Str, narrowest: Str) -> List<Text> {
  design = json.decode<Design>(saved_with(widest, middle, narrowest))
  design.cascade.breakpoints.map(it => "{it.name}")
}

test "an old design keeps its names, unless one is blank, too long or looks like another" {
  expect mended_names("Desktop", "Tablet", "Phone") == ["Desktop", "Tablet", "Phone"]
  expect mended_names("Desktop", "Desktop", " ") == ["Desktop", "Unnamed", "Unnamed 2"]
  expect mended_names("Unnamed", "Big  one", "Big one") == ["Unnamed", "Big one", "Unnamed 2"]
  expect mended_names("A", "B", "The narrowest phone of all") == ["A", "B", "The narrowest phone"]
}

test "an old design's banner is cut to two columns, and it can be saved and read again" {
  design = json.decode<Design>(saved_with("Desktop", "Tablet", "Phone"))
  columns = design.blocks.map(
    block => [1024, 640, 639].map(
      width => design.cascade.value_at_width(block.slot(:columns), width)
    )
  )
  expect columns == [[2, 2, 1], [3, 4, 4]]
  expect json.try_decode<Design>(json.encode(design)) == design
}
