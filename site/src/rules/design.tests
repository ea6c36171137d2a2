import json
import ./blocks { Content }

fn ids(design: Design) -> List<Int> { design.blocks.map(block => block.id) }

fn phone_columns(design: Design) -> List<Int> {
  design.blocks.map(block => design.cascade.value(block.slot(:columns), 2))
}

fn one_row() -> Design {
  var design = Design()
  _ = design.insert(0, :features, Content {})
  design.cascade.set(design.blocks[0].slot(:columns), 2, 1)
  design
}

test "blocks are inserted, moved and removed, and an id is never used again" {
  var design = Design()
  for _ in 0..3 { _ = design.insert(0, :banner, Content {}) }
  design.move(3, 1)
  expect ids(design) == [2, 3, 1]
  design.remove(3)
  design.remove(3)
  _ = design.insert(2, :footer, Content {})
  expect ids(design) == [2, 1, 4]
}

test "a copy starts with the original's overrides, and then goes its own way" {
  var design = one_row()
  expect design.duplicate(1) == 2
  expect phone_columns(design) == [1, 1]
  design.cascade.set(design.blocks[1].slot(:columns), 2, 2)
  expect phone_columns(design) == [1, 2]
}

test "a removed block leaves no overrides behind" {
  var design = one_row()
  design.remove(1)
  expect design.cascade == Design().cascade
}

test "removing a block spares the overrides of another of its kind" {
  var design = one_row()
  _ = design.duplicate(1)
  design.remove(1)
  expect phone_columns(design) == [1]
}

test "a new block doesn't pick up overrides that a file had for its id" {
  var design = json.decode<Design>(json.encode(one_row()).replace(`"block":1`, `"block":2`))
  expect design.insert(1, :features, Content {}) == 2
  expect phone_columns(design) == [3, 3]
}

test "any design reads back as it was saved" (design: Design) {
  set_time_limit(3m)
  expect json.try_decode<Design>(json.encode(design)) == design
}

test "a saved design reads back, unless it has been made to break a rule" {
  saved = json.encode(one_row())
  expect json.try_decode<Design>(saved) == one_row()
  expect json.try_decode<Design>(saved.replace("639", "1023")) is none
  expect json.try_decode<Design>(saved.replace(`"columns"},1`, `"columns"},9`)) is none
  expect json.try_decode<Design>(saved.replace(`"next_id":2`, `"next_id":1`)) is none
  for name in ["Desktop", "Desktop ", "", "A name of twenty-one!"] {
    expect json.try_decode<Design>(saved.replace("Tablet", name)) is none
  }

  four_columns = saved.replace(`"columns"},1`, `"columns"},4`)
  expect json.try_decode<Design>(four_columns) is not none
  expect json.try_decode<Design>(four_columns.replace("features", "banner")) is none
}
