import ../helpers/designs { BlockLayout, added_to, new_page, page_with_layouts, warnings }
import ./blocks { Content }
import ./kinds { Kind }
import ./sample
import ./settings { Setting }

fn expect_fit(edit design: Design, scope: Scope, added: List<Text>, still_cramped: Int) {
  before = copy design
  expect apply(edit design, scope) == Outcome { added: added.size, still_cramped }
  expect added_to(before, design) == added
}

test "the sample needs nothing, and nor does a blank page" {
  var design = each(sample.page(), Design())
  expect_fit(edit design, :page, [], 0)
}

test "a banner is fitted from the widest down, and later keeps the overrides that it has" {
  var design = new_page([:banner, :numbers])
  expect_fit(
    edit design,
    :block(1),
    ["Tablet: Banner Heading size 38", "Phone: Banner Sides 24", "Phone: Banner Columns 1"],
    0,
  )

  design.remove(2)
  design.set_content(1, Content { heading: "Better conversations" })
  expect warnings(design) == [
    "Banner on Desktop: Heading size 54",
    "Banner on Tablet: Heading size 29",
    "Banner on Phone: Heading size 34",
  ]

  expect_fit(edit design, :block(1), ["Phone: Banner Heading size 34"], 2)
}

test "one block of each kind takes 22 overrides" {
  var design = new_page(Kind.all)
  expect apply(edit design, :page) == Outcome { added: 22, still_cramped: 0 }
}

test "her own override stays, though it's cramped" {
  var design = new_page([:features])
  design.cascade.set(design.blocks[0].slot(:columns), 2, 2)
  expect_fit(
    edit design,
    :block(1),
    [
      "Tablet: Feature row Columns 2",
      "Phone: Feature row Sides 24",
      "Phone: Feature row Heading size 32",
    ],
    1,
  )

  expect warnings(design) == ["Feature row on Phone: Columns 1"]
}

test "nothing is added where a block is hidden, or to the Columns of a banner with no picture" {
  var design = new_page([:banner, :features])
  design.cascade.set(design.blocks[0].slot(:picture), 1, settings.hidden)
  design.cascade.set(design.blocks[1].slot(:visibility), 1, settings.hidden)
  design.cascade.set(design.blocks[1].slot(:visibility), 2, settings.shown)
  expect_fit(
    edit design,
    :page,
    [
      "Phone: Banner Sides 24",
      "Phone: Banner Heading size 45",
      "Phone: Feature row Sides 24",
      "Phone: Feature row Columns 1",
      "Phone: Feature row Heading size 32",
    ],
    0,
  )
}

test "a breakpoint that ends under 320 is fitted at its edge" {
  var design = new_page([:features])
  design.cascade.move_edge(2, 677)
  _ = design.cascade.add("Watch", 300)
  expect_fit(
    edit design,
    :block(1),
    [
      "Phone: Feature row Sides 24",
      "Phone: Feature row Columns 1",
      "Phone: Feature row Heading size 32",
      "Watch: Feature row Sides 22",
      "Watch: Feature row Heading size 30",
    ],
    0,
  )
}

test "the widest breakpoint is left alone, even if it's the only one" {
  var design = new_page([:features])
  for _ in 0..2 { design.cascade.remove(1) }
  expect warnings(design) == ["Feature row on Desktop: Sides 24, Columns 1, Heading size 24"]
  expect_fit(edit design, :page, [], 3)
}

// A plain model of "Cramped blocks" in README.md. It searches for each limit, where the code
// divides.
fn model_limit(design: Design, block: Block, setting: Setting, at: Size) -> Int? {
  var width = 320
  while width <= 2560 and not design.cascade.covers(at, width) { width += 1 }
  if width > 2560 {
    width = design.cascade.breakpoints[at].max_width else panic("it's under 320")
  }

  values = Map.of(Setting.all, it => (it, design.cascade.value_at_width(block.slot(it), width)))
  if values[:visibility] == settings.hidden { return none }

  is_banner = block.kind == :banner
  lacks_picture = is_banner and values[:picture] == settings.hidden
  room = min(1160, width - values[:gutter] - values[:gutter])
  columns = [1, 2, 3, 4].map(count => (F64(room - values[:gap] * (count - 1)) / F64(count)).floor())
  if setting == :gutter {
    return range_of(0, 256).last_where(it => (it + 8) * 10 <= width)
  }

  if setting == :columns {
    if lacks_picture or block.kind is :navigation | :invitation | :footer { return none }
    return [2, 3, 4].last_where(it => columns[it - 1] >= F64(values[:text_size]) * 10.0) else 1
  }

  space = if is_banner and not lacks_picture { columns[values[:columns] - 1] } else { F64(room) }
  var letters = if is_banner { 10 } else { 14 }
  for word in block.content.heading.words() { letters = max(letters, min(word.size, 20)) }
  range_of(17, 200).last_where(size => F64(size * letters * 6) <= space * 10.0) else 16
}

fn range_of(least: Int, most: Int) -> List<Int> { List.filled_by(most - least + 1, i => least + i) }

fn model_excess(design: Design, block: Block, setting: Setting, at: Size) -> Int? {
  limit = try model_limit(design, block, setting, at)
  if design.cascade.value(block.slot(setting), at) > limit { limit } else { none }
}

const in_order: List<Setting> = [:gutter, :columns, :heading_size]

fn model_warnings(design: Design) -> List<Text> {
  var found = List<Text>()
  for block in design.blocks {
    for at, breakpoint in design.cascade.breakpoints {
      limits = in_order.filter_map(it => "{it.label} {try model_excess(design, block, it, at)}")
      if limits.is_empty() { continue }
      found.push("{design.name_of(block)} on {breakpoint.name}: {limits.join(", ")}")
    }
  }

  found
}

// This takes a breakpoint at a time, where the code takes a block at a time.
fn model_fit(edit design: Design, asked: [Block]) -> Outcome {
  var outcome = Outcome {}
  for at in 0..design.cascade.count() {
    for setting in in_order {
      for block in asked {
        limit = model_excess(design, block, setting, at) else continue
        if at == 0 or design.cascade.override(block.slot(setting), at) is not none {
          outcome.still_cramped += 1
        } else {
          design.cascade.set(block.slot(setting), at, limit)
          outcome.added += 1
        }
      }
    }
  }

  outcome
}

test "the warnings and Fit agree with a plain model" (
  edges: List<u16>,
  layouts: List<BlockLayout>,
  only: u8?,
) {
  var design = page_with_layouts(edges, layouts)
  expect warnings(design) == model_warnings(design)

  id = only.map(it => Int(it) % (layouts.size + 1))
  scope: Scope = if id is some(chosen) { :block(chosen) } else { :page }
  var model = copy design
  outcome = model_fit(edit model, design.blocks.filter(it => id is none or id == it.id))
  expect apply(edit design, scope) == outcome and design == model
  expect apply(edit design, scope) == Outcome { ..outcome, added: 0 } and design == model
}
