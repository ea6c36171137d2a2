import ../helpers/designs { BlockLayout, added_to, new_page, page_with_layouts }
import ./kinds { Kind }

test "only the blocks that have the setting get it" {
  var design = new_page(Kind.all)
  chosen = design.blocks[0].slot(:links)
  design.cascade.set(chosen, 1, settings.hidden)
  before = copy design
  expect apply(edit design, chosen, 2) == Outcome { changed: 1 }
  expect added_to(before, design) == ["Phone: Footer Links 1"]
}

test "a block that has the value keeps its override, or its lack of one" {
  var design = new_page([:features, :quotes, :pricing])
  design.cascade.set(design.blocks[1].slot(:gap), 1, 28)
  before = copy design
  expect apply(edit design, design.blocks[0].slot(:gap), 1) == Outcome {} and design == before
}

test "a banner is left as it is when it can't have that many columns" {
  var design = new_page([:features, :banner, :quotes, :banner])
  chosen = design.blocks[0].slot(:columns)
  columns = each(3, 4)
  design.cascade.set(chosen, 0, columns)
  design.cascade.set(design.blocks[1].slot(:columns), 1, 1)
  before = copy design
  expect apply(edit design, chosen, 1) == Outcome { changed: 1, unable: 2 }
  expect added_to(before, design) == ["Tablet: Quotations Columns {columns}"]
  expect apply(edit design, chosen, 1) == Outcome { changed: 0, unable: 2 }
}

expect Outcome {}.describe(:gap, "Phone") == "Gap on Phone: changed no blocks."

expect Outcome { changed: 1, unable: 2 }.describe(:columns, "Tablet")
  == "Columns on Tablet: changed 1 block. Skipped 2 banners, as a banner has at most 2 columns."

// A plain model of "Use on all blocks" in README.md. It works out each value for itself, from the
// widest down.
fn model_value(design: Design, block: Block, setting: Setting, at: Size) -> Int {
  var value = kinds.default_value(block.kind, setting)
  for breakpoint in design.cascade.breakpoints[..at + 1] {
    if breakpoint.overrides.get(block.slot(setting)) is some(own) { value = own }
  }

  value
}

fn model_use(edit design: Design, selected: Block, setting: Setting, at: Size) -> Outcome {
  value = model_value(design, selected, setting, at)
  others = design.blocks.filter(it => it.id != selected.id and it.kind.settings().has(setting))
  unlike = others.filter(it => model_value(design, it, setting, at) != value)
  able = unlike.filter(it => not (it.kind == :banner and setting == :columns and value > 2))
  for block in able { design.cascade.set(block.slot(setting), at, value) }
  Outcome { changed: able.size, unable: unlike.size - able.size }
}

test "using each of a block's settings in turn agrees with a plain model" (
  edges: List<u16>,
  first: BlockLayout,
  more: List<BlockLayout>,
  place: u8,
  breakpoint: u8,
) {
  var design = page_with_layouts(edges, [first] + more)
  var model = copy design
  selected = copy design.blocks[Int(place) % design.blocks.size]
  at = Int(breakpoint) % design.cascade.count()
  for slot in selected.slots() {
    outcome = model_use(edit model, selected, slot.setting, at)
    expect apply(edit design, slot, at) == outcome and design == model
    expect apply(edit design, slot, at) == Outcome { ..outcome, changed: 0 } and design == model
  }
}
