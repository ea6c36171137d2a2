// Builds designs for tests, and describes them, with no browser.
import ../rules/blocks { Content }
import ../rules/cramped
import ../rules/design { Design }
import ../rules/kinds { Kind }
import ../rules/names
import ../rules/settings { Setting }
import ../rules/templates

// A blank page, after a block of each of these kinds has been added.
pub fn new_page(added: [Kind]) -> Design {
  var page = Design()
  for kind in added {
    _ = page.insert(page.blocks.size, kind, templates.content_for(kind))
  }

  page
}

pub data Override { setting: Setting, at: u8, value: u8 }
pub data BlockLayout { kind: Kind, word_sizes: (u8, u8), overrides: List<Override> }

// A block may get overrides for settings that it hasn't got, as in a design from a file.
pub fn page_with_layouts(edges: [u16], layouts: [BlockLayout]) -> Design {
  var design = Design()
  for _ in 0..edges.size % 3 { design.cascade.remove(1) }
  for drawn in edges {
    edge = 240 + Int(drawn) % 2320
    _ = design.cascade.add(names.after_edge(edge), edge) catch _ { continue }
  }

  for layout in layouts {
    (first, second) = layout.word_sizes
    heading = "{"a".repeat(first % 24)} {"b".repeat(second % 24)}"
    _ = design.insert(0, layout.kind, Content { heading })
    for chosen in layout.overrides {
      slot = design.blocks[0].slot(chosen.setting)
      value = slot.setting.least + Int(chosen.value) % (slot.most() - slot.setting.least + 1)
      design.cascade.set(slot, Int(chosen.at) % design.cascade.count(), value)
    }
  }

  design
}

// The overrides that `after` has and `before` hasn't.
pub fn added_to(before: Design, after: Design) -> List<Text> {
  var found = List<Text>()
  for at, breakpoint in after.cascade.breakpoints {
    for slot, value in breakpoint.overrides {
      if before.cascade.override(slot, at) == value { continue }
      found.push("{breakpoint.name}: {slot.kind.label} {slot.setting.label} {value}")
    }
  }

  found
}

// All that's cramped, with its limits.
pub fn warnings(page: Design) -> List<Text> {
  cramped.find(page).map(spot => {
    block = page.blocks[spot.position]
    limits =
      cramped.excesses(page.cascade, block, spot.at).map(it => "{it.setting.label} {it.limit}")
    "{page.name_of(block)} on {page.cascade.breakpoints[spot.at].name}: {limits.join(", ")}"
  })
}
