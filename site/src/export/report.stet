// The rows of the export dialog's tables.
import fields
import ../rules/cramped
import ../rules/dead_links
import ../rules/design { Design }
import ../rules/differences

pub data OverrideEntry {
  id: Text,
  breakpoint: Text,
  at: Size,
  block: Text,
  setting: Text,
  change: Text,
  is_written: Bool,
}

pub OverrideEntry is fields.Fields

// Lists the overrides at narrower breakpoints, and says which of them reach the export.
pub fn override_entries(design: Design) -> List<OverrideEntry> {
  cascade = design.cascade
  layers = differences.layers(cascade, design.slots())
  var found = List<OverrideEntry>()
  for at in 1..cascade.count() {
    for block in design.blocks {
      for slot in block.slots() {
        value = cascade.override(slot, at) else continue
        setting = slot.setting
        found.push(OverrideEntry {
          id: "{at}-{block.id}-{setting.name}",
          breakpoint: cascade.breakpoints[at].name,
          at,
          block: design.name_of(block),
          setting: setting.label,
          change: "{setting.describe(cascade.inherited(slot, at))} → {setting.describe(value)}",
          is_written: layers[at].declared.has(slot),
        })
      }
    }
  }

  found
}

pub data LinkEntry { id: Text, block_id: Int, block: Text, words: Text, reason: Text }

pub LinkEntry is fields.Fields

pub fn link_entries(design: Design) -> List<LinkEntry> {
  dead_links.find(design).map(link => {
    block = design.blocks[link.position]
    LinkEntry {
      id: link.place.id(block),
      block_id: block.id,
      block: design.name_of(block),
      words: link.place.words(block),
      reason: link.reason.describe(design),
    }
  })
}

pub data CrampedEntry {
  id: Text,
  block_id: Int,
  block: Text,
  at: Size,
  breakpoint: Text,
  settings: Text,
}

pub CrampedEntry is fields.Fields

pub fn cramped_entries(design: Design) -> List<CrampedEntry> {
  cramped.find(design).map(spot => {
    block = design.blocks[spot.position]
    excesses = cramped.excesses(design.cascade, block, spot.at)
    limits = excesses.map(it => "{it.setting.label} ({it.setting.describe(it.limit)})")
    CrampedEntry {
      id: "{block.id}-{spot.at}",
      block_id: block.id,
      block: design.name_of(block),
      at: spot.at,
      breakpoint: design.cascade.breakpoints[spot.at].name,
      settings: limits.join(", "),
    }
  })
}
