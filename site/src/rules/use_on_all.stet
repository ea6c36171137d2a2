// Gives one block's value of a setting to the other blocks, at one breakpoint.
must not panic

import ./blocks { Block }
import ./cascade { Cascade }
import ./design { Design }
import ./kinds { Slot }
import ./settings { Setting }

// `unable` counts the blocks that have the setting, but can't take the value.
pub data Outcome { changed: Int = 0, unable: Int = 0 }

pub fn apply(edit design: Design, chosen: Slot, at: Size) -> Outcome {
  require at < design.cascade.count()
  spec before = old design.cascade
  claim design.blocks == old design.blocks and design.keeps_style(old design)
  claim design.cascade.keeps_breakpoints(before)

  // Just the blocks that need the value get an override, for this setting at this breakpoint.
  claim is_given_to(design.blocks, before, design.cascade, chosen, at)
  claim result.changed == design.blocks.count(it => needs_value(before, it, chosen, at))
  claim result.unable == design.blocks.count(it => is_unable(before, it, chosen, at))

  // The harms to avoid are that a block is missed, and that her own or a wider screen is changed.
  claim every block in design.blocks {
    if kinds.has_setting(block.kind, chosen.setting) and not is_unable(before, block, chosen, at) {
      design.cascade.value(block.slot(chosen.setting), at) == before.value(chosen, at)
    }
  }

  claim design.cascade.override(chosen, at) == before.override(chosen, at)
  claim design.cascade.spares_wider_screens(before, at)

  // Doing it again changes nothing.
  claim is_settled(design, chosen, at)
  claim if is_settled(old design, chosen, at) {
    identical(design.cascade, before) and result.changed == 0
  }

  value = design.cascade.value(chosen, at)
  var outcome = Outcome {}
  for done, block in design.blocks {
    invariant is_given_to(design.blocks[..done], before, design.cascade, chosen, at)
    invariant outcome.changed
      == design.blocks[..done].count(it => needs_value(before, it, chosen, at))
    invariant outcome.unable == design.blocks[..done].count(it => is_unable(before, it, chosen, at))

    slot = block.slot(chosen.setting)
    prove every place in 0..before.count() {
      design.cascade.override(slot, place) == before.override(slot, place)
    }

    prove design.cascade.value(slot, at) == before.value(slot, at)
    if not kinds.has_setting(block.kind, chosen.setting) { continue }
    if not slot.allows(value) {
      outcome.unable += 1
    } else if design.cascade.value(slot, at) != value {
      design.cascade.set(slot, at, value)
      outcome.changed += 1
    }
  }

  outcome
}

spec fn is_unable(cascade: Cascade, block: Block, chosen: Slot, at: Size) -> Bool {
  block.kind == :banner and chosen.setting == :columns and cascade.value(chosen, at) > 2
}

spec fn needs_value(cascade: Cascade, block: Block, chosen: Slot, at: Size) -> Bool {
  kinds.has_setting(block.kind, chosen.setting)
    and not is_unable(cascade, block, chosen, at)
    and cascade.value(block.slot(chosen.setting), at) != cascade.value(chosen, at)
}

// Whether those of `takers` that needed the value have it as an override, and all else is as it
// was.
spec fn is_given_to(
  takers: [Block],
  before: Cascade,
  after: Cascade,
  chosen: Slot,
  at: Size,
) -> Bool {
  every place in 0..before.count() {
    every slot: Slot {
      is_given = place == at
        and takers.any(
          it => it.slot(chosen.setting) == slot and needs_value(before, it, chosen, at)
        )
      after.override(slot, place)
        == if is_given { some(before.value(chosen, at)) } else { before.override(slot, place) }
    }
  }
}

spec fn is_settled(design: Design, chosen: Slot, at: Size) -> Bool {
  every block in design.blocks { not needs_value(design.cascade, block, chosen, at) }
}

pub fn Outcome.describe(self, setting: Setting, breakpoint: Str) -> Text {
  done: Text = if @changed == 0 { "no blocks" } else { @changed.with_noun("block", "blocks") }
  said = "{setting.label} on {breakpoint}: changed {done}."
  if @unable == 0 { return said }
  "{said} Skipped {@unable.with_noun("banner", "banners")}, as a banner has at most 2 columns."
}
