// Gives one block's value of a setting to the other blocks, at one breakpoint.
import ./design { Design }
import ./kinds { Slot }
import ./settings { Setting }

// `unable` counts the blocks that have the setting, but can't take the value.
pub data Outcome { changed: Int = 0, unable: Int = 0 }

pub fn apply(edit design: Design, chosen: Slot, at: Size) -> Outcome {
  require at < design.cascade.count()

  value = design.cascade.value(chosen, at)
  var outcome = Outcome {}
  for block in design.blocks {
    slot = block.slot(chosen.setting)
    if not kinds.has_setting(block.kind, chosen.setting) { continue }
    if not slot.allows(value) {
      outcome.unable += 1
    } else if design.cascade.value(slot, at) != value {
      design.cascade.set(slot, at, value)
      outcome.changed += 1
    }
  }

  outcome
}

pub fn Outcome.describe(self, setting: Setting, breakpoint: Str) -> Text {
  done: Text = if @changed == 0 { "no blocks" } else { @changed.with_noun("block", "blocks") }
  said = "{setting.label} on {breakpoint}: changed {done}."
  if @unable == 0 { return said }
  "{said} Skipped {@unable.with_noun("banner", "banners")}, as a banner has at most 2 columns."
}
