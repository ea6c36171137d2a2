// Changes to a block's layout, at the breakpoint that's being previewed.
import ../rules/blocks { Block }
import ../rules/kinds { Slot }
import ../rules/use_on_all
import ./project
import ./telling
import ./workspace

pub fn set(slot: Slot, wanted: Int) {
  value = wanted.clamp(slot.setting.least, slot.most())
  project.change(it => it.cascade.set(slot, workspace.at, value))
}

// However far a slider goes before it's let go or loses the focus, one Undo takes it back.
pub fn slide(slot: Slot, value: Int) {
  gesture = "{slot.setting.name} of {slot.block} at {workspace.at}"
  project.change(it => it.cascade.set(slot, workspace.at, value), gesture: gesture)
}

pub fn clear(slots: [Slot]) {
  project.change(it => {
    for slot in slots { it.cascade.clear(slot, workspace.at) }
  })
}

pub fn use_on_all_blocks(slot: Slot) {
  outcome = project.change(it => use_on_all.apply(edit it, slot, workspace.at))
  telling.show_aside(outcome.describe(slot.setting, workspace.breakpoint_name))
}

pub fn count(block: Block, at: Size) -> Int {
  block.slots().count(slot => project.cascade.override(slot, at) is not none)
}
