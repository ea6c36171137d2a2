// Whether a block shows at a breakpoint.
import ./blocks { Block }
import ./cascade { Cascade }
import ./settings

pub fn is_shown(cascade: Cascade, block: Block, at: Size) -> Bool {
  cascade.value(block.slot(:visibility), at) == settings.shown
}
