// Gives cramped settings overrides at their limits.
import ./blocks { Block }
import ./cascade { Cascade, inherits_until_overridden }
import ./cramped
import ./design { Design }
import ./kinds { Slot }
import ./settings { Setting }

pub type Scope = page | block(id: Int)

fn Scope.has(self, id: Int) -> Bool {
  claim result == if self is :block(asked) { asked == id }

  self == :page or self == :block(id)
}

// A setting counts once for each breakpoint.
pub data Outcome { added: Int = 0, still_cramped: Int = 0 }

pub fn apply(edit design: Design, scope: Scope) -> Outcome {
  spec before = old design.cascade
  claim design.blocks == old design.blocks and design.keeps_style(old design)
  claim only_adds(before, design.cascade)

  // The blocks that weren't asked for are left alone.
  claim every at in 0..before.count() {
    every slot: Slot {
      scope.has(slot.block) or design.cascade.override(slot, at) == before.override(slot, at)
    }
  }

  claim every block in design.blocks {
    if scope.has(block.id) { is_fitted(before, design.cascade, block, before.count()) }
  }

  // She's left with nothing cramped that Fit could mend, and then it changes nothing.
  claim every block in design.blocks {
    if scope.has(block.id) { is_cramped_only_by_her(before, design.cascade, block) }
  }

  claim is_settled(design, scope)
  claim if is_settled(old design, scope) { identical(design.cascade, before) and result.added == 0 }

  var outcome = Outcome {}
  for done, block in design.blocks {
    invariant every at in 0..before.count() {
      every slot: Slot {
        scope.has(slot.block) and design.blocks[..done].any(it => it.id == slot.block)
          or design.cascade.override(slot, at) == before.override(slot, at)
      }
    }

    invariant every earlier in design.blocks[..done] {
      if scope.has(earlier.id) { is_fitted(before, design.cascade, earlier, before.count()) }
    }

    if not scope.has(block.id) { continue }
    spec middle = design.cascade
    outcome.added += fit_block(edit design.cascade, block)
    prove every earlier in design.blocks[..done] {
      if scope.has(earlier.id) { is_fitted(before, design.cascade, earlier, before.count()) }
    } by {
      if scope.has(earlier.id) {
        block_stays_fitted(before, middle, design.cascade, earlier, before.count())
      }
    }

    for at in 0..design.cascade.count() {
      outcome.still_cramped += cramped.excesses(design.cascade, block, at).size
    }
  }

  prove every block in design.blocks {
    if scope.has(block.id) { is_cramped_only_by_her(before, design.cascade, block) }
  } by {
    if scope.has(block.id) { fitted_is_not_cramped(before, design.cascade, block) }
  }

  outcome
}

// Whether a block is cramped only at the widest breakpoint, or where `before` has an override.
spec fn is_cramped_only_by_her(before: Cascade, after: Cascade, block: Block) -> Bool {
  every at in 1..after.count() {
    every setting: Setting {
      if cramped.is_cramped(after, block, setting, at) {
        before.override(block.slot(setting), at) is not none
      }
    }
  }
}

spec fn is_settled(design: Design, scope: Scope) -> Bool {
  every block in design.blocks {
    if scope.has(block.id) {
      is_cramped_only_by_her(design.cascade, design.cascade, block)
    }
  }
}

proof fn fitted_is_not_cramped(before: Cascade, after: Cascade, block: Block) {
  require after.keeps_breakpoints(before) and is_fitted(before, after, block, before.count())
  claim is_cramped_only_by_her(before, after, block)

  prove every at in 1..after.count() {
    every setting: Setting {
      if cramped.is_cramped(after, block, setting, at) {
        before.override(block.slot(setting), at) is not none
      }
    }
  } by {
    inherits_until_overridden(after, block.slot(setting), at)
  }
}

// Whether the breakpoints, every override that there was, and all of the widest are as they were.
// The harm to avoid is that something grows to its limit, so no value is larger than it was.
spec fn only_adds(before: Cascade, after: Cascade) -> Bool {
  after.keeps_breakpoints(before) and every at in 0..before.count() {
    every slot: Slot {
      is_kept = after.override(slot, at) == before.override(slot, at)
      (is_kept or at > 0 and before.override(slot, at) is none)
        and after.value(slot, at) <= before.value(slot, at)
    }
  }
}

// Whether a block is fitted at the breakpoints that are wider than `end`.
spec fn is_fitted(before: Cascade, after: Cascade, block: Block, end: Size) -> Bool {
  every at in 1..end {
    every setting: Setting { is_setting_fitted(before, after, block, setting, at) }
  }
}

// A setting that had no override has one at its limit if it would inherit more, and else has none.
spec fn is_setting_fitted(
  before: Cascade,
  after: Cascade,
  block: Block,
  setting: Setting,
  at: Size,
) -> Bool {
  slot = block.slot(setting)
  is_needed = cramped.is_too_much(after, block, setting, at, after.inherited(slot, at))
  before.override(slot, at) is not none or match after.override(slot, at) {
    some(added) => is_needed and cramped.is_limit(after, block, setting, at, added)
    none => not is_needed
  }
}

// What Fit does later can't spoil a setting that it has fitted.
proof fn setting_stays_fitted(
  before: Cascade,
  middle: Cascade,
  after: Cascade,
  block: Block,
  setting: Setting,
  at: Size,
) {
  require 0 < at < before.count()
    and middle.keeps_breakpoints(before)
    and after.keeps_breakpoints(middle)
  require is_setting_fitted(before, middle, block, setting, at)
  require every place in 0..=at {
    every other: Setting {
      place == at and cramped.turn(other) > cramped.turn(setting)
        or after.override(block.slot(other), place) == middle.override(block.slot(other), place)
    }
  }

  claim is_setting_fitted(before, after, block, setting, at)

  prove after.inherited(block.slot(setting), at) == middle.inherited(block.slot(setting), at)

  cramped.limit_stays(middle, after, block, setting, at)
}

proof fn block_stays_fitted(
  before: Cascade,
  middle: Cascade,
  after: Cascade,
  block: Block,
  end: Size,
) {
  require end <= before.count()
    and middle.keeps_breakpoints(before)
    and after.keeps_breakpoints(middle)
  require is_fitted(before, middle, block, end)
  require every at in 0..end {
    every setting: Setting {
      after.override(block.slot(setting), at) == middle.override(block.slot(setting), at)
    }
  }

  claim is_fitted(before, after, block, end)

  prove every at in 1..end {
    every setting: Setting { is_setting_fitted(before, after, block, setting, at) }
  } by {
    setting_stays_fitted(before, middle, after, block, setting, at)
  }
}

// Returns how many overrides were added. The widest goes first, since its values flow to the rest.
fn fit_block(edit cascade: Cascade, block: Block) -> Int {
  claim only_adds(old cascade, cascade) and cascade.keeps_other_blocks(old cascade, block.id)
  claim is_fitted(old cascade, cascade, block, cascade.count())
  claim if is_cramped_only_by_her(old cascade, old cascade, block) {
    identical(cascade, old cascade) and result == 0
  }

  var added = 0
  for at in 1..cascade.count() {
    invariant every later in at..cascade.count() {
      every slot: Slot {
        cascade.override(slot, later) == (old cascade).override(slot, later)
      }
    }

    spec middle = cascade
    added += fit_breakpoint(edit cascade, block, at)
    proof block_stays_fitted(old cascade, middle, cascade, block, at)
  }

  added
}

fn fit_breakpoint(edit cascade: Cascade, block: Block, at: Size) -> Int {
  require 0 < at < cascade.count()
  claim only_adds(old cascade, cascade) and cascade.keeps_other_blocks(old cascade, block.id)
  claim every setting: Setting { is_setting_fitted(old cascade, cascade, block, setting, at) }
  claim if is_cramped_only_by_her(old cascade, old cascade, block) {
    identical(cascade, old cascade) and result == 0
  }

  claim every place in 0..cascade.count() {
    every slot: Slot {
      place == at or cascade.override(slot, place) == (old cascade).override(slot, place)
    }
  }

  var added = 0
  for done, setting in cramped.judged {
    invariant every other: Setting {
      if cramped.turn(other) <= done { is_setting_fitted(old cascade, cascade, block, other, at) }
    }

    invariant every place in 0..cascade.count() {
      every slot: Slot {
        place == at and 0 < cramped.turn(slot.setting) <= done
          or cascade.override(slot, place) == (old cascade).override(slot, place)
      }
    }

    spec middle = cascade
    if fit_setting(edit cascade, block, setting, at) { added += 1 }
    prove every other: Setting {
      if cramped.turn(other) <= done { is_setting_fitted(old cascade, cascade, block, other, at) }
    } by {
      if cramped.turn(other) <= done {
        setting_stays_fitted(old cascade, middle, cascade, block, other, at)
      }
    }
  }

  added
}

// Returns whether it added an override.
fn fit_setting(edit cascade: Cascade, block: Block, setting: Setting, at: Size) -> Bool {
  require 0 < at < cascade.count()
  claim only_adds(old cascade, cascade)
    and cascade.keeps_all_but(old cascade, block.slot(setting), at)
  claim is_setting_fitted(old cascade, cascade, block, setting, at)
  claim if is_cramped_only_by_her(old cascade, old cascade, block) {
    identical(cascade, old cascade) and not result
  }

  if cascade.override(block.slot(setting), at) is not none { return false }
  limit = cramped.exceeded_limit(cascade, block, setting, at) else return false
  cascade.set(block.slot(setting), at, limit)
  proof cramped.limit_stays(old cascade, cascade, block, setting, at)
  true
}

pub fn Outcome.describe(self) -> Text {
  done: Text = if @added == 0 { "no overrides" } else { @added.with_noun("override", "overrides") }
  left: Text = match @still_cramped {
    0 => "No settings are"
    else => @still_cramped.with_noun("setting is", "settings are")
  }

  "Added {done}. {left} still cramped."
}
