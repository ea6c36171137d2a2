// Gives cramped settings overrides at their limits.
import ./blocks { Block }
import ./cascade { Cascade }
import ./cramped
import ./design { Design }

pub type Scope = page | block(id: Int)

fn Scope.has(self, id: Int) -> Bool { self == :page or self == :block(id) }

// A setting counts once for each breakpoint.
pub data Outcome { added: Int = 0, still_cramped: Int = 0 }

pub fn apply(edit design: Design, scope: Scope) -> Outcome {
  var outcome = Outcome {}
  for block in design.blocks {
    if not scope.has(block.id) { continue }
    outcome.added += fit_block(edit design.cascade, block)
    for at in 0..design.cascade.count() {
      outcome.still_cramped += cramped.excesses(design.cascade, block, at).size
    }
  }

  outcome
}

// Returns how many overrides were added. The widest goes first, since its values flow to the rest.
fn fit_block(edit cascade: Cascade, block: Block) -> Int {
  var added = 0
  for at in 1..cascade.count() {
    for setting in cramped.judged {
      if cascade.override(block.slot(setting), at) is not none { continue }
      limit = cramped.exceeded_limit(cascade, block, setting, at) else continue
      cascade.set(block.slot(setting), at, limit)
      added += 1
    }
  }

  added
}

pub fn Outcome.describe(self) -> Text {
  done: Text = if @added == 0 { "no overrides" } else { @added.with_noun("override", "overrides") }
  left: Text = match @still_cramped {
    0 => "No settings are"
    else => @still_cramped.with_noun("setting is", "settings are")
  }

  "Added {done}. {left} still cramped."
}
