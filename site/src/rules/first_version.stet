// Breakpoints as they were first saved, when nothing checked their names or a banner's columns.
// Such a design is mended as it's read, since refusing it would lose someone's work.
must not panic

import json { Json }
import ./cascade { Breakpoint, Edge, most_breakpoints }
import ./kinds { Slot }
import ./names { Name }

pub data BreakpointV1 { name: Text, max_width: Edge?, overrides: Map<Slot, Int> = Map() }

fn BreakpointV1.reaches(self, width: Int) -> Bool {
  if @max_width is some(edge) { width <= edge } else { true }
}

fn BreakpointV1.is_wider_than(self, other: BreakpointV1) -> Bool {
  other.max_width is some(edge) and @reaches(edge + 1)
}

pub type CascadeV1 { pub readonly breakpoints: List<BreakpointV1> }
  claim 1 <= @breakpoints.size <= most_breakpoints
  claim @breakpoints[0].max_width is none
  // allow(slow-guard): There are at most six breakpoints.
  claim every narrow in 0..@breakpoints.size {
    every wide in 0..narrow { @breakpoints[wide].is_wider_than(@breakpoints[narrow]) }
  }
  claim every breakpoint in @breakpoints {
    every slot, value in breakpoint.overrides { slot.setting.allows(value) }
  }

pub CascadeV1 is Json

pub fn CascadeV1.mended(self) -> List<Breakpoint> {
  claim result.size == @breakpoints.size and result.all_distinct(it => it.name)
  claim every at in 0..result.size { keeps_layout(result[at], @breakpoints[at]) }

  var mended = List<Breakpoint>()
  for done, breakpoint in @breakpoints {
    invariant mended.size == done and mended.all_distinct(it => it.name)

    mended.push(Breakpoint {
      name: free_name(breakpoint.name, mended.map(it => it.name)),
      max_width: breakpoint.max_width,
      overrides: within_limits(breakpoint.overrides),
    })
  }

  mended
}

spec fn keeps_layout(mended: Breakpoint, saved: BreakpointV1) -> Bool {
  mended.max_width == saved.max_width and every slot: Slot {
    mended.overrides.get(slot) == saved.overrides.get(slot).map(it => min(it, slot.most()))
  }
}

const spares: List<Name> = [
  "Unnamed", "Unnamed 2", "Unnamed 3", "Unnamed 4", "Unnamed 5", "Unnamed 6",
]

fn free_name(saved: Str, taken: [Name]) -> Name {
  require taken.size < most_breakpoints
  claim not taken.has(result)

  shortened = names.read(names.tidy(saved).first_chars(names.longest))
  if shortened is some(name) and not taken.has(name) { return name }

  for spare in spares {
    if not taken.has(spare) { return spare }
  }

  // There are more spares than there are other breakpoints.
  proof pigeonhole(spares, spare => spare, taken)
  panic("a spare name is always free")
}

// A banner has only two parts, so it looks the same in two columns as it did in three or four.
fn within_limits(overrides: Map<Slot, Int>) -> Map<Slot, Int> {
  claim every slot: Slot {
    result.get(slot) == overrides.get(slot).map(it => min(it, slot.most()))
  }

  var limited = Map<Slot, Int>()
  for slot, value in overrides { limited[slot] = min(value, slot.most()) }
  limited
}
