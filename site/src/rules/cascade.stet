// A page's breakpoints, from the widest to the narrowest, and the values that flow down them.
must not panic

import json { Json }
import ./first_version { CascadeV1 }
import ./kinds { Slot }
import ./names { Name, look_alike }

// The preview can be any width from `least_width` to `most_width`.
pub const least_width = 240
pub const most_width = 2560

// The inspector shows every breakpoint side by side, each in a color of its own.
pub const most_breakpoints = 6

// The last width that a breakpoint covers. It leaves the widest one some width to be previewed at.
pub type Edge = Int where least_width <= it < most_width

pub data Breakpoint { name: Name, max_width: Edge?, overrides: Map<Slot, Int> = Map() }

pub type Refusal = name_taken | edge_taken | too_many

fn Breakpoint.reaches(self, width: Int) -> Bool {
  if @max_width is some(edge) { width <= edge } else { true }
}

fn Breakpoint.is_wider_than(self, other: Breakpoint) -> Bool {
  other.max_width is some(edge) and @reaches(edge + 1)
}

fn Breakpoint.is_named_after_edge(self) -> Bool { @max_width is some(edge) and @name == "{edge}px" }

// Everywhere in this program, `at` is a position in `breakpoints`, so a smaller one is wider.
pub type Cascade { pub readonly breakpoints: List<Breakpoint> }
  claim 1 <= @breakpoints.size <= most_breakpoints
  claim @breakpoints[0].max_width is none
  // allow(slow-guard): There are at most six breakpoints.
  claim every narrow in 0..@breakpoints.size {
    every wide in 0..narrow { @breakpoints[wide].is_wider_than(@breakpoints[narrow]) }
  }
  // allow(slow-guard): There are at most six breakpoints.
  claim every narrow in 0..@breakpoints.size {
    every wide in 0..narrow { @breakpoints[wide].name != @breakpoints[narrow].name }
  }
  claim every breakpoint in @breakpoints {
    every slot, value in breakpoint.overrides { slot.allows(value) }
  }

pub Cascade is Json {
  version = 2
  fn upgrade(take saved: CascadeV1) -> Cascade { Cascade { breakpoints: saved.mended() } }
}

// The breakpoints that a new page starts with.
pub fn Cascade.usual() -> Cascade {
  Cascade {
    breakpoints: [
      Breakpoint { name: "Desktop", max_width: none },
      Breakpoint { name: "Tablet", max_width: 1023 },
      Breakpoint { name: "Phone", max_width: 639 },
    ],
  }
}

pub fn Cascade.count(self) -> Size { @breakpoints.size }

pub fn Cascade.min_width(self, at: Size) -> Int {
  if @breakpoints.get(at + 1)?.max_width is some(edge) { edge + 1 } else { 0 }
}

pub fn Cascade.covers(self, at: Size, width: Int) -> Bool {
  require at < @count()

  @min_width(at) <= width and @breakpoints[at].reaches(width)
}

pub fn Cascade.at_width(self, width: Size) -> Size {
  // Every whole-pixel width belongs to exactly one breakpoint.
  claim result < @count()
  claim every at in 0..@count() { @covers(at, width) == (at == result) }

  @breakpoints.find_last_where(it => it.reaches(width)) else panic("the widest has no edge")
}

// Splits the breakpoint that covers `edge`, and returns the position of the new, narrower part.
pub fn Cascade.add(edit self, name: Name, edge: Edge) -> Size {
  spec is_taken = (old @breakpoints).any(it => look_alike(it.name, name) or it.max_width == edge)
  claim fails == (is_taken or old @count() == most_breakpoints)
  claim if fails { identical(self, old self) } else { (old self).is_without(self, result) }
  claim if succeeds {
    @breakpoints[result].name == name and @breakpoints[result].max_width == edge
  }

  claim if succeeds { @breakpoints[result].overrides.is_empty() }

  // The page looks as it did at every width.
  claim every width: Size {
    every slot: Slot {
      @value_at_width(slot, width) == (old self).value_at_width(slot, width)
    }
  }

  if @breakpoints.any(it => look_alike(it.name, name)) { fail Refusal.name_taken }
  if @breakpoints.any(it => it.max_width == edge) { fail Refusal.edge_taken }
  if @count() == most_breakpoints { fail Refusal.too_many }
  at = @at_width(edge) + 1
  @breakpoints.insert(at, Breakpoint { name, max_width: edge })

  // Each width up to the edge moves down one place, and finds there the values that it had.
  prove every width: Size {
    @at_width(width) == (old self).at_width(width) + if width <= edge { 1 } else { 0 }
  }

  proof empty_breakpoint_passes_values_on(old self, self, at)
  at
}

proof fn empty_breakpoint_passes_values_on(before: Cascade, after: Cascade, at: Size) {
  require 0 < at < after.count() and before.is_without(after, at)
  require after.breakpoints[at].overrides.is_empty()
  claim every place in 0..after.count() {
    every slot: Slot {
      after.value(slot, place) == before.value(slot, if place < at { place } else { place - 1 })
    }
  }
}

// Its widths go to the next wider breakpoint.
pub fn Cascade.remove(edit self, at: Size) {
  require 0 < at < @count()

  claim @is_without(old self, at)
  claim @keeps_wider(old self, at)
  claim @spares_wider_screens(old self, at)

  // On any screen, the only values that change are those that came from this breakpoint.
  claim every width: Size {
    every slot: Slot {
      (old self).source(slot, (old self).at_width(width)) == at
        or @value_at_width(slot, width) == (old self).value_at_width(slot, width)
    }
  }

  _ = @breakpoints.remove(at)
}

// Whether this has all of `whole`'s breakpoints but one, with their names, edges and overrides.
spec fn Cascade.is_without(self, whole: Cascade, at: Size) -> Bool {
  @count() == whole.count() - 1 and every place in 0..@count() {
    identical(@breakpoints[place], whole.breakpoints[if place < at { place } else { place + 1 }])
  }
}

// Whether one breakpoint has become `changed`, and the others are just as they were.
spec fn Cascade.has_replaced(self, before: Cascade, at: Size, changed: Breakpoint) -> Bool {
  @count() == before.count() and every place in 0..@count() {
    identical(@breakpoints[place], if place == at { changed } else { before.breakpoints[place] })
  }
}

pub fn Cascade.rename(edit self, at: Size, name: Name) {
  require at < @count()
  claim fails == any other in 0..@count() {
    other != at and look_alike((old @breakpoints)[other].name, name)
  }

  claim if fails { identical(self, old self) }
  claim if succeeds {
    @has_replaced(old self, at, Breakpoint { ..(old @breakpoints)[at], name })
  }

  for other, breakpoint in @breakpoints {
    if other != at and look_alike(breakpoint.name, name) { fail Refusal.name_taken }
  }

  @breakpoints[at].name = name
}

// How far an edge can move each way, while leaving every breakpoint at least one width.
pub fn Cascade.edge_limits(self, at: Size) -> (Edge, Edge) {
  require 0 < at < @count()

  (max(@min_width(at), least_width), (@breakpoints[at - 1].max_width else most_width) - 1)
}

// Moves an edge as near to `width` as its neighbors allow.
pub fn Cascade.move_edge(edit self, at: Size, width: Int) {
  require 0 < at < @count()

  claim @has_replaced(old self, at, Breakpoint {
    ..(old @breakpoints)[at],
    name: @breakpoints[at].name,
    max_width: @breakpoints[at].max_width,
  })

  claim @breakpoints[at].name == (old @breakpoints)[at].name
    or (old @breakpoints)[at].is_named_after_edge() and @breakpoints[at].is_named_after_edge()

  claim @keeps_wider(old self, @count())

  // It goes just where it's asked to, unless that's out of range or would cross a neighbor.
  claim (@breakpoints[at].max_width == width)
    == (least_width <= width < most_width
      and (old self).min_width(at) <= width
      and (old @breakpoints)[at - 1].reaches(width + 1))

  // Nor does it ever go the wrong way, or too far.
  claim (old @breakpoints)[at].max_width is some(from)
    and @breakpoints[at].max_width is some(to)
    and min(from, width) <= to <= max(from, width)

  // A name that gave the right edge still does, unless another breakpoint has taken that name.
  claim if (old @breakpoints)[at].is_named_after_edge()
      and @breakpoints[at].max_width is some(edge) {
    @breakpoints[at].name == "{edge}px"
      or (old @breakpoints).any(it => look_alike(it.name, "{edge}px"))
  }

  (least, most) = @edge_limits(at)
  moved = width.clamp(least, most)
  name = names.after_edge(moved)
  if @breakpoints[at].is_named_after_edge()
      and not @breakpoints.any(it => look_alike(it.name, name)) {
    @breakpoints[at].name = name
  }

  @breakpoints[at].max_width = moved
}

pub fn Cascade.override(self, slot: Slot, at: Size) -> Int? {
  require at < @count()

  @breakpoints[at].overrides.get(slot)
}

// The breakpoint that a value comes from. That's the nearest one to override it, looking from `at`
// toward the widest. A default counts as coming from the widest.
pub fn Cascade.source(self, slot: Slot, at: Size) -> Size {
  require at < @count()
  claim result <= at
  claim result == 0 or @override(slot, result) is not none
  claim every between in result + 1..=at { @override(slot, between) is none }

  for wider in reverse 0..=at {
    if @override(slot, wider) is not none { return wider }
  }

  0
}

pub fn Cascade.value(self, slot: Slot, at: Size) -> Int {
  require at < @count()
  claim slot.allows(result)

  @override(slot, @source(slot, at)) else slot.default()
}

pub fn Cascade.value_at_width(self, slot: Slot, width: Size) -> Int {
  @value(slot, @at_width(width))
}

// What a breakpoint would have without an override of its own.
pub fn Cascade.inherited(self, slot: Slot, at: Size) -> Int {
  require at < @count()

  if at == 0 { slot.default() } else { @value(slot, at - 1) }
}

// Narrower widths inherit from wider ones until they're overridden.
pub proof fn inherits_until_overridden(cascade: Cascade, slot: Slot, at: Size) {
  require at < cascade.count()
  claim cascade.value(slot, at) == (cascade.override(slot, at) else cascade.inherited(slot, at))
}

// Whether every breakpoint that's wider than `at` has all the values that it had before.
spec fn Cascade.keeps_wider(self, before: Cascade, at: Size) -> Bool {
  every wider in 0..at {
    every slot: Slot { @value(slot, wider) == before.value(slot, wider) }
  }
}

// The harm to avoid is that mending the page for a small screen spoils it on a larger one.
pub spec fn Cascade.spares_wider_screens(self, before: Cascade, at: Size) -> Bool {
  every width: Size {
    before.breakpoints[at].reaches(width) or every slot: Slot {
      @value_at_width(slot, width) == before.value_at_width(slot, width)
    }
  }
}

// Whether the breakpoints have the names and edges that they had.
pub spec fn Cascade.keeps_breakpoints(self, before: Cascade) -> Bool {
  @count() == before.count() and every at in 0..@count() {
    @breakpoints[at].name == before.breakpoints[at].name
      and @breakpoints[at].max_width == before.breakpoints[at].max_width
  }
}

// Whether the breakpoints and their overrides are as they were, apart from this one override.
pub spec fn Cascade.keeps_all_but(self, before: Cascade, slot: Slot, at: Size) -> Bool {
  @keeps_breakpoints(before) and every place in 0..@count() {
    every other: Slot {
      (other == slot and place == at) or @override(other, place) == before.override(other, place)
    }
  }
}

pub fn Cascade.set(edit self, slot: Slot, at: Size, value: Int) {
  require at < @count() and slot.allows(value)
  claim @override(slot, at) == value and @value(slot, at) == value and @source(slot, at) == at
  claim @keeps_wider(old self, at)
  claim @keeps_all_but(old self, slot, at)
  claim @spares_wider_screens(old self, at)

  @breakpoints[at].overrides[slot] = value
}

pub fn Cascade.clear(edit self, slot: Slot, at: Size) {
  require at < @count()
  claim @override(slot, at) is none and @value(slot, at) == (old self).inherited(slot, at)
  claim @keeps_wider(old self, at)
  claim @keeps_all_but(old self, slot, at)
  claim @spares_wider_screens(old self, at)

  _ = @breakpoints[at].overrides.swap_remove(slot)
}

// Gives another block the same overrides for this slot's setting.
pub fn Cascade.copy_overrides(edit self, slot: Slot, block: Int) {
  claim @keeps_breakpoints(old self)
  claim every at in 0..@count() {
    every other: Slot {
      @override(other, at)
        == (old self).override(if other == (Slot { ..slot, block }) { slot } else { other }, at)
    }
  }

  twin = Slot { ..slot, block }
  for at in 0..@count() {
    invariant every place in 0..@count() {
      every other: Slot {
        @override(other, place)
          == (old self).override(if other == twin and place < at { slot } else { other }, place)
      }
    }

    if @override(slot, at) is some(value) { @set(twin, at, value) } else { @clear(twin, at) }
  }
}

// Clears all of a block's overrides, at every breakpoint.
pub fn Cascade.forget(edit self, block: Int) {
  claim @has_no_overrides_for(block)
  claim @keeps_other_blocks(old self, block)

  for edit breakpoint in @breakpoints {
    breakpoint.overrides.retain((slot, _) => slot.block != block)
  }
}

pub spec fn Cascade.has_no_overrides_for(self, block: Int) -> Bool {
  every at in 0..@count() {
    every slot: Slot { slot.block != block or @override(slot, at) is none }
  }
}

// Whether the breakpoints and their overrides are as they were, apart from this block's overrides.
pub spec fn Cascade.keeps_other_blocks(self, before: Cascade, block: Int) -> Bool {
  @keeps_breakpoints(before) and every at in 0..@count() {
    every slot: Slot {
      slot.block == block or @override(slot, at) == before.override(slot, at)
    }
  }
}
