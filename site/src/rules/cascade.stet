// A page's breakpoints, from the widest to the narrowest.

// The preview can be any width from `least_width` to `most_width`.
pub const least_width = 240
pub const most_width = 2560

// The inspector shows every breakpoint side by side, each in a color of its own.
pub const most_breakpoints = 6

// The last width that a breakpoint covers. It leaves the widest one some width to be previewed at.
pub type Edge = Int where least_width <= it < most_width

pub data Breakpoint { name: Text, max_width: Edge? }

pub type Refusal = edge_taken | too_many

fn Breakpoint.reaches(self, width: Int) -> Bool {
  if @max_width is some(edge) { width <= edge } else { true }
}

fn Breakpoint.is_wider_than(self, other: Breakpoint) -> Bool {
  other.max_width is some(edge) and @reaches(edge + 1)
}

// Everywhere in this program, `at` is a position in `breakpoints`, so a smaller one is wider.
pub type Cascade { pub readonly breakpoints: List<Breakpoint> }
  claim 1 <= @breakpoints.size <= most_breakpoints
  claim @breakpoints[0].max_width is none
  claim every narrow in 0..@breakpoints.size {
    every wide in 0..narrow { @breakpoints[wide].is_wider_than(@breakpoints[narrow]) }
  }

pub fn Cascade.new(widest_name: Str) -> Cascade {
  Cascade { breakpoints: [Breakpoint { name: widest_name, max_width: none }] }
}

pub fn Cascade.count(self) -> Size { @breakpoints.size }

pub fn Cascade.min_width(self, at: Size) -> Int {
  if @breakpoints.get(at + 1)?.max_width is some(edge) { edge + 1 } else { 0 }
}

pub fn Cascade.covers(self, at: Size, width: Int) -> Bool {
  require at < @count()

  @min_width(at) <= width and @breakpoints[at].reaches(width)
}

pub fn Cascade.at_width(self, width: Size) -> Size {
  // Every whole-pixel width belongs to exactly one breakpoint.
  claim result < @count()
  claim every at in 0..@count() { @covers(at, width) == (at == result) }

  @breakpoints.find_last_where(it => it.reaches(width)) else panic("the widest has no edge")
}

// Splits the breakpoint that covers `edge`, and returns the position of the new, narrower part.
pub fn Cascade.add(edit self, name: Str, edge: Edge) -> Size {
  spec is_taken = (old @breakpoints).any(it => it.max_width == edge)
  claim fails == (is_taken or old @count() == most_breakpoints)
  claim if fails { identical(self, old self) } else { @breakpoints[result].max_width == edge }

  if @breakpoints.any(it => it.max_width == edge) { fail Refusal.edge_taken }
  if @count() == most_breakpoints { fail Refusal.too_many }
  at = @at_width(edge) + 1
  @breakpoints.insert(at, Breakpoint { name, max_width: edge })
  at
}

// Its widths go to the next wider breakpoint.
pub fn Cascade.remove(edit self, at: Size) {
  require 0 < at < @count()

  _ = @breakpoints.remove(at)
}

pub fn Cascade.rename(edit self, at: Size, name: Str) {
  require at < @count()

  @breakpoints[at].name = name
}

// How far an edge can move each way, while leaving every breakpoint at least one width.
pub fn Cascade.edge_limits(self, at: Size) -> (Edge, Edge) {
  require 0 < at < @count()

  (max(@min_width(at), least_width), (@breakpoints[at - 1].max_width else most_width) - 1)
}

// Moves an edge as near to `width` as its neighbors allow.
pub fn Cascade.move_edge(edit self, at: Size, width: Int) {
  require 0 < at < @count()

  (least, most) = @edge_limits(at)
  @breakpoints[at].max_width = width.clamp(least, most)
}
