// Everything about the page that's being built.
import json { Json }
import ./blocks { Block, Content }
import ./cascade { Cascade }
import ./kinds { Kind, Slot }
import ./themes { Theme, Typeface }

pub type Design {
  pub title: Text = "Untitled page",
  pub theme: Theme = :dawn,
  pub typeface: Typeface = :classic,
  pub cascade: Cascade,
  pub readonly blocks: List<Block> = [],
  next_id: Int = 1,
}
  // Overrides are filed under a block's id, so blocks that shared one would change together.
  claim every block in @blocks { block.id < @next_id }
  // allow(slow-guard): A landing page has a few dozen blocks at most.
  claim every later in 0..@blocks.size {
    every earlier in 0..later { @blocks[earlier].id != @blocks[later].id }
  }

pub Design is Json { is_saved = true }

pub fn Design.new() -> Design { Design { cascade: Cascade.usual() } }

pub fn Design.position(self, id: Int) -> Size? { @blocks.find_where(block => block.id == id) }

pub fn Design.block(self, id: Int) -> Block? { @blocks.first_where(block => block.id == id) }

pub fn Design.slots(self) -> List<Slot> { @blocks.flat_map(block => block.slots()) }

// Returns the new block's id.
pub fn Design.insert(edit self, position: Size, kind: Kind, take content: Content) -> Int {
  require position <= @blocks.size

  @blocks.insert(position, Block { id: @next_id, kind, content })
  @next_id += 1
  @next_id - 1
}

// Puts a copy just after a block, with all its overrides, and returns the copy's id.
pub fn Design.duplicate(edit self, id: Int) -> Int? {
  position = try @position(id)
  original = copy @blocks[position]
  twin = @insert(position + 1, original.kind, original.content)
  for slot in original.slots() { @cascade.copy_overrides(slot, twin) }
  twin
}

pub fn Design.remove(edit self, id: Int) {
  position = @position(id) else return
  removed = @blocks.remove(position)
  for at in 0..@cascade.count() {
    for slot in removed.slots() { @cascade.clear(slot, at) }
  }
}

// Moves a block so that `position` others come before it, or all of them if there are fewer.
pub fn Design.move(edit self, id: Int, position: Size) {
  from = @position(id) else return
  moved = @blocks.remove(from)
  @blocks.insert(min(position, @blocks.size), moved)
}

pub fn Design.set_content(edit self, id: Int, take content: Content) {
  position = @position(id) else return
  @blocks[position].content = content
}

// What the editor calls a block, such as "Banner", or "Banner 2" for one that was added later.
pub fn Design.name_of(self, block: Block) -> Text {
  older = @blocks.count(other => other.kind == block.kind and other.id < block.id)
  if older == 0 { block.kind.label } else { "{block.kind.label} {older + 1}" }
}
