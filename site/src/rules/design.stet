// Everything about the page that's being built.
must not panic

import json { Json }
import ./blocks { Block, Content }
import ./cascade { Cascade }
import ./kinds { Kind, Slot }
import ./settings { Setting }
import ./themes { Theme, Typeface }

pub type Design {
  pub title: Text = "Untitled page",
  pub theme: Theme = :dawn,
  pub typeface: Typeface = :classic,
  pub cascade: Cascade,
  pub readonly blocks: List<Block> = [],
  next_id: Int = 1,
}
  // Overrides are filed under a block's id, so blocks that shared one would change together.
  claim every block in @blocks { block.id < @next_id }
  // allow(slow-guard): A landing page has a few dozen blocks at most.
  claim every later in 0..@blocks.size {
    every earlier in 0..later { @blocks[earlier].id != @blocks[later].id }
  }

pub Design is Json { is_saved = true }

pub fn Design.new() -> Design { Design { cascade: Cascade.usual() } }

pub fn Design.position(self, id: Int) -> Size? {
  claim every at in 0..@blocks.size { (@blocks[at].id == id) == (result == at) }

  @blocks.find_where(block => block.id == id)
}

pub fn Design.block(self, id: Int) -> Block? { @blocks.first_where(block => block.id == id) }

// Every setting of every block, which is what the export gives values to.
pub fn Design.slots(self) -> List<Slot> {
  claim every block in @blocks {
    every setting: Setting {
      if kinds.has_setting(block.kind, setting) { result.has(block.slot(setting)) }
    }
  }

  @blocks.flat_map(block => block.slots())
}

// Style rules name a block by its anchor, so two that shared one would get each other's values.
pub proof fn anchors_differ(design: Design, first: Size, second: Size) {
  require first < second < design.blocks.size
  claim design.blocks[first].anchor() != design.blocks[second].anchor()
}

// Whether the page's title, colors and lettering are as they were.
pub spec fn Design.keeps_style(self, before: Design) -> Bool {
  @title == before.title and @theme == before.theme and @typeface == before.typeface
}

spec fn Design.blocks_besides(self, id: Int) -> [Block] { @blocks.filter(block => block.id != id) }

// Whether nothing has changed but this block. The others have their order, content and overrides.
// No id is freed either, or a link to a deleted block could come to lead to a new one.
spec fn Design.keeps_all_but(self, before: Design, id: Int) -> Bool {
  @keeps_style(before)
    and @next_id >= before.next_id
    and @blocks_besides(id) == before.blocks_besides(id)
    and @cascade.keeps_other_blocks(before.cascade, id)
}

// Returns the new block's id, or none if the ids have run out, as they can in a design from a file.
pub fn Design.insert(edit self, position: Size, kind: Kind, take content: Content) -> Int? {
  require position <= @blocks.size
  claim if result is some(id) {
    id == old @next_id
      and (old self).position(id) is none
      and @blocks[position] == Block { id, kind, content: old content }
      and @cascade.has_no_overrides_for(id)
      and @keeps_all_but(old self, id)
  } else {
    old @next_id == Int.max_value() and identical(self, old self)
  }

  if @next_id == Int.max_value() { return none }

  // A file may have overrides for an id that no block has had yet.
  @cascade.forget(@next_id)
  @blocks.insert(position, Block { id: @next_id, kind, content })
  @next_id += 1
  @next_id - 1
}

// Puts a copy just after a block, with all its overrides, and returns the copy's id.
pub fn Design.duplicate(edit self, id: Int) -> Int? {
  claim if result is some(twin) {
    (old self).position(id) is some(position)
      and twin == old @next_id
      and (old self).position(twin) is none
      and @keeps_all_but(old self, twin)
      and @blocks[position + 1] == Block { ..(old @blocks)[position], id: twin }
      and are_copied(@cascade, (old @blocks)[position].slots(), twin)
  } else {
    (@position(id) is none or old @next_id == Int.max_value()) and identical(self, old self)
  }

  position = try @position(id)
  original = copy @blocks[position]
  twin = try @insert(position + 1, original.kind, original.content)
  slots = original.slots()
  for done, slot in slots {
    invariant are_copied(@cascade, slots[..done], twin)

    @cascade.copy_overrides(slot, twin)
  }

  twin
}

spec fn are_copied(cascade: Cascade, slots: [Slot], twin: Int) -> Bool {
  every slot in slots {
    every at in 0..cascade.count() {
      cascade.override(Slot { ..slot, block: twin }, at) == cascade.override(slot, at)
    }
  }
}

pub fn Design.remove(edit self, id: Int) {
  claim @position(id) is none and @cascade.has_no_overrides_for(id)
  claim @keeps_all_but(old self, id)

  @blocks.retain(block => block.id != id)
  @cascade.forget(id)
}

// Moves a block so that `position` others come before it, or all of them if there are fewer.
pub fn Design.move(edit self, id: Int, position: Size) {
  claim @blocks.size == old @blocks.size
  claim if (old self).position(id) is some(was) {
    @blocks[min(position, @blocks.size - 1)] == (old @blocks)[was]
  }

  claim @keeps_all_but(old self, id) and identical(@cascade, old @cascade)

  from = @position(id) else return
  moved = @blocks.remove(from)
  prove identical(@blocks_besides(id), (old self).blocks_besides(id))
  @blocks.insert(min(position, @blocks.size), moved)
}

pub fn Design.set_content(edit self, id: Int, take content: Content) {
  claim @blocks.size == old @blocks.size
  claim if (old self).position(id) is some(position) {
    @blocks[position] == Block { ..(old @blocks)[position], content: old content }
  }

  claim @keeps_all_but(old self, id) and identical(@cascade, old @cascade)

  position = @position(id) else return
  @blocks[position].content = content
}

// What the editor calls a block, such as "Banner", or "Banner 2" for one that was added later.
pub fn Design.name_of(self, block: Block) -> Text {
  older = @blocks.count(other => other.kind == block.kind and other.id < block.id)
  if older == 0 { block.kind.label } else { "{block.kind.label} {older + 1}" }
}
