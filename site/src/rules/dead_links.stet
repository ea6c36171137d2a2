// Finds the buttons and menu links that would do nothing for a visitor, and says why.
import ./blocks { Block }
import ./cascade { Cascade }
import ./design { Design }
import ./kinds { Slot }
import ./links
import ./settings
import ./visibility { is_shown }
import ./widths
import ./wording

// Where a link is in its block. Pricing's plans share its one button.
pub type Place = menu(item: Size) | button

pub fn Place.address(self, block: Block) -> Str {
  if self is :menu(item) { block.content.items[item].text } else { block.content.link }
}

pub fn Place.words(self, block: Block) -> Str {
  if self is :menu(item) { block.content.items[item].title } else { block.content.button }
}

// No other link on the page has this.
pub fn Place.id(self, block: Block) -> Text {
  if self is :menu(item) { "{block.id}-menu-{item}" } else { "{block.id}-button" }
}

// `target` is a position among the blocks, and the breakpoints go from the widest.
pub type Reason = nowhere | refused | missing | hidden(target: Size, breakpoints: List<Size>)

fn link_shows(cascade: Cascade, block: Block, place: Place, at: Size) -> Bool {
  is_shown(cascade, block, at)
    and (place == :button or cascade.value(block.slot(:links), at) == settings.shown)
}

// The first reason that a link is dead for, or none if it works.
pub fn reason(design: Design, block: Block, place: Place) -> Reason? {
  claim is_reason_for(result, design, block, place)

  match links.destination(place.address(block), design.blocks) {
    :nowhere => :nowhere
    :refused => :refused
    :missing => :missing
    :outside | :top => none
    :block(target) => {
      breakpoints = shown_without(design.cascade, block, place, design.blocks[target])
      if breakpoints.is_empty() { none } else { :hidden(target, breakpoints) }
    }
  }
}

spec fn is_reason_for(given: Reason?, design: Design, block: Block, place: Place) -> Bool {
  match links.destination(place.address(block), design.blocks) {
    :nowhere => given is some(:nowhere)
    :refused => given is some(:refused)
    :missing => given is some(:missing)
    :outside | :top => given is none
    :block(position) => match given {
      none => are_all_without([], design.cascade, block, place, design.blocks[position])
      some(:hidden(target, breakpoints)) => target == position
        and not breakpoints.is_empty()
        and are_all_without(breakpoints, design.cascade, block, place, design.blocks[position])
      else => false
    }
  }
}

spec fn are_all_without(
  named: [Size],
  cascade: Cascade,
  block: Block,
  place: Place,
  target: Block,
) -> Bool {
  (every at in named { at < cascade.count() })
    and (every i in 1..named.size { named[i - 1] < named[i] })
    and every at in 0..cascade.count() {
      named.has(at) == (link_shows(cascade, block, place, at) and not is_shown(cascade, target, at))
    }
}

// The breakpoints where a link shows and its target doesn't.
fn shown_without(cascade: Cascade, block: Block, place: Place, target: Block) -> List<Size> {
  claim are_all_without(result, cascade, block, place, target)

  var found = List<Size>()
  for at in 0..cascade.count() {
    if link_shows(cascade, block, place, at) and not is_shown(cascade, target, at) {
      found.push(at)
    }
  }

  found
}

// `position` is that of the link's own block.
pub data DeadLink { position: Size, place: Place, reason: Reason }

pub fn find(design: Design) -> List<DeadLink> {
  // No visitor, at any width, can press a link that does nothing, unless it's listed.
  claim every position in 0..design.blocks.size {
    every place: Place { is_listed_if_dead(result, design, position, place) }
  }

  // She's never sent to mend a link that no visitor would find dead.
  claim every link in result { link.is_true_of(design) }

  // They're in the page's order, and none is listed twice.
  claim are_in_order(result)

  var found = List<DeadLink>()
  for position in 0..design.blocks.size {
    invariant every earlier in 0..position {
      every place: Place { is_listed_if_dead(found, design, earlier, place) }
    }

    invariant every link in found { link.position < position and link.is_true_of(design) }
    invariant are_in_order(found)

    found.append(find_in_block(design, position))
  }

  found
}

fn find_in_block(design: Design, position: Size) -> List<DeadLink> {
  require position < design.blocks.size
  claim every place: Place { is_listed_if_dead(result, design, position, place) }
  claim every link in result { link.position == position and link.is_true_of(design) }
  claim are_in_order(result)

  block = design.blocks[position]
  places = exported_places(block)
  var found = List<DeadLink>()
  for done, place in places {
    invariant every earlier in places[..done] {
      is_listed_if_dead(found, design, position, earlier)
    }

    invariant every link in found {
      link.position == position and places[..done].has(link.place) and link.is_true_of(design)
    }

    invariant are_in_order(found)

    why = reason(design, block, place)
    proof breakpoints_stand_for_widths(design, block, place, why)
    if shows_anywhere(design.cascade, block, place) and why is some(first) {
      found.push(DeadLink { position, place, reason: first })
    }
  }

  found
}

// Every width has a breakpoint, and every breakpoint has a width, so it's enough to look at those.
proof fn breakpoints_stand_for_widths(design: Design, block: Block, place: Place, why: Reason?) {
  require is_exported(block, place) and is_reason_for(why, design, block, place)
  claim (any width: Size { lets_down(design, block, place, width) })
    == (shows_anywhere(design.cascade, block, place) and why is not none)

  prove every at in 0..design.cascade.count() {
    design.cascade.at_width(design.cascade.min_width(at)) == at
  }

  prove if why is some(:hidden(_, breakpoints)) {
    lets_down(design, block, place, design.cascade.min_width(breakpoints[0]))
  }

  prove every width: Size {
    if lets_down(design, block, place, width) {
      link_shows(design.cascade, block, place, design.cascade.at_width(width))
    }
  }
}

spec fn is_listed_if_dead(
  listed: [DeadLink],
  design: Design,
  position: Size,
  place: Place,
) -> Bool {
  if any width: Size { lets_down(design, design.blocks[position], place, width) } {
    any link in listed { link.position == position and link.place == place }
  }
}

spec fn DeadLink.is_true_of(self, design: Design) -> Bool {
  @position < design.blocks.size
    and (any width: Size { lets_down(design, design.blocks[@position], @place, width) })
    and is_reason_for(@reason, design, design.blocks[@position], @place)
}

spec fn are_in_order(listed: [DeadLink]) -> Bool {
  every later in 0..listed.size {
    every earlier in 0..later { listed[earlier].is_before(listed[later]) }
  }
}

// Whether a visitor whose window has this width can see the link, and it does nothing there.
spec fn lets_down(design: Design, block: Block, place: Place, width: Size) -> Bool {
  is_exported(block, place)
    and not is_hidden(design, block.slot(:visibility), width)
    and not (place is :menu(_) and is_hidden(design, block.slot(:links), width))
    and match links.destination(place.address(block), design.blocks) {
      :nowhere | :refused | :missing => true
      :outside | :top => false
      :block(target) => is_hidden(design, design.blocks[target].slot(:visibility), width)
    }
}

spec fn is_hidden(design: Design, slot: Slot, width: Size) -> Bool {
  design.cascade.value_at_width(slot, width) == settings.hidden
}

spec fn is_exported(block: Block, place: Place) -> Bool {
  is_drawn = match (block.kind, place) {
    (:navigation | :footer, :menu(item)) => item < block.content.items.size
    (:navigation | :banner | :invitation, :button) => true
    (:pricing, :button) => block.content.items.size > 0
    else => false
  }

  is_drawn and not place.words(block).is_blank()
}

spec fn DeadLink.is_before(self, other: DeadLink) -> Bool {
  @position < other.position or @position == other.position and @place.is_before(other.place)
}

spec fn Place.is_before(self, other: Place) -> Bool {
  self is :menu(item) and if other is :menu(later) { item < later } else { true }
}

fn exported_places(block: Block) -> List<Place> {
  claim every place: Place { result.has(place) == is_exported(block, place) }
  claim every later in 0..result.size {
    every earlier in 0..later { result[earlier].is_before(result[later]) }
  }

  content = block.content
  var places = List<Place>()
  if wording.item_kind(block.kind) == :link {
    for i, item in content.items {
      if not item.title.is_blank() { places.push(:menu(i)) }
    }
  }

  lacks_plans = block.kind == :pricing and content.items.is_empty()
  if wording.has_button(block.kind) and not content.button.is_blank() and not lacks_plans {
    places.push(:button)
  }

  places
}

fn shows_anywhere(cascade: Cascade, block: Block, place: Place) -> Bool {
  for at in 0..cascade.count() {
    if link_shows(cascade, block, place, at) { return true }
  }

  false
}

pub fn Reason.describe(self, design: Design) -> Text {
  match self {
    :nowhere => "This doesn't lead anywhere yet."
    :refused => "This isn't a web, mail or phone link, so it won't be exported."
    :missing => "There's no such block on the page."
    :hidden(target, breakpoints) => {
      names = widths.names_of(design.cascade, breakpoints)
      "{design.name_of(design.blocks[target])} is hidden on {names}."
    }
  }
}
