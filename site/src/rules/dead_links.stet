// Finds the buttons and menu links that would do nothing for a visitor, and says why.
import ./blocks { Block }
import ./cascade { Cascade }
import ./design { Design }
import ./links
import ./settings
import ./wording

// Where a link is in its block. Pricing's plans share its one button.
pub type Place = menu(item: Size) | button

pub fn Place.address(self, block: Block) -> Str {
  if self is :menu(item) { block.content.items[item].text } else { block.content.link }
}

pub fn Place.words(self, block: Block) -> Str {
  if self is :menu(item) { block.content.items[item].title } else { block.content.button }
}

// No other link on the page has this.
pub fn Place.id(self, block: Block) -> Text {
  if self is :menu(item) { "{block.id}-menu-{item}" } else { "{block.id}-button" }
}

// `target` is a position among the blocks, and the breakpoints go from the widest.
pub type Reason = nowhere | refused | missing | hidden(target: Size, breakpoints: List<Size>)

fn is_shown(cascade: Cascade, block: Block, at: Size) -> Bool {
  cascade.value(block.slot(:visibility), at) == settings.shown
}

fn link_shows(cascade: Cascade, block: Block, place: Place, at: Size) -> Bool {
  is_shown(cascade, block, at)
    and (place == :button or cascade.value(block.slot(:links), at) == settings.shown)
}

// The first reason that a link is dead for, or none if it works.
pub fn reason(design: Design, block: Block, place: Place) -> Reason? {
  match links.destination(place.address(block), design.blocks) {
    :nowhere => :nowhere
    :refused => :refused
    :missing => :missing
    :outside | :top => none
    :block(target) => {
      breakpoints = shown_without(design.cascade, block, place, design.blocks[target])
      if breakpoints.is_empty() { none } else { :hidden(target, breakpoints) }
    }
  }
}

// The breakpoints where a link shows and its target doesn't.
fn shown_without(cascade: Cascade, block: Block, place: Place, target: Block) -> List<Size> {
  var found = List<Size>()
  for at in 0..cascade.count() {
    if link_shows(cascade, block, place, at) and not is_shown(cascade, target, at) {
      found.push(at)
    }
  }

  found
}

// `position` is that of the link's own block.
pub data DeadLink { position: Size, place: Place, reason: Reason }

pub fn find(design: Design) -> List<DeadLink> {
  var found = List<DeadLink>()
  for position, block in design.blocks {
    for place in exported_places(block) {
      if shows_anywhere(design.cascade, block, place)
          and reason(design, block, place) is some(why) {
        found.push(DeadLink { position, place, reason: why })
      }
    }
  }

  found
}

fn exported_places(block: Block) -> List<Place> {
  content = block.content
  var places = List<Place>()
  if wording.item_kind(block.kind) == :link {
    for i, item in content.items {
      if not item.title.is_blank() { places.push(:menu(i)) }
    }
  }

  lacks_plans = block.kind == :pricing and content.items.is_empty()
  if wording.has_button(block.kind) and not content.button.is_blank() and not lacks_plans {
    places.push(:button)
  }

  places
}

fn shows_anywhere(cascade: Cascade, block: Block, place: Place) -> Bool {
  for at in 0..cascade.count() {
    if link_shows(cascade, block, place, at) { return true }
  }

  false
}

pub fn Reason.describe(self, design: Design) -> Text {
  match self {
    :nowhere => "This doesn't lead anywhere yet."
    :refused => "This isn't a web, mail or phone link, so it won't be exported."
    :missing => "There's no such block on the page."
    :hidden(target, breakpoints) => {
      names = breakpoints.map(at => "{design.cascade.breakpoints[at].name}")
      "{design.name_of(design.blocks[target])} is hidden on {in_words(names)}."
    }
  }
}

fn in_words(names: [Text]) -> Text {
  if names.size <= 2 { names.join(" and ") } else { "{names[0]}, {in_words(names[1..])}" }
}
