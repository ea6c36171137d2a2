// A page gets much taller as it narrows, so the block that was in view would scroll away. This
// holds the selected block still if it's in view, and otherwise the block at the top.
import browser

// `above` is the share of the block that's scrolled past, and `below` is the share of the preview
// that comes before the block. At least one of them is zero.
data Place { index: Size = 0, above: F64 = 0.0, below: F64 = 0.0 }

pub helper keeper() {
  var place = Place {}
  var width = 0

  pub fn watch(scroller: HTMLElement) {
    // Every change of width begins with one of these.
    document.on_pointerdown(_ => @place = place_in(scroller), capture: true)
    document.on_keydown(_ => @place = place_in(scroller), capture: true)

    // Choosing a cramped block in Export scrolls to it after that press, and then moves the focus.
    document.on_focusin(_ => @place = place_in(scroller))

    ResizeObserver(_ => {
      if scroller.offset_width != @width { go_back(scroller, @place) }
      @width = scroller.offset_width
    }).observe(scroller)
  }
}

fn slots_in(scroller: HTMLElement) -> List<HTMLElement> {
  scroller.query_selector_all(".slot").filter_map(slot => slot.as<HTMLElement>())
}

fn height_of(element: HTMLElement) -> F64 { F64(max(element.offset_height, 1)) }

fn place_in(scroller: HTMLElement) -> Place {
  var found: Place? = none
  for index, slot in slots_in(scroller) {
    top = F64(slot.offset_top) - scroller.scroll_top
    above = max(-top, 0.0) / height_of(slot)
    below = max(top, 0.0) / height_of(scroller)
    if above >= 1.0 or below >= 1.0 { continue }
    if found is none or slot.matches(".selected") { found = Place { index, above, below } }
  }

  // A page that hasn't been scrolled stays at its top, unless that might lose the selected block.
  place = found else Place {}
  if scroller.scroll_top == 0.0 and place.below < 0.25 { Place {} } else { place }
}

fn go_back(scroller: HTMLElement, place: Place) {
  slots = slots_in(scroller)
  slot = slots.get(place.index) else return
  scroller.scroll_top =
    F64(slot.offset_top) + place.above * height_of(slot) - place.below * height_of(scroller)
}
