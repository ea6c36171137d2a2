// Decides which values the exported page declares at each breakpoint.
import ./cascade { Cascade, Edge }
import ./kinds { Slot }

// The declarations under one media query, or under none if there's no `max_width`.
pub data Layer { max_width: Edge?, declared: Map<Slot, Int> }

// Whether a narrower breakpoint's value really differs from that of the next wider one.
pub fn differs(cascade: Cascade, slot: Slot, at: Size) -> Bool {
  require 0 < at < cascade.count()

  cascade.override(slot, at) is some(value) and value != cascade.inherited(slot, at)
}

fn layer_at(cascade: Cascade, slots: [Slot], at: Size) -> Layer {
  require at < cascade.count()
  claim is_layer_for(result, cascade, slots, at)

  var declared = Map<Slot, Int>()
  for slot in slots {
    if at == 0 or differs(cascade, slot, at) { declared[slot] = cascade.value(slot, at) }
  }

  Layer { max_width: cascade.breakpoints[at].max_width, declared }
}

// The widest layer has every value. Another has just those that differ from the next wider
// breakpoint's, so an override that repeats what it would inherit is left out.
spec fn is_layer_for(layer: Layer, cascade: Cascade, slots: [Slot], at: Size) -> Bool {
  layer.max_width == cascade.breakpoints[at].max_width and every slot: Slot {
    is_needed = at == 0 or cascade.value(slot, at) != cascade.value(slot, at - 1)
    if slots.has(slot) and is_needed {
      layer.declared.get(slot) == cascade.value(slot, at)
    } else {
      not layer.declared.has(slot)
    }
  }
}

pub fn layers(cascade: Cascade, slots: [Slot]) -> List<Layer> {
  claim result.size == cascade.count()
  claim every at in 0..result.size { is_layer_for(result[at], cascade, slots, at) }

  List.filled_by(cascade.count(), at => layer_at(cascade, slots, at))
}

// How a browser reads a style sheet: of the declarations whose query matches, the last one wins.
spec fn browser_value(sheet: [Layer], slot: Slot, width: Size) -> Int? {
  last = sheet.last() else return none
  matches = if last.max_width is some(edge) { width <= edge } else { true }
  if matches and last.declared.has(slot) { return last.declared.get(slot) }
  browser_value(sheet[..sheet.size - 1], slot, width)
}

// Leaving things out never changes the page. At any width, a visitor gets the inspector's value.
pub proof fn visitors_get_what_was_designed(
  cascade: Cascade,
  slots: [Slot],
  slot: Slot,
  width: Size,
) {
  require slots.has(slot)
  claim browser_value(layers(cascade, slots), slot, width) == cascade.value_at_width(slot, width)

  first_layers_agree(cascade, slots, slot, width, cascade.count() - 1)
}

// The induction for that proof, over a sheet that stops after the layer `last`.
proof fn first_layers_agree(cascade: Cascade, slots: [Slot], slot: Slot, width: Size, last: Size) {
  require slots.has(slot) and last < cascade.count()
  claim browser_value(layers(cascade, slots)[..last + 1], slot, width)
    == cascade.value(slot, min(last, cascade.at_width(width)))

  if last > 0 { first_layers_agree(cascade, slots, slot, width, last - 1) }
}
