// What the inspector says about where a value came from.
import ./cascade { Cascade }
import ./differences
import ./kinds { Slot }

// `repeated` is an override that equals what it would inherit.
pub type Origin = default | own | repeated(source: Size) | inherited(source: Size)

pub fn of(cascade: Cascade, slot: Slot, at: Size) -> Origin {
  require at < cascade.count()
  spec value = cascade.value(slot, at)
  spec is_set = cascade.override(slot, at) is not none
  spec is_exported = differences.layers(cascade, [slot])[at].declared.has(slot)
  claim match result {
    :default => at == 0 and not is_set and value == slot.default()
    :own => is_set and is_exported
    :repeated(source) => is_set and not is_exported and flows_from(cascade, slot, source, at)
    :inherited(source) => not is_set and not is_exported and flows_from(cascade, slot, source, at)
  }

  if cascade.override(slot, at) is none {
    return if at == 0 { :default } else { :inherited(cascade.source(slot, at)) }
  }

  if at == 0 or differences.differs(cascade, slot, at) { return :own }
  :repeated(cascade.source(slot, at - 1))
}

// Whether `source` is a wider breakpoint that gives this value, and none in between overrides it.
spec fn flows_from(cascade: Cascade, slot: Slot, source: Size, at: Size) -> Bool {
  source < at
    and cascade.value(slot, source) == cascade.value(slot, at)
    and (source == 0 or cascade.override(slot, source) is not none)
    and every between in source + 1..at { cascade.override(slot, between) is none }
}

pub fn Origin.describe(self, cascade: Cascade) -> Text {
  match self {
    :default => "Default"
    :own => "Set here"
    :repeated(source) => "Repeats {cascade.breakpoints[source].name}"
    :inherited(source) => "From {cascade.breakpoints[source].name}"
  }
}
