// The design that's being edited.
import ../rules/sample

pub var design = sample.page()
pub live cascade = @design.cascade
