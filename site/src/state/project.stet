// The design that's being edited.
import ../rules/design { Design }
import ../rules/sample

pub var design = sample.page()
pub live cascade = @design.cascade

pub fn change(make_change: fn(edit Design)) {
  var next = @design
  make_change(edit next)
  @design = next
}
