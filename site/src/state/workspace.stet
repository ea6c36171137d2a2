// What the person is looking at, which isn't part of the design.
import ../rules/cascade { least_width, most_width }
import ../rules/widths
import ./project

pub var width: Size = 1280

// Edits go to the breakpoint that the preview's width belongs to, so the two can't disagree.
pub live at = project.cascade.at_width(@width)

pub fn set_width(wanted: Int) { @width = wanted.clamp(least_width, most_width) }

pub fn go_to(breakpoint: Size) {
  if breakpoint != @at { set_width(widths.typical(project.cascade, breakpoint)) }
}
