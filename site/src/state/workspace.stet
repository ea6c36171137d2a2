// What the person is looking at, which isn't part of the design.
import browser
import ../rules/cascade { least_width, most_width }
import ../rules/widths
import ./project

pub table Panel | label: Str {
  layout        | "Layout"
  content       | "Content"
}

// A narrow window has room for just one of these.
pub table Tool | label: Str {
  inspector    | "Selected block"
  sidebar      | "Whole page"
}

pub type Overlay = exporting | commands

pub var overlay: Overlay? = none
pub var is_side_by_side = false
pub var panel = Panel.layout
pub var tool = Tool.inspector
pub var width: Size = 1280

// Edits go to the breakpoint that the preview's width belongs to, so the two can't disagree.
pub live at = project.cascade.at_width(@width)

pub live breakpoint_name = project.cascade.breakpoints[@at].name

var selected_id = project.design.blocks.first_where(block => block.kind == :banner)?.id
pub live selected = project.design.blocks.first_where(block => block.id == @selected_id)

pub fn show_overlay(chosen: Overlay?) { @overlay = chosen }

pub fn toggle_side_by_side() { @is_side_by_side = not @is_side_by_side }

pub fn show_panel(chosen: Panel) { @panel = chosen }

pub fn show_tool(chosen: Tool) { @tool = chosen }

pub fn select(id: Int) { @selected_id = id }

// Selects a block, and scrolls every preview to it.
pub action go_to_block(id: Int) {
  restart if running

  select(id)
  await next_draw()
  for drawn in document.query_selector_all(".slot-{id}") { drawn.scroll_into_view(block: :nearest) }
}

pub fn set_width(wanted: Int) { @width = wanted.clamp(least_width, most_width) }

pub fn go_to(breakpoint: Size) {
  if breakpoint != @at { set_width(widths.typical(project.cascade, breakpoint)) }
}
