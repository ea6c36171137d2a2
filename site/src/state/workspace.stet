// What the person is looking at, which isn't part of the design.
import browser
import ../rules/cascade { least_width, most_width }
import ../rules/cramped
import ../rules/widths
import ./project

pub table Panel | label: Str {
  layout        | "Layout"
  content       | "Content"
}

// A narrow window has room for just one of these.
pub table Tool | label: Str {
  inspector    | "Selected block"
  sidebar      | "Whole page"
}

pub type Overlay = exporting | commands

pub var overlay: Overlay? = none
pub var is_side_by_side = false
pub var panel = Panel.layout
pub var tool = Tool.inspector
pub var width: Size = 1280

// Edits go to the breakpoint that the preview's width belongs to, so the two can't disagree.
pub live at = project.cascade.at_width(@width)

pub live breakpoint_name = project.cascade.breakpoints[@at].name

var selected_id = project.design.blocks.first_where(block => block.kind == :banner)?.id
pub live selected = project.design.blocks.first_where(block => block.id == @selected_id)

pub fn show_overlay(chosen: Overlay?) { @overlay = chosen }

pub fn toggle_side_by_side() { @is_side_by_side = not @is_side_by_side }

pub fn show_panel(chosen: Panel) { @panel = chosen }

pub fn show_tool(chosen: Tool) { @tool = chosen }

pub fn select(id: Int) { @selected_id = id }

// Selects a block, and scrolls every preview to it.
pub action go_to_block(id: Int) {
  restart if running

  select(id)
  await next_draw()
  for drawn in document.query_selector_all(".slot-{id}") { drawn.scroll_into_view(block: :nearest) }
}

// Puts the focus in a link's address field, whatever was covering it.
pub action go_to_link(block_id: Int, link_id: Text) {
  restart if running

  @overlay = none
  @tool = :inspector
  @panel = :content
  go_to_block(block_id)
  Window.focus("address-{link_id}")
  @has_just_left_export = true

  // At the bottom, it could be under the toast that says its block was deleted.
  await next_draw()
  if document.get_element_by_id("address-{link_id}") is some(field) {
    field.scroll_into_view(block: :center)
  }
}

// Previews a block at a breakpoint's test width, with the focus in its first cramped setting there.
pub action go_to_cramped(block_id: Int, breakpoint: Size) {
  restart if running

  block = project.design.block(block_id) else return
  first = cramped.excesses(project.cascade, block, breakpoint).first()?.setting else return
  @overlay = none
  @tool = :inspector
  @panel = :layout
  set_width(cramped.test_width(project.cascade, breakpoint))
  go_to_block(block_id)
  @has_just_left_export = true

  await next_draw()
  row = document.get_element_by_id("setting-{first.name}") else return
  if row.query_selector(".amount, [aria-pressed=true]")?.as<HTMLElement>() is some(control) {
    control.focus()
  }

  row.scroll_into_view(block: :center)
}

var has_just_left_export = false

// A double click's second press lands behind the dialog that its first closed, and would take the
// focus from the field, or open the Content panel over it.
task keep_focus_on_field {
  document.on_mousedown(
    press => if @has_just_left_export and press.detail > 1 {
      press.prevent_default()
    } else {
      @has_just_left_export = false
    },
    capture: true,
  )

  document.on_dblclick(
    press => if @has_just_left_export { press.stop_propagation() },
    capture: true,
  )
}

pub fn set_width(wanted: Int) { @width = wanted.clamp(least_width, most_width) }

pub fn go_to(breakpoint: Size) {
  if breakpoint != @at { set_width(widths.typical(project.cascade, breakpoint)) }
}
