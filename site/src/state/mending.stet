// Takes her from an entry in one of Export's lists to the control that mends it.
import browser
import ../rules/cramped
import ./project
import ./workspace { Panel }

// Puts the focus in a link's address field, whatever was covering it.
pub action go_to_link(block_id: Int, link_id: Text) {
  restart if running

  leave_export_for(block_id, :content)
  Window.focus("address-{link_id}")
  await next_draw()
  scroll_to_middle("address-{link_id}")
}

// Previews a block at a breakpoint's test width, with the focus in its first cramped setting there.
pub action go_to_cramped(block_id: Int, breakpoint: Size) {
  restart if running

  block = project.design.block(block_id) else return
  first = cramped.excesses(project.cascade, block, breakpoint).first()?.setting else return
  workspace.set_width(cramped.test_width(project.cascade, breakpoint))
  leave_export_for(block_id, :layout)
  await next_draw()
  row = "setting-{first.name}"
  control = document.query_selector("#{row} :is(.amount, [aria-pressed=true])")
  if control?.as<HTMLElement>() is some(found) { found.focus() }
  scroll_to_middle(row)
}

// At the bottom, it could be under the toast that says a block was deleted.
fn scroll_to_middle(id: Str) {
  if document.get_element_by_id(id) is some(element) { element.scroll_into_view(block: :center) }
}

// A double click's second press lands behind the dialog that its first closed, and would take the
// focus from the control, or open the Content panel over it. So it's ignored while this is true.
var has_just_left_export = false

fn leave_export_for(block_id: Int, panel: Panel) {
  workspace.show_overlay(none)
  workspace.show_tool(:inspector)
  workspace.show_panel(panel)
  workspace.go_to_block(block_id)
  @has_just_left_export = true
}

task ignore_second_press {
  document.on_mousedown(
    press => if @has_just_left_export and press.detail > 1 {
      press.prevent_default()
    } else {
      @has_just_left_export = false
    },
    capture: true,
  )

  document.on_dblclick(
    press => if @has_just_left_export { press.stop_propagation() },
    capture: true,
  )
}
