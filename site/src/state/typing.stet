// A name or a number is sent only at Enter, or when its field loses the focus. A field that's
// removed first sends nothing, so it has to be left before anything that could remove it.
import browser

// Sends what's been typed, and gives the field the focus back.
pub fn finish() {
  field = focused_field() else return
  field.blur()
  await next_draw()
  field.focus()
}

// A finger can drag these without moving the focus, as a mouse would.
const draggable = ".edge, .library, .outline"

task leave_field_in_time {
  window.on_beforeunload(_ => leave_field())
  document.on_pointerdown(
    press => if press.target?.as<Element>()?.closest(draggable) is not none { leave_field() },
    capture: true,
  )
}

fn leave_field() {
  if focused_field() is some(field) { field.blur() }
}

fn focused_field() -> HTMLInputElement? { document.active_element?.as<HTMLInputElement>() }
