// A name or a number is sent only at Enter, or when its field loses the focus. A field that's
// removed first sends nothing, so it has to be left before anything that could remove it.
import browser

// A press takes the focus as it begins. What's sent then could move the pressed control from under
// the pointer, so it waits until the press is let go, which is just before the click.
var is_pressing = false

pub fn wait_for_release() { await until not @is_pressing }

task follow_presses {
  document.on_mousedown(press => @is_pressing = press.button == 0, capture: true)

  // A tap has a mouseup after its pointerup, and a disabled button has only the pointerup.
  document.on_mouseup(_ => @is_pressing = false, capture: true)
  document.on_pointerup(_ => @is_pressing = false, capture: true)
  document.on_pointercancel(_ => @is_pressing = false, capture: true)
  document.on_contextmenu(_ => @is_pressing = false, capture: true)
  window.on_beforeunload(_ => leave_field())
}

// Sends what's been typed without waiting for the press to end. A slider or a drag has to call
// this, since it acts before then, and before the focus has moved.
pub fn leave_field() {
  @is_pressing = false
  if focused_field() is some(field) { field.blur() }
}

// The same, but it returns once that has taken effect.
pub fn send() {
  leave_field()
  await next_draw()
}

// Sends what's been typed, and gives the field the focus back.
pub fn finish() {
  focused = focused_field()
  await send()
  if focused is some(field) { field.focus() }
}

fn focused_field() -> HTMLInputElement? { document.active_element?.as<HTMLInputElement>() }
