// A name or a number is sent only at Enter, or when its field loses the focus, and a field
// that's removed first sends nothing. So code that could remove the field, or that acts before the
// focus has moved, first calls one of the three `send` functions.
import browser

// For a command, or anything else after which she may go on typing.
pub fn send_and_keep_focus() {
  focused = focused_field()
  await send_and_leave_field()
  if focused is some(field) { field.focus() }
}

// For a control that she's moving on to. It returns once what was typed has taken effect.
pub fn send_and_leave_field() {
  send_without_waiting()
  await next_draw()
}

// For the start of a drag, which can't wait for a draw or for its own press to end. This leaves the
// field too.
pub fn send_without_waiting() {
  @is_pressing = false
  if focused_field() is some(field) { field.blur() }
}

fn focused_field() -> HTMLInputElement? { document.active_element?.as<HTMLInputElement>() }

task send_before_unloading { window.on_beforeunload(_ => send_without_waiting()) }

// A press takes the focus as it begins. What's sent then could move the pressed control from under
// the pointer, so it waits until the press is let go, which is just before the click.
var is_pressing = false

pub fn wait_for_release() { await until not @is_pressing }

task follow_presses {
  document.on_mousedown(press => @is_pressing = press.button == 0, capture: true)

  // A tap has a mouseup after its pointerup, and a disabled button has only the pointerup.
  document.on_mouseup(_ => @is_pressing = false, capture: true)
  document.on_pointerup(_ => @is_pressing = false, capture: true)
  document.on_pointercancel(_ => @is_pressing = false, capture: true)
  document.on_contextmenu(_ => @is_pressing = false, capture: true)
}

// What a field shows in place of its value until that's sent. Without this, the old value would
// show again while the press that left the field was held.
pub helper unsent() {
  pub var text: Text? = none

  pub fn keep(typed: Text) { @text = typed }

  pub fn forget_after_release() {
    await wait_for_release()
    @text = none
  }
}
