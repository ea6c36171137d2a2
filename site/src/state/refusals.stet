// Refuses what's entered as a number of pixels but isn't one, and tells her so.
import browser
import ../rules/pixels
import ./telling
import ./typing

// Whether the latest press or key had a number refused. A double click counts as one press.
pub var was_refused = false

task forget_refusals {
  document.on_mousedown(press => if press.detail < 2 { @was_refused = false }, capture: true)
  document.on_keydown(_ => @was_refused = false, capture: true)
}

// `field` is the name that the message gives.
pub fn read_or_refuse(field: Str, typed: Str) -> Int? {
  number = pixels.read(typed)
  if number is none { refuse(field) }
  number
}

action refuse(field: Text) {
  overlap if running

  @was_refused = true
  await typing.wait_for_release()
  telling.show_aside("{field}: That isn't a whole number, so it was refused.", kind: :warning)
}
