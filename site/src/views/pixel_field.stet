import ../rules/pixels
import ../state/refusals
import ../state/typing

// A number of pixels, which is sent at Enter or as the field is left. Text that's refused stays to
// be put right, until she leaves.
pub view PixelField(label: Str, current: Int, on.send: Int, ...input) {
  live unsent = typing.unsent()

  fn send(text: Text) {
    number = pixels.read(text) else return
    await @unsent.forget_after_release()
    if number != current { await on.send(number) }
  }

  fn check() {
    if @unsent.text is some(text) { _ = refusals.read_or_refuse(label, text) }
  }

  <input
    inputmode="numeric"
    aria-label={label}
    value={@unsent.text else "{current}"}
    on.input={@unsent.keep(value)}
    on.change={await send(value)}
    on.keydown.enter={check()}
    on.blur={
      check()
      await @unsent.forget_after_release()
    }
    ...
  />
}
