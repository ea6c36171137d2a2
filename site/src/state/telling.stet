// Messages about what she's doing in the inspector. In their usual corner, toasts would cover the
// control that she has just used, or the next ones.
import browser
import widgets/toasts

pub live are_toasts_aside = show_aside.running

pub action show_aside(text: Text, kind: toasts.Kind = :info) {
  restart if running

  toasts.show(text, kind: kind)
  await next_draw()
  while document.query_selector(".toast") is not none { await Window.wait_for_match(".toast") }
}
