import test_tabs { css, open_tab }
import ../helpers/editor {
  click_by_hand, enter, last_toast, open_in_window, origin_of, pixel_fields, stream_of,
}

with test_tabs

test "every field for pixels refuses anything else with a message, and changes nothing" {
  set_time_limit(2m)
  typed = each("", "px", "4.5", "4em")
  tab = open_tab("/")
  tab.click("Change breakpoints")
  for (field, _, _) in pixel_fields {
    enter(tab, field, typed)
    expect tab.value(field) == typed and tab.is_disabled("Undo")
    expect if field.starts_with("New") {
      tab.is_visible("Choose a width from 240 to 2559.")
    } else {
      last_toast(tab) == "{field}: That isn't a whole number, so it was refused."
    }
  }
}

test "a width applies as it's typed, and comes back once something else is refused" {
  tab = open_in_window(1440, 900)
  tab.click("Change breakpoints")
  tab.type("Preview width", "700")
  expect tab.is_visible("Editing Tablet") and tab.value("New breakpoint goes up to") == "700"
  tab.type("Preview width", "wide")
  tab.press("tab")
  expect tab.value("Preview width") == "700" and tab.is_disabled("Undo")
  expect last_toast(tab) == "Preview width: That isn't a whole number, so it was refused."
}

test "a press whose number is refused changes no block" {
  tab = open_in_window(1440, 900)
  tab.type("Heading size in pixels", each("48.5", "abc", ""))
  click_by_hand(tab, "Use on all blocks: Heading size")
  expect tab.is_disabled("Undo") and tab.value("Heading size in pixels") == "68"
  expect tab.texts(css(".toast")).size == 1
  expect last_toast(tab) == "Heading size in pixels: That isn't a whole number, so it was refused."
  tab.click("Select Pricing")
  expect stream_of(tab, "heading_size")[0] == "44px"
}

type Press = click | tap | double_click | enter_then_click

test "no press of Use on all blocks goes ahead if it has a number refused, but the next one does" {
  press = Press.all[each(0..Press.all.size)]
  field = each("Gap in pixels", "Sides in pixels", "Phone goes up to")
  button = "Use on all blocks: Gap"
  tab = open_in_window(1440, 900)
  tab.click("Change breakpoints")
  tab.type(field, "4.5")
  if press == :enter_then_click { tab.press("enter") }
  match press {
    :click | :enter_then_click => click_by_hand(tab, button)
    :tap => tab.tap(button)
    :double_click => tab.double_click(button)
  }

  expect tab.is_disabled("Undo") and last_toast(tab).ends_with("so it was refused.")
  if press == :tap { tab.press_in(button, "enter") } else { tab.click(button) }
  expect last_toast(tab) == "Gap on Desktop: changed 6 blocks."
}

test "a refused number doesn't lose a click on another control, or cover the inspector" {
  tab = open_in_window(1440, 900)
  tab.type("Gap in pixels", "abc")
  click_by_hand(tab, "Columns: 1")
  expect stream_of(tab, "columns")[0] == "1" and origin_of(tab, "gap") == "Default"
  expect not tab.bounding_box(css(".toast")).overlaps(tab.bounding_box(css(".inspector")))
}
