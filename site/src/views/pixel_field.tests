import test_tabs { css, open_tab }
import ../helpers/editor { click_by_hand, enter, last_toast, open_in_window, origin_of, stream_of }

with test_tabs

// Each field that takes pixels, a number for it, and what shows once it has that.
const fields: List<(Text, Text, Text)> = [
  ("Gap in pixels", "12", "12px"),
  ("Top and bottom in pixels", "13", "13px"),
  ("Sides in pixels", "14", "14px"),
  ("Heading size in pixels", "37", "37px"),
  ("Text size in pixels", "15", "15px"),
  ("Phone goes up to", "500", "up to 500"),
  ("New breakpoint goes up to", "800", "501–800"),
  ("Preview width", "333", "Editing Phone"),
]

test "every field for pixels takes a whole number, with or without px" {
  unit = each("", "px", " px ")
  tab = open_tab("/")
  tab.click("Change breakpoints")
  for (field, number, shown) in fields {
    expect not tab.has_text(css(".editor"), shown)
    enter(tab, field, "{number}{unit}")
    expect tab.has_text(css(".editor"), shown) and tab.count(css(".toast")) == 0
  }
}

test "every field for pixels refuses anything else with a message, and changes nothing" {
  set_time_limit(2m)
  typed = each("", "px", "4.5", "4em")
  tab = open_tab("/")
  tab.click("Change breakpoints")
  for (field, _, _) in fields {
    enter(tab, field, typed)
    expect tab.value(field) == typed and tab.is_disabled("Undo")
    expect if field.starts_with("New") {
      tab.is_visible("Choose a width from 240 to 2559.")
    } else {
      last_toast(tab) == "{field}: That isn't a whole number, so it was refused."
    }
  }
}

type Press = click | tap | double_click | enter_then_click

test "no press of Use on all blocks goes ahead if it has a number refused, but the next one does" {
  press = Press.all[each(0..Press.all.size)]
  field = each("Gap in pixels", "Sides in pixels", "Phone goes up to")
  button = "Use on all blocks: Gap"
  tab = open_in_window(1440, 900)
  tab.click("Change breakpoints")
  tab.type(field, "4.5")
  if press == :enter_then_click { tab.press("enter") }
  match press {
    :click | :enter_then_click => click_by_hand(tab, button)
    :tap => tab.tap(button)
    :double_click => tab.double_click(button)
  }

  expect tab.is_disabled("Undo") and last_toast(tab).ends_with("so it was refused.")
  if press == :tap { tab.press_in(button, "enter") } else { tab.click(button) }
  expect last_toast(tab) == "Gap on Desktop: changed 6 blocks."
}

test "a refused number doesn't lose a click on another control, or cover the inspector" {
  tab = open_in_window(1440, 900)
  tab.type("Gap in pixels", "abc")
  click_by_hand(tab, "Columns: 1")
  expect stream_of(tab, "columns")[0] == "1" and origin_of(tab, "gap") == "Default"
  expect not tab.bounding_box(css(".toast")).overlaps(tab.bounding_box(css(".inspector")))
}

test "the inherited number with px after it is no more an override than it is without" {
  tab = open_tab("/")
  tab.click("Edit Phone")
  enter(tab, "Top and bottom in pixels", each("56", "56px"))
  expect origin_of(tab, "padding") == "From Tablet" and tab.is_disabled("Undo")
  expect tab.value("Top and bottom in pixels") == "56"
}
