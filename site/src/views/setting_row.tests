import test_tabs { BrowserTab, css, open_blank_tab }
import ../helpers { origin_of, stream_of }

with test_tabs

fn open_tablet() -> BrowserTab {
  tab = open_blank_tab()
  tab.add_touch_screen()
  tab.resize(1180, 820)
  tab.visit("/")
  tab.tap("Edit Phone")
  tab
}

// It starts `along` the target's width, and goes `right` and `down` by so many pixels.
fn swipe(tab: BrowserTab, target: Str, along: F64, right: F64, down: F64) {
  box = tab.bounding_box(target)
  (x, y) = (box.width * along, box.height / 2.0)
  tab.finger_down(target, x, y)
  tab.finger_move(target, x + right, y + down)
  tab.finger_up()
}

test "a swipe up from a slider only scrolls, and a drag along it is one step" {
  tab = open_tablet()
  top = tab.bounding_box("Top and bottom").y
  swipe(tab, "Top and bottom", 0.75, 0.0, -200.0)
  expect tab.bounding_box("Top and bottom").y < top - 100.0
  expect tab.value("Top and bottom") == "56" and origin_of(tab, "padding") == "From Tablet"
  expect tab.is_disabled("Undo")
  swipe(tab, "Top and bottom", 0.3, 80.0, 0.0)
  expect (tab.value("Top and bottom").to_int() else 0) > 120
  expect origin_of(tab, "padding") == "Set here"
  tab.tap("Undo")
  expect stream_of(tab, "padding")[2] == "56px" and origin_of(tab, "padding") == "From Tablet"
  expect tab.is_disabled("Undo")
}
