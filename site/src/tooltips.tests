// A tooltip lies over other controls, and must never take a click that's meant for one of them.
import test_tabs { BoundingBox, BrowserTab, css, role, wait }
import ./helpers/editor { click_all, click_by_hand, open_in_window, point_at_middle, stream_of }

with test_tabs

fn rest_on(tab: BrowserTab, target: Str) -> Text {
  tab.hover(target)
  wait(1s)
  tab.texts(role(:tooltip)).join("")
}

test "one click reaches the field that's under a button's tooltip" {
  tab = open_in_window(1440, 900)
  tab.click("Edit Phone")
  tab.type("Top and bottom in pixels", "48")
  click_by_hand(tab, "Use on all blocks: Top and bottom")
  (button, tip) = each(
    ("Use on all blocks: Top and bottom", "Use on all blocks"),
    ("Clear Top and bottom", "Clear, and go back to 56px"),
  )
  tab.hover(css(".scope b"))
  expect rest_on(tab, button) == tip
  click_by_hand(tab, "Top and bottom in pixels")
  for key in ["ctrl+a", "1", "6", "enter"] { tab.press(key) }
  expect tab.is_visible("Editing Phone") and stream_of(tab, "padding") == ["88px", "56px", "16px"]
  tab.click("Select Feature row")
  expect stream_of(tab, "padding")[2] == "48px"
}

test "one click reaches the choice that's under a button's tooltip" {
  tab = open_in_window(1440, 900)
  tab.click("Edit Phone")
  expect rest_on(tab, "Use on all blocks: Columns") == "Use on all blocks"
  tab.point_at("Columns: 2", 100.0, 10.0)
  tab.pointer_down()
  tab.pointer_up()
  expect stream_of(tab, "columns") == ["2", "2", "2"]
}

fn overlap(a: BoundingBox, b: BoundingBox) -> BoundingBox {
  (x, y) = (max(a.x, b.x), max(a.y, b.y))
  (right, bottom) = (min(a.x + a.width, b.x + b.width), min(a.y + a.height, b.y + b.height))
  BoundingBox { x, y, width: right - x, height: bottom - y }
}

test "the pointer reaches every control that any tooltip lies over" {
  set_time_limit(2m)
  tab = open_in_window(1440, 1500)
  tab.set_frame_rate(10)
  click_all(tab, ["Edit Phone", "Select Pricing", each("Layout", "Content")])
  controls = tab.bounding_boxes(css("button, input, textarea"))
  var covered = 0
  for owner in tab.bounding_boxes(css("[data-tip]:not(:disabled)")) {
    point_at_middle(tab, owner)
    wait(1s)
    tip = tab.bounding_box(css(".floating-panel"))
    for control in controls {
      shared = overlap(tip, control)
      if min(shared.width, shared.height) < 4.0 { continue }
      point_at_middle(tab, owner)
      wait(1s)
      point_at_middle(tab, shared)
      expect tab.bounding_box(css(":is(button, input, textarea):hover")) == control
      covered += 1
    }
  }

  expect covered >= 10
}
