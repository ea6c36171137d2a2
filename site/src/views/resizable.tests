import test_tabs { css, open_tab, wait }
import ../helpers/editor { columns_of, enter, open_in_window }

with test_tabs

test "the layout and the breakpoint change at the very same pixel" {
  tab = open_tab("/")
  for (width, name, columns) in [
    (1024, "Desktop", 3), (1023, "Tablet", 2), (640, "Tablet", 2), (639, "Phone", 1),
  ] {
    enter(tab, "Preview width", "{width}")
    expect tab.texts(css(".breakpoint[aria-pressed=true] b")) == [name]
    expect columns_of(tab, ".features .tile") == columns
  }
}

test "the edge stays under the pointer, and Escape puts it back" {
  tab = open_in_window(1800, 900)
  tab.click("Edit Phone")
  before = tab.bounding_box(css(".edge")).x
  tab.point_at(css(".edge"), 10.0, 100.0)
  tab.pointer_down()
  tab.point_at(css(".edge"), 160.0, 100.0)
  expect tab.bounding_box(css(".edge")).x == before + 150.0
  expect tab.value("Preview width") == "690" and columns_of(tab, ".features .tile") == 2
  tab.press("escape")
  tab.pointer_up()
  expect tab.value("Preview width") == "390"
}

test "the ruler is drawn to the preview's scale" {
  tab = open_tab("/")
  enter(tab, "Preview width", "2046")
  frame = tab.bounding_box(css(".frame")).width
  expect (tab.bounding_box(css(".band", text: "1023")).width - frame / 2.0).abs() < 0.1
  expect tab.has_text(css(".scale"), "Shown at {(frame / 20.46).to_fixed(0)}%.")
}

test "a width that's out of range goes to the nearest one, and nonsense is ignored" {
  tab = open_tab("/")
  enter(tab, "Preview width", "99999")
  expect tab.value("Preview width") == "2560"
  enter(tab, "Preview width", "-5")
  expect tab.value("Preview width") == "240"
  enter(tab, "Preview width", "wide")
  expect tab.attribute(css(".edge"), "aria-valuenow") == "240"
}

test "the selected block stays in view when the width changes" {
  tab = open_tab("/")
  tab.click("Select Pricing")
  tab.click("Edit Phone")
  wait(50ms)
  expect tab.bounding_box(css(".pricing")).overlaps(tab.bounding_box(css(".frame")))
}

test "a click in the preview doesn't resize it to a width that was left half typed" {
  tab = open_tab("/")
  tab.type("Preview width", "80")
  tab.click(css(".features"))
  expect tab.value("Preview width") == "1280" and tab.texts(css(".inspector h2")) == ["Feature row"]
}
