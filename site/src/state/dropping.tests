import test_tabs { BrowserTab, css, open_tab }
import ../helpers/editor { outline_of }

with test_tabs

fn carry_numbers_to(tab: BrowserTab, selector: Str) {
  tab.point_at("Add Numbers", 20.0, 20.0)
  tab.pointer_down()
  tab.point_at(css(selector), 30.0, 20.0)
  tab.point_at(css(selector), 40.0, 20.0)
}

test "a block lands once, where the line was shown" {
  tab = open_tab("/")
  carry_numbers_to(tab, ".features")
  line = tab.bounding_box(css(".drop-line"))
  expect line.y < tab.bounding_box(css(".features")).y < line.y + line.height
  tab.pointer_up()
  expect outline_of(tab)[..4] == ["Navigation", "Banner", "Numbers 2", "Feature row"]
  expect outline_of(tab).size == 9
}

test "a drag that's canceled, or that ends outside the preview, adds nothing" {
  tab = open_tab("/")
  carry_numbers_to(tab, ".features")
  expect tab.count(css(".carried, .drop-line")) == 2
  tab.press("escape")
  tab.pointer_up()
  for outside in [".inspector", "[aria-label='Add Numbers']"] {
    carry_numbers_to(tab, outside)
    tab.pointer_up()
  }

  expect outline_of(tab).size == 8 and tab.count(css(".carried, .drop-line")) == 0
}
