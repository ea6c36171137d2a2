import test_tabs { css, open_tab }
import ../helpers/editor { enter, outline_of }

with test_tabs

test "keys choose a breakpoint, delete just one block, undo and redo" {
  tab = open_tab("/")
  for key in ["3", "4", "delete", "delete"] { tab.press(key) }
  expect tab.value("Preview width") == "390" and outline_of(tab).size == 7
  tab.press("ctrl+z")
  expect outline_of(tab).size == 8
  tab.press("ctrl+shift+z")
  expect outline_of(tab).size == 7
}

test "a field keeps its own keys, and the palette adds a block" {
  tab = open_tab("/")
  tab.type("Title in the browser's tab", "3ce")
  tab.press("delete")
  expect tab.value("Preview width") == "1280"
  tab.press("ctrl+k")
  enter(tab, css("dialog input"), "pric")
  expect outline_of(tab)[..3] == ["Navigation", "Banner", "Pricing 2"]
}
