import test_tabs { css, open_tab }
import ../helpers/editor { columns_of }

with test_tabs

test "a click picks a block and a breakpoint, and an edit there leaves the wider preview alone" {
  tab = open_tab("/")
  tab.click("Compare all widths")
  expect tab.texts(css(".legend")) == ["Desktop 1280", "Tablet 820", "Phone 390"]
  tab.click(css(".frame.at-1 .features"))
  tab.click("Columns: 1")
  expect [0, 1, 2].map(at => columns_of(tab, ".frame.at-{at} .features .tile")) == [3, 1, 1]
}
