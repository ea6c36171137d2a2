import json
import test_tabs { css, open_tab }
import ../helpers/editor { click_all, outline_of, stream_of }
import ../rules/design { Design }

with test_tabs

test "a new block follows the selected one and has no overrides, but a copy keeps them" {
  tab = open_tab("/")
  tab.click("Add Quotations")
  expect outline_of(tab)[..4] == ["Navigation", "Banner", "Quotations 2", "Feature row"]
  expect stream_of(tab, "columns") == ["2", "2", "2"]
  tab.click("Select Feature row")
  tab.click("Duplicate")
  expect tab.texts(css(".inspector h2")) == ["Feature row 2"]
  expect stream_of(tab, "columns") == ["3", "2", "1"]
}

test "a deleted block comes back with its overrides, which the outline counts" {
  tab = open_tab("/")
  tab.click("Delete from every width")
  expect outline_of(tab)[..2] == ["Navigation", "Feature row"] and tab.count(css(".banner")) == 0
  tab.click("Undo")
  expect tab.texts(css(".entry[aria-current=true] .mark")) == ["4", "3"]
}

test "a design that has run out of ids refuses another block, and says so" {
  tab = open_tab("/")
  saved = json.encode(Design()).replace(`"next_id":1`, `"next_id":9223372036854775806`)
  tab.add_file("worn.json", "application/json", saved)
  tab.type(css("input[type=file]"), "worn.json")
  click_all(tab, ["Replace", "Add Banner", each("Add Footer", "Duplicate")])
  expect tab.is_visible("This design can't take any more blocks.")
  tab.reload()
  expect outline_of(tab) == ["Banner"]
}

test "the outline scrolls the preview to a block, and moves it" {
  tab = open_tab("/")
  tab.click("Select Pricing")
  expect tab.bounding_box(css(".pricing")).overlaps(tab.bounding_box(css(".frame")))
  tab.press_in(css(".outline li:nth-child(6) button:not(.entry)"), "space")
  for key in ["up", "space"] { tab.press(key) }
  expect outline_of(tab)[3..6] == ["Numbers", "Pricing", "Quotations"]
  expect tab.bounding_box(css(".pricing")).y < tab.bounding_box(css(".quotes")).y
}
