import test_tabs { css, open_tab }
import ../helpers/editor { enter, open_page }

with test_tabs

test "a cramped block names its breakpoints, and follows edits to it and to them" {
  expect open_tab("/").count(css(".cramped-on")) == 0
  tab = open_page([:banner, :footer])
  expect tab.texts(css(".cramped-on")) == ["Cramped on Tablet and Phone", "Cramped on Phone"]
  expect tab.attribute("Select Footer", "aria-describedby") == "cramped-2"
  tab.click("Content")
  tab.type("Heading", "Better conversations")
  tab.click("Change breakpoints")
  enter(tab, "Name of Tablet", "Pad")
  expect tab.texts(css("#cramped-1")) == ["Cramped on Desktop, Pad and Phone"]
  tab.click("Remove Phone")
  expect tab.texts(css(".cramped-on")) == ["Cramped on Desktop and Pad", "Cramped on Pad"]
}
