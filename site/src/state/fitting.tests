import test_tabs { css, open_tab }
import ../helpers/editor {
  click_all, cramped_settings, enter, last_toast, open_page, origin_of, stream_of,
}

with test_tabs

test "fitting the sample adds nothing, and leaves nothing to undo" {
  tab = open_tab("/")
  tab.click("Fit page")
  expect last_toast(tab) == "Added no overrides. No settings are still cramped."
  expect tab.is_disabled("Undo")
}

test "Fit block fits just that block, from any breakpoint, in one step" {
  tab = open_page([:banner, :footer])
  width = each("1280", "333")
  enter(tab, "Preview width", width)
  tab.click("Fit block")
  expect last_toast(tab) == "Added 3 overrides. No settings are still cramped."
  expect tab.value("Preview width") == width and tab.texts(css(".inspector h2")) == ["Banner"]
  expect stream_of(tab, "heading_size") == ["68px", "38px", "38px"]
  expect stream_of(tab, "gutter") == ["56px", "56px", "24px"]
  expect stream_of(tab, "columns") == ["2", "2", "1"]
  expect tab.texts(css(".cramped-on")) == ["Cramped on Phone"]
  tab.click("Edit Phone")
  expect origin_of(tab, "heading_size") == "From Tablet"
  tab.click("Undo")
  expect tab.count(css(".mark")) == 0 and tab.is_disabled("Undo")
}

test "after a longer heading, Fit adds only Phone's size, and Tablet's button mends that one" {
  tab = open_page([:banner])
  click_all(tab, ["Fit block", "Content"])
  tab.type("Heading", "Better conversations")
  tab.click("Fit block")
  expect last_toast(tab) == "Added 1 override. 2 settings are still cramped."
  click_all(tab, ["Layout", "Edit Tablet", "Set to 29px: Heading size"])
  expect stream_of(tab, "heading_size") == ["68px", "29px", "34px"]
}

test "her own override stays cramped, and is left out of the export once it's a repeat" {
  tab = open_page([:features])
  click_all(tab, ["Edit Phone", "Columns: 2", "Fit block"])
  expect last_toast(tab) == "Added 3 overrides. 1 setting is still cramped."
  expect cramped_settings(tab) == ["Cramped at 320px. The limit is 1."]
  expect origin_of(tab, "columns") == "Repeats Tablet"
  click_all(tab, ["Export", "Overrides"])
  expect tab.texts(css(".stats dd"))[..2] == ["3", "1"]
  expect tab.texts(css(".overrides tbody tr")).has("Phone Feature row Columns 2 → 2 Left out")
}

test "both are commands, which take in a number that's still being typed" {
  tab = open_page([:features, :invitation])
  tab.type("Sides in pixels", "24")
  (command, said) = each(("Fit block", "Added 2 overrides."), ("Fit page", "Added 4 overrides."))
  tab.press("ctrl+k")
  enter(tab, css("dialog input"), command)
  expect last_toast(tab) == "{said} No settings are still cramped."
  expect stream_of(tab, "gutter") == ["24px", "24px", "24px"]
}
