import test_tabs { css, open_tab }
import ../helpers { click_by_hand, cramped_settings, open_sample, origin_of, stream_of }

with test_tabs

test "a click counts though the number that it sends brings a warning, and is the later step" {
  tab = open_sample()
  tab.click("Edit Phone")
  tab.scroll_by(css(".inspector"), 0.0, 200.0)
  tab.type("Sides in pixels", "30")
  click_by_hand(tab, "Alignment: Right")
  expect cramped_settings(tab)[0] == "Cramped at 320px. The limit is 24px."
  expect stream_of(tab, "gutter")[2] == "30px" and stream_of(tab, "alignment")[2] == "Right"
  tab.click("Undo")
  expect stream_of(tab, "gutter")[2] == "30px" and stream_of(tab, "alignment")[2] == "Center"
}

test "a click counts though the number that it sends ends a warning" {
  tab = open_tab("/")
  tab.resize(1920, 1080)
  for button in ["More", "Start a blank page", "Replace", "Add Feature row", "Edit Phone"] {
    tab.click(button)
  }

  tab.scroll_by(css(".inspector"), 0.0, 20.0)
  tab.type("Heading size in pixels", "20")
  click_by_hand(tab, "Alignment: Center")
  expect stream_of(tab, "heading_size")[2] == "20px" and stream_of(tab, "alignment")[2] == "Center"
  expect ["heading_size", "alignment"].all(setting => origin_of(tab, setting) == "Set here")
}
