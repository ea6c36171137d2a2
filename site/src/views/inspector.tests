import test_tabs { css, open_tab }
import ../helpers/editor { columns_of, cramped_settings, enter, open_page, origin_of, stream_of }

with test_tabs

test "an edit flows to narrower widths only, and clearing it restores what's inherited" {
  tab = open_tab("/")
  tab.click(css(".pricing"))
  expect origin_of(tab, "columns") == "Default" and stream_of(tab, "columns") == ["3", "3", "1"]
  tab.click("Edit Tablet")
  expect origin_of(tab, "columns") == "From Desktop"
  tab.click("Columns: 2")
  expect origin_of(tab, "columns") == "Set here" and stream_of(tab, "columns") == ["3", "2", "1"]
  tab.click("Columns on Phone: 1")
  expect tab.attribute("Clear Columns", "data-tip") == "Clear, and go back to 2"
  tab.click("Clear Columns")
  expect origin_of(tab, "columns") == "From Tablet" and columns_of(tab, ".pricing .tile") == 2
  expect tab.texts(css("#setting-columns .reach.at-1")) == ["2", "2"]
  tab.click("Edit Desktop")
  expect columns_of(tab, ".pricing .tile") == 3
}

test "a repeat is pointed out, and holds its value when the wider one changes" {
  tab = open_tab("/")
  tab.click("Edit Tablet")
  tab.click("Alignment: Left")
  expect origin_of(tab, "alignment") == "Repeats Desktop"
  tab.click("Edit Desktop")
  tab.click("Alignment: Right")
  expect stream_of(tab, "alignment") == ["Right", "Left", "Center"]
}

test "a hidden block leaves a strip to select it by, and can be shown again further down" {
  tab = open_tab("/")
  tab.click("Edit Tablet")
  tab.click("Visibility: Hidden")
  tab.click("Edit Phone")
  expect tab.texts(css(".absent")) == ["Banner · hidden on Phone", "Numbers · hidden on Phone"]
  expect not tab.is_visible(css(".banner"))
  tab.click(css(".features"))
  tab.click(css(".absent", showing: "Banner"))
  tab.click("Visibility: Shown")
  expect tab.is_visible(css(".banner"))
  expect stream_of(tab, "visibility") == ["Shown", "Hidden", "Shown"]
}

test "all of a block's overrides at one breakpoint can be cleared together" {
  tab = open_tab("/")
  tab.click("Edit Tablet")
  tab.click("Clear 4 overrides")
  expect tab.texts(css(".origin")) == List.filled(10, "From Desktop")
  expect stream_of(tab, "gutter") == ["56px", "56px", "20px"]
}

test "nothing but the gap comes between a banner's words and the picture below them" {
  tab = open_tab("/")
  tab.click("Edit Phone")
  tab.type("Gap", "0")
  words = tab.bounding_box(css(".banner .intro"))
  expect tab.bounding_box(css(".banner .picture")).y == words.y + words.height
}

test "the banner is drawn with the spacing and the order that were set" {
  tab = open_tab("/")
  tab.click("Edit Phone")
  tab.type("Top and bottom", "30")
  tab.type("Sides", "12")
  tab.type("Gap", "44")
  tab.click("Order: Picture first")
  [banner, picture, words] = [".banner", ".banner .picture", ".banner .intro"].map(
    it => tab.bounding_box(css(it))
  ) else panic("there are three")
  expect (picture.x - banner.x, picture.y - banner.y) == (12.0, 30.0)
  expect words.y - picture.y - picture.height == 44.0
  tab.click("Picture: Hidden")
  expect not tab.is_visible(css(".banner .picture"))
}

test "each cramped setting gives its limit, and the first to be judged has a button that sets it" {
  tab = open_page([:banner])
  expect cramped_settings(tab).is_empty()
  tab.click("Edit Tablet")
  expect cramped_settings(tab) == ["Cramped at 640px. The limit is 38px."]
  tab.click("Edit Phone")
  expect cramped_settings(tab)
    == ["1", "24px", "16px"].map(it => "Cramped at 320px. The limit is {it}.")
  expect tab.texts(css(".cramped button")) == ["Set to 24px"]
  tab.click("Set to 24px: Sides")
  expect stream_of(tab, "gutter") == ["56px", "56px", "24px"]
    and origin_of(tab, "gutter") == "Set here"
  expect tab.is_focused(css("#setting-gutter"))
  tab.click("Set to 1: Columns")
  expect cramped_settings(tab) == ["Cramped at 320px. The limit is 45px."]
  tab.click("Undo")
  expect cramped_settings(tab).size == 2 and stream_of(tab, "gutter")[2] == "24px"
}

test "a warning follows each edit, and its button works at the widest breakpoint too" {
  tab = open_page([:features])
  enter(tab, "Sides in pixels", "94")
  expect cramped_settings(tab).is_empty()
  tab.type("Sides", "95")
  expect cramped_settings(tab) == ["Cramped at 1024px. The limit is 94px."]
  tab.click("Visibility: Hidden")
  expect cramped_settings(tab).is_empty()
  tab.click("Visibility: Shown")
  tab.click("Set to 94px: Sides")
  expect cramped_settings(tab).is_empty() and stream_of(tab, "gutter") == ["94px", "94px", "94px"]
}
