// Opens the editor in a test's browser, works its controls, and reads what it shows.
import json
import test_tabs { BoundingBox, BrowserTab, css, open_blank_tab, open_tab, wait }
import ../rules/kinds { Kind }
import ./designs { new_page }

// Opens the editor in a window of this size. At 1440 by 900, the Banner's Heading size is in sight.
pub fn open_in_window(width: Int, height: Int) -> BrowserTab {
  tab = open_tab("/")
  tab.resize(width, height)
  tab
}

pub fn open_on_touch_screen() -> BrowserTab {
  tab = open_blank_tab()
  tab.add_touch_screen()
  tab.visit("/")
  tab
}

// Opens the editor on a `new_page`, with its first block selected and nothing to undo.
pub fn open_page(added: [Kind]) -> BrowserTab {
  tab = open_tab("/")
  tab.store(:local, "design", json.encode(new_page(added)))
  tab.click("Select {added[0].label}")
  tab
}

pub fn click_all(tab: BrowserTab, targets: [Str]) {
  for target in targets { tab.click(target) }
}

pub fn enter(tab: BrowserTab, field: Str, text: Str) {
  tab.type(field, text)
  tab.press("enter")
}

// Moves the pointer to a point of the window, whatever is there.
pub fn point_at_middle(tab: BrowserTab, box: BoundingBox) {
  tab.point_at(css(".editor"), box.x + box.width / 2.0, box.y + box.height / 2.0)
}

// Clicks where a control is now, as a hand would, even if it's covered or moves meanwhile.
pub fn click_by_hand(tab: BrowserTab, target: Str) {
  point_at_middle(tab, tab.bounding_box(target))
  tab.pointer_down()
  wait(100ms)
  tab.pointer_up()
}

// A setting's value at each breakpoint, as the inspector shows them.
pub fn stream_of(tab: BrowserTab, setting: Str) -> List<Text> {
  tab.texts(css("#setting-{setting} .reach"))
}

pub fn origin_of(tab: BrowserTab, setting: Str) -> Text {
  tab.texts(css("#setting-{setting} .origin")).join("")
}

pub fn outline_of(tab: BrowserTab) -> List<Text> { tab.texts(css(".block-name")) }

// The inspector's warnings, from the top.
pub fn cramped_settings(tab: BrowserTab) -> List<Text> { tab.texts(css(".setting .cramped p")) }

pub fn last_toast(tab: BrowserTab) -> Text { tab.texts(css(".toast"))[0].replace(" ×", "") }

// How many of the matching elements the browser has put on their first row.
pub fn columns_of(tab: BrowserTab, selector: Str) -> Int {
  boxes = tab.bounding_boxes(css(selector))
  boxes.count(box => box.y == boxes[0].y)
}

// Each field that takes pixels, a number for it, and what shows once it has that.
pub const pixel_fields: List<(Text, Text, Text)> = [
  ("Gap in pixels", "12", "12px"),
  ("Top and bottom in pixels", "13", "13px"),
  ("Sides in pixels", "14", "14px"),
  ("Heading size in pixels", "37", "37px"),
  ("Text size in pixels", "15", "15px"),
  ("Phone goes up to", "500", "up to 500"),
  ("New breakpoint goes up to", "800", "501–800"),
  ("Preview width", "333", "Editing Phone"),
]
