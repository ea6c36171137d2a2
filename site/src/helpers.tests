import test_tabs { BrowserTab, css }

// How many of the matching elements the browser has put on their first row.
pub fn columns_of(tab: BrowserTab, selector: Str) -> Int {
  boxes = tab.bounding_boxes(css(selector))
  boxes.count(box => box.y == boxes[0].y)
}

pub fn enter(tab: BrowserTab, field: Str, text: Str) {
  tab.type(field, text)
  tab.press("enter")
}

// A setting's value at each breakpoint, as the inspector shows them.
pub fn stream_of(tab: BrowserTab, setting: Str) -> List<Text> {
  tab.texts(css("#setting-{setting} .reach"))
}

pub fn origin_of(tab: BrowserTab, setting: Str) -> Text {
  tab.texts(css("#setting-{setting} .origin")).join("")
}

pub fn outline_of(tab: BrowserTab) -> List<Text> { tab.texts(css(".block-name")) }
