import test_tabs { BrowserTab, css }

// How many of the matching elements the browser has put on their first row.
pub fn columns_of(tab: BrowserTab, selector: Str) -> Int {
  boxes = tab.bounding_boxes(css(selector))
  boxes.count(box => box.y == boxes[0].y)
}

pub fn enter(tab: BrowserTab, field: Str, text: Str) {
  tab.type(field, text)
  tab.press("enter")
}

// A setting's value at each breakpoint, as the inspector shows them.
pub fn stream_of(tab: BrowserTab, setting: Str) -> List<Text> {
  tab.texts(css("#setting-{setting} .reach"))
}

pub fn origin_of(tab: BrowserTab, setting: Str) -> Text {
  tab.texts(css("#setting-{setting} .origin")).join("")
}

pub fn outline_of(tab: BrowserTab) -> List<Text> { tab.texts(css(".block-name")) }

// Reads layout rules as a browser of this width would, and expects each declaration to change
// something.
pub fn read_back(rules: Str, width: Int) -> Map<(Text, Text), Text> {
  var found = Map<(Text, Text), Text>(), selector = "", applies = true
  for indented in rules.lines() {
    line = indented.trim()
    if line.strip_prefix("@media (max-width: ")?.strip_suffix("px) \{")?.to_int() is some(edge) {
      applies = width <= edge
    } else if line.strip_suffix(" \{") is some(name) {
      selector = name
    } else if applies and line.cut_text(": ") is (property, some(value)) {
      expect found.get((selector, property)) != value
      found[(selector, property)] = value
    }
  }

  found
}
