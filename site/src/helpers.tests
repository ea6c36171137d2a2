import json
import test_tabs { BrowserTab, css, open_tab }
import ./rules/cramped
import ./rules/design { Design }
import ./rules/kinds { Kind }
import ./rules/templates

// How many of the matching elements the browser has put on their first row.
pub fn columns_of(tab: BrowserTab, selector: Str) -> Int {
  boxes = tab.bounding_boxes(css(selector))
  boxes.count(box => box.y == boxes[0].y)
}

pub fn enter(tab: BrowserTab, field: Str, text: Str) {
  tab.type(field, text)
  tab.press("enter")
}

// A setting's value at each breakpoint, as the inspector shows them.
pub fn stream_of(tab: BrowserTab, setting: Str) -> List<Text> {
  tab.texts(css("#setting-{setting} .reach"))
}

pub fn origin_of(tab: BrowserTab, setting: Str) -> Text {
  tab.texts(css("#setting-{setting} .origin")).join("")
}

pub fn outline_of(tab: BrowserTab) -> List<Text> { tab.texts(css(".block-name")) }

// Reads layout rules as a browser of this width would, and expects each declaration to change
// something.
pub fn read_back(rules: Str, width: Int) -> Map<(Text, Text), Text> {
  var found = Map<(Text, Text), Text>(), selector = "", applies = true
  for indented in rules.lines() {
    line = indented.trim()
    if line.strip_prefix("@media (max-width: ")?.strip_suffix("px) \{")?.to_int() is some(edge) {
      applies = width <= edge
    } else if line.strip_suffix(" \{") is some(name) {
      selector = name
    } else if applies and line.cut_text(": ") is (property, some(value)) {
      expect found.get((selector, property)) != value
      found[(selector, property)] = value
    }
  }

  found
}

// A blank page, after a block of each of these kinds has been added.
pub fn new_page(added: [Kind]) -> Design {
  var page = Design()
  for kind in added {
    _ = page.insert(page.blocks.size, kind, templates.content_for(kind))
  }

  page
}

// All that's cramped, with its limits.
pub fn warnings(page: Design) -> List<Text> {
  cramped.find(page).map(spot => {
    block = page.blocks[spot.position]
    limits =
      cramped.excesses(page.cascade, block, spot.at).map(it => "{it.setting.label} {it.limit}")
    "{page.name_of(block)} on {page.cascade.breakpoints[spot.at].name}: {limits.join(", ")}"
  })
}

// Opens the editor on such a page, with its first block selected and nothing to undo.
pub fn open_page(added: [Kind]) -> BrowserTab {
  tab = open_tab("/")
  tab.store(:local, "design", json.encode(new_page(added)))
  tab.click("Select {added[0].label}")
  tab
}

// The inspector's warnings, from the top.
pub fn cramped_settings(tab: BrowserTab) -> List<Text> { tab.texts(css(".setting .cramped p")) }

pub fn last_toast(tab: BrowserTab) -> Text { tab.texts(css(".toast"))[0].replace(" ×", "") }
