import json
import test_tabs { BoundingBox, BrowserTab, css, open_tab, wait }
import ./rules/blocks { Content }
import ./rules/cramped
import ./rules/design { Design }
import ./rules/kinds { Kind }
import ./rules/names
import ./rules/settings { Setting }
import ./rules/templates

// How many of the matching elements the browser has put on their first row.
pub fn columns_of(tab: BrowserTab, selector: Str) -> Int {
  boxes = tab.bounding_boxes(css(selector))
  boxes.count(box => box.y == boxes[0].y)
}

pub fn enter(tab: BrowserTab, field: Str, text: Str) {
  tab.type(field, text)
  tab.press("enter")
}

// A setting's value at each breakpoint, as the inspector shows them.
pub fn stream_of(tab: BrowserTab, setting: Str) -> List<Text> {
  tab.texts(css("#setting-{setting} .reach"))
}

pub fn origin_of(tab: BrowserTab, setting: Str) -> Text {
  tab.texts(css("#setting-{setting} .origin")).join("")
}

pub fn outline_of(tab: BrowserTab) -> List<Text> { tab.texts(css(".block-name")) }

// Reads layout rules as a browser of this width would, and expects each declaration to change
// something.
pub fn read_back(rules: Str, width: Int) -> Map<(Text, Text), Text> {
  var found = Map<(Text, Text), Text>(), selector = "", applies = true
  for indented in rules.lines() {
    line = indented.trim()
    if line.strip_prefix("@media (max-width: ")?.strip_suffix("px) \{")?.to_int() is some(edge) {
      applies = width <= edge
    } else if line.strip_suffix(" \{") is some(name) {
      selector = name
    } else if applies and line.cut_text(": ") is (property, some(value)) {
      expect found.get((selector, property)) != value
      found[(selector, property)] = value
    }
  }

  found
}

// A blank page, after a block of each of these kinds has been added.
pub fn new_page(added: [Kind]) -> Design {
  var page = Design()
  for kind in added {
    _ = page.insert(page.blocks.size, kind, templates.content_for(kind))
  }

  page
}

pub data Change { setting: Setting, at: u8, value: u8 }
pub data Sketch { kind: Kind, word_sizes: (u8, u8), changes: List<Change> }

// A block may get overrides for settings that it hasn't got, as in a design from a file.
pub fn page_of(edges: [u16], sketches: [Sketch]) -> Design {
  var design = Design()
  for _ in 0..edges.size % 3 { design.cascade.remove(1) }
  for drawn in edges {
    edge = 240 + Int(drawn) % 2320
    _ = design.cascade.add(names.after_edge(edge), edge) catch _ { continue }
  }

  for sketch in sketches {
    (first, second) = sketch.word_sizes
    heading = "{"a".repeat(first % 24)} {"b".repeat(second % 24)}"
    _ = design.insert(0, sketch.kind, Content { heading })
    for change in sketch.changes {
      slot = design.blocks[0].slot(change.setting)
      value = slot.setting.least + Int(change.value) % (slot.most() - slot.setting.least + 1)
      design.cascade.set(slot, Int(change.at) % design.cascade.count(), value)
    }
  }

  design
}

// The overrides that `after` has and `before` hasn't.
pub fn added_to(before: Design, after: Design) -> List<Text> {
  var found = List<Text>()
  for at, breakpoint in after.cascade.breakpoints {
    for slot, value in breakpoint.overrides {
      if before.cascade.override(slot, at) == value { continue }
      found.push("{breakpoint.name}: {slot.kind.label} {slot.setting.label} {value}")
    }
  }

  found
}

// All that's cramped, with its limits.
pub fn warnings(page: Design) -> List<Text> {
  cramped.find(page).map(spot => {
    block = page.blocks[spot.position]
    limits =
      cramped.excesses(page.cascade, block, spot.at).map(it => "{it.setting.label} {it.limit}")
    "{page.name_of(block)} on {page.cascade.breakpoints[spot.at].name}: {limits.join(", ")}"
  })
}

// Opens the editor on such a page, with its first block selected and nothing to undo.
pub fn open_page(added: [Kind]) -> BrowserTab {
  tab = open_tab("/")
  tab.store(:local, "design", json.encode(new_page(added)))
  tab.click("Select {added[0].label}")
  tab
}

// The inspector's warnings, from the top.
pub fn cramped_settings(tab: BrowserTab) -> List<Text> { tab.texts(css(".setting .cramped p")) }

pub fn last_toast(tab: BrowserTab) -> Text { tab.texts(css(".toast"))[0].replace(" ×", "") }

// The sample with its Banner selected, in a window that shows Heading size without scrolling.
pub fn open_sample() -> BrowserTab {
  tab = open_tab("/")
  tab.resize(1440, 900)
  tab
}

// Moves the pointer to a point of the window, whatever is there.
pub fn point_at_middle(tab: BrowserTab, box: BoundingBox) {
  tab.point_at(css(".editor"), box.x + box.width / 2.0, box.y + box.height / 2.0)
}

// Clicks where a control is now, as a hand would, even if it's covered or moves meanwhile.
pub fn click_by_hand(tab: BrowserTab, target: Str) {
  point_at_middle(tab, tab.bounding_box(target))
  tab.pointer_down()
  wait(100ms)
  tab.pointer_up()
}
