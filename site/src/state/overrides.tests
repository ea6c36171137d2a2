import test_tabs { BrowserTab, css, wait }
import ../helpers/editor {
  click_all, click_by_hand, enter, last_toast, open_in_window, open_on_touch_screen, open_page,
  origin_of, stream_of,
}
import ../rules/kinds { Kind }

with test_tabs

// Returns what it says.
fn use_on_all(tab: BrowserTab, setting: Str) -> Text {
  tab.click("Use on all blocks: {setting}")
  last_toast(tab)
}

// Selects a block, and reads a setting's value at each breakpoint and its origin at this one.
fn look_at(tab: BrowserTab, block: Str, setting: Str) -> Text {
  tab.click("Select {block}")
  "{stream_of(tab, setting).join(" ")}, {origin_of(tab, setting)}"
}

fn written_and_left_out(tab: BrowserTab) -> List<Text> {
  tab.click("Export")
  counts = tab.texts(css(".stats dd"))[..2].list()
  tab.click("Close")
  counts
}

test "Top and bottom goes to all eight blocks on Phone alone, in one step" {
  tab = open_page(Kind.all)
  tab.click("Select Banner")
  enter(tab, "Preview width", "333")
  enter(tab, "Top and bottom in pixels", "48")
  expect use_on_all(tab, "Top and bottom") == "Top and bottom on Phone: changed 7 blocks."
  expect tab.value("Preview width") == "333" and tab.texts(css(".inspector h2")) == ["Banner"]
  expect Kind.all.map(it => look_at(tab, it.label, "padding"))
    == [20, 88, 88, 88, 56, 88, 88, 56].map(it => "{it}px {it}px 48px, Set here")
  expect written_and_left_out(tab) == ["8", "0"]
  tab.click("Undo")
  expect look_at(tab, "Banner", "padding") == "88px 88px 48px, Set here"
  expect written_and_left_out(tab) == ["1", "0"]
}

test "a value that's used on Tablet flows to Phone, unless that overrides it" {
  tab = open_page([:banner, :features, :quotes])
  click_all(tab, ["Select Quotations", "Edit Phone"])
  enter(tab, "Sides in pixels", "16")
  click_all(tab, ["Select Feature row", "Edit Tablet"])
  enter(tab, "Sides in pixels", "32")
  expect use_on_all(tab, "Sides") == "Sides on Tablet: changed 2 blocks."
  tab.click("Edit Phone")
  expect look_at(tab, "Banner", "gutter") == "56px 32px 32px, From Tablet"
  expect look_at(tab, "Quotations", "gutter") == "56px 32px 16px, Set here"
}

test "an inherited value goes only to blocks that differ, and a second press is no step" {
  tab = open_page([:navigation, :features, :quotes, :invitation])
  click_all(tab, ["Select Feature row", "Edit Phone"])
  expect use_on_all(tab, "Text size") == "Text size on Phone: changed 1 block."
  expect use_on_all(tab, "Text size") == "Text size on Phone: changed no blocks."
  for block in ["Navigation", "Feature row", "Quotations"] {
    expect look_at(tab, block, "text_size") == "17px 17px 17px, From Desktop"
  }

  expect look_at(tab, "Call to action", "text_size") == "20px 20px 17px, Set here"
  tab.click("Undo")
  expect stream_of(tab, "text_size") == ["20px", "20px", "20px"] and tab.is_disabled("Undo")
}

test "Columns goes to a hidden block too, but not to those that have none" {
  tab = open_page([:navigation, :banner, :features, :pricing, :footer])
  click_all(tab, ["Edit Phone", "Select Pricing", "Visibility: Hidden", "Select Banner"])
  expect tab.count(css("#setting-columns .cramped")) == 1
  click_all(tab, ["Select Feature row", "Columns: 1"])
  expect use_on_all(tab, "Columns") == "Columns on Phone: changed 2 blocks."
  expect look_at(tab, "Pricing", "columns") == "3 3 1, Set here"
  expect stream_of(tab, "visibility") == ["Shown", "Shown", "Hidden"]
  expect look_at(tab, "Banner", "columns") == "2 2 1, Set here"
  expect tab.count(css("#setting-columns .cramped")) == 0
  expect written_and_left_out(tab) == ["4", "0"]
}

test "an override is replaced, even by one that repeats what it inherits" {
  tab = open_page([:quotes, :features])
  tab.click("Edit Phone")
  enter(tab, "Gap in pixels", "12")
  tab.click("Select Feature row")
  expect use_on_all(tab, "Gap") == "Gap on Phone: changed 1 block."
  expect look_at(tab, "Quotations", "gap") == "28px 28px 28px, Repeats Desktop"
  expect written_and_left_out(tab) == ["0", "1"]
}

test "a number counts without Enter, and later edits and new blocks aren't tied to it" {
  tab = open_page([:features, :pricing])
  tab.type("Heading size in pixels", "36")
  expect use_on_all(tab, "Heading size") == "Heading size on Desktop: changed 1 block."
  for block in ["Pricing", "Feature row"] {
    expect look_at(tab, block, "heading_size") == "36px 36px 36px, Set here"
  }

  enter(tab, "Heading size in pixels", "30")
  tab.click("Add Quotations")
  expect look_at(tab, "Pricing", "heading_size") == "36px 36px 36px, Set here"
  expect look_at(tab, "Quotations", "heading_size") == "44px 44px 44px, Default"
}

test "she's told of a banner that can't have three columns" {
  tab = open_page([:features, :banner, :numbers])
  expect use_on_all(tab, "Columns")
    == "Columns on Desktop: changed 1 block. Skipped 1 banner, as a banner has at most 2 columns."
  expect look_at(tab, "Banner", "columns") == "2 2 2, Default"
}

test "every setting has the button, which the keyboard reaches from the setting's field" {
  tab = open_page([:banner, :features])
  expect tab.count(css(".setting .use-on-all")) == tab.count(css(".setting"))
  tab.type("Gap in pixels", "500")
  for _ in 0..2 { tab.press("shift+tab") }
  tab.press(each("enter", "space"))
  expect tab.is_focused("Use on all blocks: Gap")
  expect look_at(tab, "Feature row", "gap") == "120px 120px 120px, Set here"
}

test "the button adds no height, and stays put as the round arrow comes and goes" {
  tab = open_in_window(each(1280, 320), 1600)
  place = tab.bounding_box("Use on all blocks: Gap")
  tab.type("Gap", "60")
  expect tab.bounding_box("Use on all blocks: Gap") == place
  expect tab.bounding_boxes(css(".setting .title")).all(it => it.height == 24.0)
  tab.click("Clear Gap")
  expect tab.bounding_box("Use on all blocks: Gap") == place
}

// Sending these Sides ends the warning under Columns, so the rows below that move up.
test "a press counts even if the number that it sends moves the button" {
  tab = open_page([:features, :quotes])
  tab.resize(1280, 1000)
  tab.click("Edit Tablet")
  tab.type("Sides in pixels", "20")
  place = tab.bounding_box("Use on all blocks: Sides")
  tab.point_at("Use on all blocks: Sides", 12.0, 12.0)
  tab.pointer_down()
  wait(100ms)
  tab.pointer_up()
  expect tab.bounding_box("Use on all blocks: Sides").y < place.y - place.height
  expect tab.texts(css(".toast")).size == 1 and tab.is_focused("Use on all blocks: Sides")
  expect look_at(tab, "Quotations", "gutter") == "56px 20px 20px, Set here"
}

test "a tap counts a typed number too, which is a step of its own to undo" {
  tab = open_on_touch_screen()
  tab.type("Gap in pixels", "12")
  tab.tap("Use on all blocks: Gap")
  expect last_toast(tab) == "Gap on Desktop: changed 6 blocks."
  tab.press("ctrl+z")
  expect stream_of(tab, "gap")[0] == "12px"
  expect look_at(tab, "Pricing", "gap").starts_with("28px")
}

test "its toasts leave the inspector and Undo clear, and later ones are back in their corner" {
  tab = open_in_window(each(1000, 390), 768)
  for setting in ["Top and bottom", "Sides", "Heading size"] { _ = use_on_all(tab, setting) }
  wait(1s)
  (inspector, undo) = (tab.bounding_box(css(".inspector")), tab.bounding_box("Undo"))
  boxes = tab.bounding_boxes(css(".toast"))
  expect boxes.size == 3 and boxes.all(it => it.y >= undo.y + undo.height)
  expect boxes.all(it => it.x + it.width <= inspector.x or it.y + it.height <= inspector.y)
  wait(10s)
  tab.click("Fit block")
  toast = tab.bounding_box(css(".toast"))
  expect toast.x + toast.width > inspector.x and toast.y > inspector.y
}

fn heading_sizes(tab: BrowserTab) -> List<Text> {
  Kind.all.map(it => look_at(tab, it.label, "heading_size").cut(' ').0)
}

test "a number with px after it goes to all blocks, as does the nearest to one that's too large" {
  tab = open_in_window(1440, 900)
  (typed, size) = each(("36px", "36px"), ("999", "96px"))
  tab.type("Heading size in pixels", typed)
  click_by_hand(tab, "Use on all blocks: Heading size")
  expect tab.texts(css(".toast")).size == 1
  expect last_toast(tab) == "Heading size on Desktop: changed 7 blocks."
  expect heading_sizes(tab) == List<Text>.filled(8, size)
  tab.click("Change breakpoints")
  enter(tab, "Phone goes up to", "700px")
  expect tab.texts(css(".breakpoint"))[1..] == ["Tablet 701–1023", "Phone up to 700"]
}
