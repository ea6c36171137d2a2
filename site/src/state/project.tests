import test_tabs { css, open_blank_tab, open_tab }
import ../helpers/editor { click_all, outline_of, stream_of }

with test_tabs

test "a whole slide is one step to undo, and the next slide is another" {
  tab = open_tab("/")
  expect tab.is_disabled("Undo")
  tab.point_at("Gap", 60.0, 14.0)
  tab.pointer_down()
  for x in [30.0, -50.0] { tab.point_at("Gap", x, 14.0) }
  tab.pointer_up()
  tab.type("Gap", "100")
  tab.click("Undo")
  expect tab.value("Gap") == "0"
  tab.click("Undo")
  expect tab.value("Gap") == "64" and tab.is_disabled("Undo")
  tab.click("Redo")
  tab.reload()
  expect stream_of(tab, "gap") == ["0px", "32px", "32px"]
}

test "a held arrow key doesn't push a deleted block out of Undo's reach" {
  set_time_limit(2m)
  tab = open_tab("/")
  click_all(tab, ["Delete from every width", "Select Pricing"])
  tab.type("Top and bottom", "0")
  tab.key_down("right")
  for _ in 1..200 { tab.key_repeat("right") }
  tab.key_up("right")
  expect tab.value("Top and bottom") == "200"
  while tab.is_enabled("Undo") { tab.press("ctrl+z") }
  expect outline_of(tab).has("Banner")
}

test "all the keys that are pressed in one visit to any slider or field are one step to undo" {
  tab = open_tab("/")
  (panel, keys, fields) = each(
    ("Layout", "left left pagedown", "Gap,Top and bottom,Sides,Heading size,Text size"),
    ("Content", "a b backspace", "Heading,Text,Button,Button's link,Title in the browser's tab"),
  )
  tab.click(panel)
  for field in fields.split(',') {
    var earlier = List<Text>()
    for _ in 0..2 {
      earlier.push(tab.value(field))
      for key in keys.words() { tab.press_in(field, key) }
      tab.focus("Export")
    }

    for expected in earlier.reversed() {
      tab.press("ctrl+z")
      expect tab.value(field) == expected
    }

    expect tab.is_disabled("Undo")
  }
}

test "two tabs build on each other's work, and neither can undo the other's" {
  (first, second) = (open_tab("/"), open_tab("/"))
  second.click("Edit Phone")
  first.type("Gap", "100")
  second.type("Gap", "5")
  expect stream_of(first, "gap") == ["100px", "32px", "5px"] and first.is_disabled("Undo")
}

test "a tab that missed another's save doesn't save over it" {
  tab = open_tab("/")
  tab.type("Gap", "100")
  text = tab.stored(:local, "design") else panic("nothing was saved")
  tab.store(:local, "design", text.replace("Real birdsong", "Real waves"), is_heard: false)
  tab.click("Columns: 1")
  tab.reload()
  expect tab.is_visible("Real waves") and stream_of(tab, "columns") == ["1", "1", "1"]
}

test "a tab whose save failed doesn't go on to erase what another tab has saved" {
  first = open_tab("/")
  first.set_storage_full(true)
  click_all(first, ["Lagoon", "Orchid", "Undo"])
  first.set_storage_full(false)
  second = open_tab("/")
  second.click("Add Footer")
  first.click(each("Columns: 1", "Undo", "Redo"))
  second.reload()
  expect outline_of(second).has("Footer 2")
  expect first.is_visible("Not saved")
}

test "the browser asks before leaving, just when there's work that isn't saved" {
  tab = open_tab("/")
  tab.set_storage_full(true)
  tab.click("Add Footer")
  is_full = each(true, false)
  tab.set_storage_full(is_full)
  click_all(tab, ["Add Footer", "More", "Save the design to a file"])
  expect tab.downloads()[0].text().contains(`"next_id":11`)
  tab.reload()
  expect outline_of(tab).size == if is_full { 8 } else { 10 }
  expect tab.browser_messages().join("") == if is_full { "Leave site?" } else { "" }
}

test "the page says when it couldn't read or save the design" {
  tab = open_blank_tab()
  tab.store(:local, "design", "damaged")
  tab.visit("/")
  expect tab.has_text(css(".top-bar"), "couldn't be read")
  tab.set_storage_full(true)
  tab.type("Gap", "100")
  tab.click("Edit Tablet")
  expect tab.is_visible("Not saved") and stream_of(tab, "gap") == ["100px", "32px", "32px"]
}
