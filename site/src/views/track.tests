import test_tabs { BrowserTab }
import ../helpers/editor { open_on_touch_screen, origin_of, stream_of }

with test_tabs

fn open_tablet() -> BrowserTab {
  tab = open_on_touch_screen()
  tab.resize(1180, 820)
  tab.tap("Edit Phone")
  tab
}

// It starts `along` the target's width, and goes `right` and `down` by so many pixels.
fn swipe(tab: BrowserTab, target: Str, along: F64, right: F64, down: F64) {
  box = tab.bounding_box(target)
  (x, y) = (box.width * along, box.height / 2.0)
  tab.finger_down(target, x, y)
  tab.finger_move(target, x + right, y + down)
  tab.finger_up()
}

test "a swipe up from a slider only scrolls, and a drag along it is one step" {
  tab = open_tablet()
  top = tab.bounding_box("Top and bottom").y
  swipe(tab, "Top and bottom", 0.75, 0.0, -200.0)
  expect tab.bounding_box("Top and bottom").y < top - 100.0
  expect tab.value("Top and bottom") == "56" and origin_of(tab, "padding") == "From Tablet"
  expect tab.is_disabled("Undo")
  swipe(tab, "Top and bottom", 0.3, 80.0, 0.0)
  expect (tab.value("Top and bottom").to_int() else 0) > 120
  expect origin_of(tab, "padding") == "Set here"
  tab.tap("Undo")
  expect stream_of(tab, "padding")[2] == "56px" and origin_of(tab, "padding") == "From Tablet"
  expect tab.is_disabled("Undo")
}

test "wherever a swipe that scrolls begins, it leaves the design, Undo and Redo as they were" {
  set_time_limit(2m)
  tab = open_tablet()
  for button in ["Lagoon", "Orchid", "Undo"] { tab.tap(button) }
  before = tab.stored(:local, "design")
  (along, right) = each((0.05, 0.0), (0.3, 6.0), (0.9, -15.0))
  for target in [
    "Columns: 2", "Gap", "Gap in pixels", "Use on all blocks: Top and bottom", "Top and bottom",
    "Clear Sides", "Sides", "Heading size", "Text size", "Alignment: Right",
  ] {
    for down in [-70.0, 30.0] {
      top = tab.bounding_box(target).y
      swipe(tab, target, along, right, down)
      expect tab.bounding_box(target).y != top
      expect tab.stored(:local, "design") == before and tab.is_enabled("Redo")
    }
  }

  expect ["Gap", "Sides", "Text size"].map(it => tab.value(it)) == ["32", "20", "20"]
  tab.tap("Undo")
  expect tab.is_disabled("Undo")
}

test "a slider follows a finger that's going along it, after any number that's been typed" {
  tab = open_tablet()
  tab.type("Gap in pixels", "12")
  box = tab.bounding_box("Gap")
  tab.finger_down("Gap", 60.0, 10.0)
  tab.finger_move("Gap", box.width + 10.0, 30.0)
  expect stream_of(tab, "gap")[2] == "120px"
  tab.finger_up()
  tab.tap("Undo")
  expect stream_of(tab, "gap")[2] == "12px"
}

test "a tap on a slider sets it, and its keys still work after a swipe" {
  tab = open_tablet()
  swipe(tab, "Gap", 0.5, 0.0, -40.0)
  tab.press_in("Gap", "home")
  expect stream_of(tab, "gap")[2] == "0px"
  tab.tap("Gap")
  expect stream_of(tab, "gap")[2] == "60px"
  tab.tap("Undo")
  expect stream_of(tab, "gap")[2] == "0px"
}
