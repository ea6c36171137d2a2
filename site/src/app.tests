import test_tabs { BoundingBox, css, open_tab, wait }
import ./helpers/editor {
  click_all, columns_of, open_in_window, open_on_touch_screen, point_at_middle, stream_of,
}

with test_tabs

test "the sample is laid out differently at each breakpoint" {
  tab = open_tab("/")
  expect tab.texts(css(".breakpoint"))
    == ["Desktop 1024 and up", "Tablet 640–1023", "Phone up to 639"]
  expect columns_of(tab, ".features .tile") == 3
  tab.click("Edit Tablet")
  expect columns_of(tab, ".features .tile") == 2 and tab.is_visible("400 lux")
  tab.click("Edit Phone")
  expect columns_of(tab, ".features .tile") == 1 and not tab.is_visible("400 lux")
}

test "the editor fits a phone, and works there" {
  tab = open_in_window(390, 800)
  click_all(tab, ["Whole page", "Select Feature row", "Selected block", "Columns: 2"])
  expect columns_of(tab, ".features .tile") == 2
  expect not tab.overflows_horizontally(css("html, .top-bar, .inspector"))
}

test "a number that's just been typed is in both blocks after Ctrl+D" {
  tab = open_tab("/")
  tab.type("Gap in pixels", "12")
  tab.press("ctrl+d")
  for block in ["Banner 2", "Banner"] {
    tab.click("Select {block}")
    expect stream_of(tab, "gap") == ["12px", "32px", "32px"]
  }
}

type Interruption = duplicate | palette | narrow_window | reload

test "what's typed in any field is kept, whatever interrupts it" {
  interruption = Interruption.all[each(0..Interruption.all.size)]
  (opener, field, typed) = each(
    ("Layout", "Gap in pixels", "12"),
    ("Layout", "Title in the browser's tab", "Tea"),
    ("Content", "Heading", "Hello"),
    ("Content", "Button's link", "a.org"),
    ("Change breakpoints", css(".named.at-2"), "Mobile"),
    ("Change breakpoints", "Phone goes up to", "500"),
  )
  tab = open_tab("/")
  tab.click(opener)
  tab.type(field, typed)
  match interruption {
    :duplicate => tab.press("ctrl+d")
    :palette => tab.press("ctrl+k")
    :narrow_window => for width in [800, 1400] { tab.resize(width, 900) }
    :reload => tab.reload()
  }

  later = open_tab("/")
  later.click(opener)
  expect later.value(field) == typed
}

test "a number that's just been typed is kept through any drag with a finger" {
  tab = open_on_touch_screen()
  tab.click("Edit Phone")
  tab.type("Gap in pixels", "12")
  (grip, goal) = each(
    (css(".edge"), css(".inspector h2")),
    ("Add Footer", css(".banner")),
    ("Move Numbers", "Select Navigation"),
  )
  tab.finger_down(grip, 10.0, 10.0)
  wait(1s)
  tab.finger_move(goal, 10.0, 10.0)
  tab.finger_up()
  click_all(tab, ["Select Banner", "Edit Phone"])
  expect stream_of(tab, "gap") == ["64px", "32px", "12px"]
}

fn overlap(a: BoundingBox, b: BoundingBox) -> BoundingBox {
  (x, y) = (max(a.x, b.x), max(a.y, b.y))
  (right, bottom) = (min(a.x + a.width, b.x + b.width), min(a.y + a.height, b.y + b.height))
  BoundingBox { x, y, width: right - x, height: bottom - y }
}

test "the pointer reaches every control that any tooltip lies over" {
  set_time_limit(2m)
  tab = open_in_window(1440, 1500)
  tab.set_frame_rate(10)
  click_all(tab, ["Edit Phone", "Select Pricing", each("Layout", "Content")])
  controls = tab.bounding_boxes(css("button, input, textarea"))
  var covered = 0
  for owner in tab.bounding_boxes(css("[data-tip]:not(:disabled)")) {
    point_at_middle(tab, owner)
    wait(1s)
    tip = tab.bounding_box(css(".floating-panel"))
    for control in controls {
      shared = overlap(tip, control)
      if min(shared.width, shared.height) < 4.0 { continue }
      point_at_middle(tab, owner)
      wait(1s)
      point_at_middle(tab, shared)
      expect tab.bounding_box(css(":is(button, input, textarea):hover")) == control
      covered += 1
    }
  }

  expect covered >= 10
}

test "random use doesn't break the editor" {
  set_time_limit(3m)
  open_tab("/").run_random_steps(60)
}
