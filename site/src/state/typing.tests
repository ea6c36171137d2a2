import test_tabs { BrowserTab, css, open_tab, wait }
import ../helpers/editor {
  click_all, click_by_hand, cramped_settings, enter, open_in_window, open_on_touch_screen,
  origin_of, stream_of,
}

with test_tabs

test "a click counts though the number that it sends brings a warning, and is the later step" {
  tab = open_in_window(1440, 900)
  tab.click("Edit Phone")
  tab.scroll_by(css(".inspector"), 0.0, 200.0)
  tab.type("Sides in pixels", "30")
  click_by_hand(tab, "Alignment: Right")
  expect cramped_settings(tab)[0] == "Cramped at 320px. The limit is 24px."
  expect stream_of(tab, "gutter")[2] == "30px" and stream_of(tab, "alignment")[2] == "Right"
  tab.click("Undo")
  expect stream_of(tab, "gutter")[2] == "30px" and stream_of(tab, "alignment")[2] == "Center"
}

test "a click counts though the number that it sends ends a warning" {
  tab = open_in_window(1920, 1080)
  click_all(tab, ["More", "Start a blank page", "Replace", "Add Feature row", "Edit Phone"])
  tab.scroll_by(css(".inspector"), 0.0, 20.0)
  tab.type("Heading size in pixels", "20")
  click_by_hand(tab, "Alignment: Center")
  expect stream_of(tab, "heading_size")[2] == "20px" and stream_of(tab, "alignment")[2] == "Center"
  expect ["heading_size", "alignment"].all(setting => origin_of(tab, setting) == "Set here")
}

// `tap` fails if its target moves, as a slider may once the finger has reached it.
fn tap_by_hand(tab: BrowserTab, target: Str) {
  box = tab.bounding_box(target)
  tab.finger_down(target, box.width / 2.0, box.height / 2.0)
  tab.finger_up()
}

// What's saved and what's selected, now and after each Undo.
fn history_of(tab: BrowserTab) -> List<Text> {
  var found = tab.texts(css(".inspector h2, .scope b"))
  loop {
    found.push(tab.stored(:local, "design") else "")
    if tab.is_disabled("Undo") { return found }
    tab.press_in("Export", "ctrl+z")
  }
}

// Each entry moves its target, or takes it away: in the inspector, the outline, the preview and
// the breakpoint bar.
test "a click or a tap straight after typing does just what it would after Enter" {
  set_time_limit(2m)
  (field, typed, target) = each(
    ("Sides in pixels", "30", "Picture: Hidden"),
    ("Sides in pixels", "30", "Heading size"),
    ("Sides in pixels", "30", "Heading size on Tablet: 44px"),
    ("Sides in pixels", "30", "Use on all blocks: Text size"),
    ("Sides in pixels", "30", "Select Quotations"),
    ("Sides in pixels", "30", "Lagoon"),
    ("Top and bottom in pixels", "200", css(".features h2")),
    ("Phone goes up to", "240", "Alignment: Right"),
    ("Name of Desktop", "Very large monitors", "Edit Tablet"),
  )
  is_tap = each(false, true)
  tab = open_in_window(1440, 1400)
  [with_enter, without] = [true, false].map(has_enter => {
    tab.reload()
    click_all(tab, ["Edit Phone", "Change breakpoints"])
    tab.type(field, typed)
    if has_enter { tab.press("enter") }
    if is_tap { tap_by_hand(tab, target) } else { click_by_hand(tab, target) }
    history_of(tab)
  }) else panic("there are two")

  expect without == with_enter
}

test "a warning's button counts even if the number that it sends ends the warning" {
  tab = open_in_window(1440, 900)
  tab.click("Edit Phone")
  tab.type("Sides", "30")
  tab.type("Sides in pixels", "10")
  click_by_hand(tab, "Set to 24px: Sides")
  expect stream_of(tab, "gutter")[2] == "24px" and tab.is_focused(css("#setting-gutter"))
  tab.click("Undo")
  expect stream_of(tab, "gutter")[2] == "10px"
}

test "a press that's dragged off its button sends the number, and does nothing else" {
  tab = open_in_window(1440, 900)
  tab.type("Gap in pixels", "12")
  tab.hover("Columns: 1")
  tab.pointer_down()
  tab.point_at("Columns: 1", 10.0, -60.0)
  tab.pointer_up()
  expect stream_of(tab, "gap")[0] == "12px" and stream_of(tab, "columns")[0] == "2"
}

test "what's been typed stays in its field while the press that left it is held" {
  tab = open_in_window(1440, 900)
  tab.click("Change breakpoints")
  (field, typed) = each(("Gap in pixels", "12"), ("Name of Tablet", "Pad"))
  tab.type(field, typed)
  tab.hover("Done")
  tab.pointer_down()
  expect tab.value(field) == typed
}

test "the round arrow clears a number that's just been typed, and each is a step to undo" {
  tab = open_in_window(1440, 900)
  tab.click("Edit Tablet")
  tab.type("Gap in pixels", "21")
  click_by_hand(tab, "Clear Gap")
  expect stream_of(tab, "gap") == ["64px", "64px", "64px"]
  expect origin_of(tab, "gap") == "From Desktop"
  tab.click("Undo")
  expect stream_of(tab, "gap") == ["64px", "21px", "21px"]
  tab.click("Undo")
  expect stream_of(tab, "gap") == ["64px", "32px", "32px"] and tab.is_disabled("Undo")
}

test "a number that's still being typed goes to the breakpoint where it was typed" {
  tab = open_tab("/")
  tab.click("Edit Phone")
  tab.type("Gap in pixels", "10")
  tab.click("Edit Desktop")
  expect stream_of(tab, "gap") == ["64px", "32px", "10px"]
  enter(tab, "Gap in pixels", "5000")
  expect stream_of(tab, "gap") == ["120px", "32px", "10px"]
}

test "dragging the edge doesn't carry a half-typed number to a wider breakpoint" {
  tab = open_tab("/")
  tab.click("Edit Phone")
  tab.type("Gap in pixels", "10")
  tab.drag(css(".edge"), css(".inspector h2"))
  expect tab.is_visible("Editing Tablet") and stream_of(tab, "gap") == ["64px", "32px", "10px"]
}

test "a number that's just been typed is in both blocks after Ctrl+D" {
  tab = open_tab("/")
  tab.type("Gap in pixels", "12")
  tab.press("ctrl+d")
  for block in ["Banner 2", "Banner"] {
    tab.click("Select {block}")
    expect stream_of(tab, "gap") == ["12px", "32px", "32px"]
  }
}

type Interruption = duplicate | palette | narrow_window | reload

test "what's typed in any field is kept, whatever interrupts it" {
  interruption = Interruption.all[each(0..Interruption.all.size)]
  (opener, field, typed) = each(
    ("Layout", "Gap in pixels", "12"),
    ("Layout", "Title in the browser's tab", "Tea"),
    ("Content", "Heading", "Hello"),
    ("Content", "Button's link", "a.org"),
    ("Change breakpoints", css(".named.at-2"), "Mobile"),
    ("Change breakpoints", "Phone goes up to", "500"),
  )
  tab = open_tab("/")
  tab.click(opener)
  tab.type(field, typed)
  match interruption {
    :duplicate => tab.press("ctrl+d")
    :palette => tab.press("ctrl+k")
    :narrow_window => for width in [800, 1400] { tab.resize(width, 900) }
    :reload => tab.reload()
  }

  later = open_tab("/")
  later.click(opener)
  expect later.value(field) == typed
}

test "a number that's just been typed is kept through any drag with a finger" {
  tab = open_on_touch_screen()
  tab.click("Edit Phone")
  tab.type("Gap in pixels", "12")
  (grip, goal) = each(
    (css(".edge"), css(".inspector h2")),
    ("Add Footer", css(".banner")),
    ("Move Numbers", "Select Navigation"),
  )
  tab.finger_down(grip, 10.0, 10.0)
  wait(1s)
  tab.finger_move(goal, 10.0, 10.0)
  tab.finger_up()
  click_all(tab, ["Select Banner", "Edit Phone"])
  expect stream_of(tab, "gap") == ["64px", "32px", "12px"]
}
