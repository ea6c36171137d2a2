import test_tabs { BrowserTab, css, open_tab, role }
import ../helpers/editor { click_by_hand, enter, open_in_window, origin_of, stream_of }

with test_tabs

fn open_editor() -> BrowserTab {
  tab = open_tab("/")
  tab.click("Change breakpoints")
  tab
}

fn ranges(tab: BrowserTab) -> List<Text> { tab.texts(css(".breakpoint")) }

test "a new breakpoint is previewed, and inherits from the one that it split" {
  tab = open_editor()
  enter(tab, "New breakpoint goes up to", "800")
  expect ranges(tab)[1..3] == ["Tablet 801–1023", "800px 640–800"]
  expect stream_of(tab, "gap") == ["64px", "32px", "32px", "32px"]
  expect origin_of(tab, "gap") == "From Tablet"
}

test "a breakpoint that was named after its edge isn't left with the wrong width for a name" {
  tab = open_editor()
  enter(tab, "New breakpoint goes up to", "800")
  tab.type("Gap", "5")
  enter(tab, "800px goes up to", "700")
  enter(tab, "New breakpoint goes up to", "800")
  tab.click("Edit Phone")
  expect origin_of(tab, "gap") == "From 700px"
  expect ranges(tab)[2..4] == ["800px 701–800", "700px 640–700"]
}

test "a width that's taken, blank or out of range is refused with a reason" {
  tab = open_editor()
  enter(tab, "New breakpoint goes up to", "639")
  expect tab.texts(role(:alert)) == ["A breakpoint already ends at 639px."]
  for typed in ["", "9"] {
    enter(tab, "New breakpoint goes up to", typed)
    expect tab.texts(role(:alert)) == ["Choose a width from 240 to 2559."]
  }

  expect tab.is_disabled("Undo")
}

test "an edge can't cross its neighbor, and a name can't be used twice" {
  tab = open_editor()
  enter(tab, "Phone goes up to", "2000")
  enter(tab, "Name of Tablet", "Pad")
  enter(tab, "Name of Phone", "Pad")
  expect ranges(tab) == ["Desktop 1024 and up", "Pad 1023–1023", "Phone up to 1022"]
  expect tab.value("Name of Phone") == "Phone"
  expect stream_of(tab, "gutter") == ["56px", "36px", "20px"]
  tab.click("Edit Phone")
  expect origin_of(tab, "gap") == "From Pad"
}

test "a name that differs from another only in its spaces is refused" {
  tab = open_editor()
  enter(tab, "Name of Tablet", "Big one")
  enter(tab, "Name of Phone", "Big  one")
  expect tab.has_text(css(".toast"), "Each breakpoint needs a name of its own.")
  enter(tab, "New breakpoint's name", "Big\u{a0}one")
  expect tab.texts(css(".panel [role=alert]")) == ["There's already a breakpoint called Big one."]
  expect tab.texts(css(".breakpoint b")) == ["Desktop", "Big one", "Phone"]
}

test "a name that can't be seen, or that only adds something unseen to another, is refused" {
  tab = open_editor()
  enter(tab, "Name of Tablet", each("Desktop\u{200b}", "\u{200b}"))
  tab.click("Edit Phone")
  expect origin_of(tab, "gap") == "From Tablet"
}

test "an edge that was typed is kept after a click elsewhere" {
  tab = open_editor()
  tab.type("Phone goes up to", "500")
  tab.click("Select Pricing")
  expect ranges(tab)[2] == "Phone up to 500"
}

test "a click that also sends a typed edge edits the breakpoint that the inspector named" {
  tab = open_editor()
  tab.click("Edit Phone")
  tab.type("Phone goes up to", "380")
  expect tab.is_visible("Editing Phone")
  tab.click("Visibility: Hidden")
  expect stream_of(tab, "visibility") == ["Shown", "Shown", "Hidden"]
}

test "no name or edge, however far it moves, changes which breakpoint is being edited" {
  tab = open_editor()
  editing = each(0..3)
  tab.click(css(".breakpoint.at-{editing}"))
  for field in ["Phone goes up to", "Tablet goes up to"] {
    for typed in ["9999", "0"] {
      enter(tab, field, typed)
      expect tab.is_visible(css(".scope.at-{editing}"))
    }
  }

  for name in ["Desktop", "Tablet", "Phone"] {
    enter(tab, "Name of {name}", "My {name}")
    expect tab.is_visible(css(".scope.at-{editing}"))
  }
}

test "a double click removes just one breakpoint, with its overrides" {
  tab = open_editor()
  tab.double_click("Remove Tablet")
  expect ranges(tab) == ["Desktop 640 and up", "Phone up to 639"]
  expect stream_of(tab, "gap") == ["64px", "64px"]
  expect stream_of(tab, "gutter") == ["56px", "20px"]
  tab.click("Undo")
  expect stream_of(tab, "gap") == ["64px", "32px", "32px"]
}

test "Escape closes the editor without what's been typed, and Done keeps it" {
  tab = open_in_window(1440, 900)
  opener = role(:button, "Change breakpoints")
  for (field, typed) in [("Name of Phone", "Mobile"), ("Phone goes up to", "500")] {
    tab.click(opener)
    tab.type(field, typed)
    tab.press("escape")
    expect not tab.is_visible("Done") and tab.is_focused(opener)
    expect ranges(tab)[2] == "Phone up to 639" and tab.is_disabled("Undo")
  }

  tab.click(opener)
  tab.type("Name of Phone", "Mobile")
  click_by_hand(tab, "Done")
  expect not tab.is_visible("Done") and ranges(tab)[2] == "Mobile up to 639"
}

test "breakpoints are added in order of width, until there are six" {
  tab = open_in_window(1440, 900)
  tab.click("Change breakpoints")
  enter(tab, "New breakpoint goes up to", "3000")
  expect tab.texts(role(:alert)) == ["Choose a width from 240 to 2559."]
  for width in ["1,400px", "800", "400"] { enter(tab, "New breakpoint goes up to", width) }
  expect ranges(tab) == [
    "Desktop 1401 and up",
    "1400px 1024–1400",
    "Tablet 801–1023",
    "800px 640–800",
    "Phone 401–639",
    "400px up to 400",
  ]

  expect tab.is_visible("Editing 400px")
  enter(tab, "New breakpoint goes up to", "300")
  expect tab.texts(role(:alert)) == ["A page can have up to 6 breakpoints."]
}
